# Notes

## Open questions
- **Which results compete?** Today's rough routes have to win over yesterday's best, so results only
  compete within a *shift*. By default that's the local date of the deadline. A dairy with two
  shifts on one date has to name them with `--shift`.
- **Are late routes better than none?** We assume so. A fallback that's the last hope may run past
  the deadline, for the job's `overtime`, and its answer is published and reported as late.
- **What if the fallback itself keeps failing?** It gets three tries, and the third is kept until no
  other mode fits. The spec's reserve has no exception, so a mode that would only fit without the
  reserve isn't tried even then. The run ends with no answer, and says so.
- **What is quality?** A number that the job gives each mode. The check only accepts or rejects.

## Rules that must always hold
1. Until there are checked routes, every attempt leaves time to stop it and then run the fallback.
2. Worse routes never replace better ones for the same shift, even after a crash or in a second run.
3. Only whole routes that passed the check are published.
4. If even the fallback seems too slow, I'm told at once, and it's tried anyway.
5. If I don't get the best mode's routes, I'm told what happened to each better mode.
6. An attempt that was abandoned leaves no process running.
