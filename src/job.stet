// What the operator asks for, as it's written in a job folder's job.json.
import json { Json }
import ./span { WrittenSpan }

const name_characters = ascii_set_where(c => c is 'a'..='z' | 'A'..='Z' | '0'..='9' | '-' | '_')

// The name of a mode or a shift. It becomes part of a file's name, so it has to be plain and short.
pub type Name = Text
  where 1 <= it.size <= 200 and it.bytes.all(c => name_characters.has(c)),
    "must be 1 to 200 letters, digits, dashes or underscores"

// What a mode's answer is worth. Plans weigh these against each other, so their ratios matter.
pub type Quality = Int where it >= 1

// A program and its arguments.
pub type Words = List<Text> where it.size > 0, "must name a program"

pub data Mode {
  name: Name,
  quality: Quality,
  arguments: List<Text> = [],  // These follow the job's command.
  estimate: WrittenSpan,       // The operator's guess, which past runs gradually outweigh.
  // What its answer is worth if it's stopped at its cutoff, and then exits with 0.
  stopped_quality: Quality? = none,
}

pub Mode is Json { null_is_none = false }

pub data Job {
  command: Words,  // It prints an answer.
  check: Words,    // It reads an answer, and exits with 0 if that's valid.
  fallback: Mode,
  better: List<Mode>,
  inputs: List<Text> = [],  // Paths, as the planner sees them.
  stop_grace: WrittenSpan = WrittenSpan { length: 5s },
  check_limit: WrittenSpan = WrittenSpan { length: 10s },
  margin: WrittenSpan = WrittenSpan { length: 4s },
  overtime: WrittenSpan = WrittenSpan { length: 15m },
}
  where better.all(mode => mode.quality > fallback.quality),
    "each better mode needs a higher quality than the fallback",
    fallback.stopped_quality is none, "the fallback can't have a stopped_quality",
    better.all(mode => has_fitting_stopped_quality(mode, fallback)),
    "a stopped_quality has to be above the fallback's quality, and below its own mode's",
    has_distinct_names(fallback, better), "each mode needs a name of its own",
    check_limit.length > 0s and margin.length > 0s, "check_limit and margin can't be 0s"

pub Job is Json

pub fn Job.modes(self) -> List<Mode> {
  // Stopped routes are worth more than the fallback's, and less than their mode's finished ones.
  claim every mode in result {
    if mode.stopped_quality is some(stopped) { @fallback.quality < stopped < mode.quality }
  }

  @better + [@fallback]
}

fn has_fitting_stopped_quality(mode: Mode, fallback: Mode) -> Bool {
  stopped = mode.stopped_quality else return true
  fallback.quality < stopped < mode.quality
}

fn has_distinct_names(fallback: Mode, better: [Mode]) -> Bool {
  names = Set.of(better.map(mode => mode.name))
  names.size == better.size and not names.has(fallback.name)
}
