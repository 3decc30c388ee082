// Runs whose shift is changed by hand under them, on the simulated machine.
import file_details
import io
import server/scenarios { HostProcess, main_host, run_command, start_command }
import ./fake_dairy {
  Behavior, answer, answer_in, attempted, behave, by_hand, give_job_with_farms, in_dairy, in_shift,
  recorded, reject, remove_answer, set_farms, shift_folder,
}

with scenarios

type Watching = nothing | inputs | until_last_call

// Rough takes 2m, and tuned then has until 14s before the deadline.
fn start_run(watching: Watching, length: Duration) -> HostProcess {
  if watching is not :nothing { give_job_with_farms() }
  start_command(
    "run dairy --by {length}{if watching is :until_last_call { " --watch" } else { "" }}"
  )
}

// As `cp -a` would.
fn copy_tree(from: Path, to: Path) {
  source = io.Folder.open_to_read(from)
  target = io.Folder.open_or_create(to)
  for entry in source.walk("", _ => true) {
    match entry.stat.kind {
      :folder => target.make_folders(entry.name)
      :file => target.save(entry.name, source.read(entry.name))
      else => {
        link = file_details.link_target_in(source, entry.name)
        file_details.make_symlink_below(target, entry.name, link.utf8_lossy())
      }
    }
  }
}

type Displacement = moved | copied | emptied | removed

test "whenever and however the folder goes, the run soon ends, and publishes nothing more" (
  displacement: Displacement,
  is_whole_job: Bool,
  moment: u8,
  tuned: Behavior,
  watching: Watching,
) {
  in_dairy(() => {
    behave("tuned", tuned)
    running = start_run(watching, 18m)
    if running.wait_for_exit(130ms + Int(moment) * 4s) is not none { return }

    before = answer()
    tried = attempted()
    folder: Path = if is_whole_job { "dairy" } else { shift_folder }
    by_hand(() => {
      io.rename(folder, "aside")
      match displacement {
        :moved => {}
        :copied => copy_tree("aside", folder)
        :emptied => io.make_folders(shift_folder)
        :removed => io.remove_tree("aside")
      }
    })

    _ = running.wait_for_exit(2s)
    expect running.stderr().count("warning: the shift's folder") == 1
    expect running.wait_for_exit(5s) == 1 and attempted() == tried
    expect not running.stdout().contains("Published") and not running.stderr().contains("inputs")
    expect answer() == if displacement is :copied { before } else { none }
    expect answer_in(if is_whole_job { "aside/shifts/2027-03-01" } else { "aside" })
      == if displacement is :removed { none } else { before }
  })
}

// The last call comes after 872s. A second removal finds the routes that the first one led to.
test "whenever the answer is removed, the run says so, and ends with routes in place" {
  set_time_limit(120s)
  first = each(125s, 725s, 869s, 875s, 1060s)
  tuned = each(Behavior.slows_the_check, Behavior.ignores_sigterm, Behavior.lacks_input)
  watching = each(Watching.all)
  pauses: List<Duration> = each([first], [first, 130s])
  in_dairy(() => {
    behave("tuned", tuned)
    due = Clock.now() + 18m
    running = start_run(watching, 18m)
    var removals = 0, is_in_time = true
    for pause in pauses {
      if running.wait_for_exit(pause) is not none or answer() is none { break }
      remove_answer()
      removals += 1
      is_in_time = Clock.now() < due - 208s
      _ = running.wait_for_exit(2s)
      expect running.stderr().count("warning: the answer was removed") == removals
    }

    exit_code = running.wait_for_exit(1h)
    expect answer() is not none and exit_code == if Clock.now() <= due { 0 } else { 3 }
    expect exit_code == 0 or not is_in_time
    mode = (answer() else "").replace("intricate ", "").cut(' ').0
    expect running.stdout().contains("Published: {mode}, ")
  })
}

test "before the last call, a removal stops the attempt and starts a round" {
  in_dairy(() => {
    running = start_run(each(Watching.nothing, Watching.inputs), 18m)
    _ = running.wait_for_exit(12m - 10s)
    remove_answer()
    expect running.wait_for_exit(3m) == 0 and answer()?.starts_with("rough ") == true
    expect attempted() == "rough tuned rough" and recorded() == "rough succeeded, rough succeeded"
    expect running.stdout()
      .contains("tuned was discarded after 9m50s, because the answer was removed")
    expect running.stdout()
      .contains("An answer was removed during the run. Since planning began again:\n")
    expect not running.stdout().contains("inputs")
  })
}

// The last call comes after 572s, and tuned ends after 600s.
test "after the last call, a removal stops nothing, and the fallback only runs if it's needed" {
  (tuned, tried, routes, exit_code) = each(
    (Behavior.works, "rough tuned", "tuned routes\n", 0),
    (Behavior.crashes, "rough tuned rough", "rough routes\n", 0),
    (Behavior.hangs, "rough tuned rough", "rough routes\n", 3),
  )
  in_dairy(() => {
    _ = run_command("run dairy --by 4m")
    behave("tuned", tuned)
    running = start_run(:nothing, 13m)
    _ = running.wait_for_exit(10m - 10s)
    remove_answer()
    expect running.wait_for_exit(10m) == exit_code and answer() == routes and attempted() == tried
    expect running.stdout().contains("An answer was removed during the run.\n")
    expect not running.stdout().contains("tuned (70) wasn't tried")
  })
}

test "an answer that's removed during today's check of it is planned again, even late" {
  (length, exit_code) = each((5m, 0), (1m, 3))
  in_dairy(() => {
    behave("rough", :slows_the_check)
    _ = run_command("run dairy --by 4m")
    behave("rough", :works)
    running = start_run(:nothing, length)
    _ = running.wait_for_exit(3s)
    remove_answer()
    expect running.wait_for_exit(5m) == exit_code and answer() == "rough routes\n"
    expect not running.stdout().contains("from an earlier run")
  })
}

test "an earlier answer that's taken away and put back still needs today's check" {
  in_dairy(() => {
    _ = run_command("run dairy --by 15m")
    reject(["tuned"])
    behave("exact", :crashes)
    running = start_run(:nothing, 2h)
    _ = running.wait_for_exit(1m)
    by_hand(() => io.rename("{shift_folder}/answer", "aside"))
    _ = running.wait_for_exit(1m)
    by_hand(() => io.rename("aside", "{shift_folder}/answer"))
    expect running.wait_for_exit(2h) == 1 and answer() == "tuned routes\n"
    expect running.stdout().contains("from an earlier run, but today's check rejected it")
  })
}

test "an answer that can't be looked at in the end isn't vouched for" {
  in_dairy(() => {
    behave("tuned", :crashes)
    running = start_run(:nothing, 18m)
    _ = running.wait_for_exit(3m)
    main_host().edit_disk(disk => { disk.denied = [in_shift("answer")] })
    expect running.wait_for_exit(15m) == 1 and not running.stderr().contains("removed")
    expect running.stdout().contains("but the run's last look couldn't confirm that.")
  })
}

const my_routes = "owner routes\n"  // They pass the check, and are as long as a mode's.

type Writing = in_place | as_new_file | as_link

fn write_my_routes(writing: Writing) {
  by_hand(() => match writing {
    :in_place => {
      file = io.open_to_write("{shift_folder}/answer")
      file.write_at(0, my_routes)
      file.resize(my_routes.size)
    }
    :as_new_file => {
      io.save("mine", my_routes)
      io.rename("mine", "{shift_folder}/answer")
    }
    :as_link => {
      io.save("mine", my_routes)
      io.remove("{shift_folder}/answer")
      file_details.make_symlink("/here/mine", "{shift_folder}/answer")
    }
  })
}

// Tuned runs from 120s to 720s, and is then checked.
test "routes that are written by hand are left alone, and never passed off as a mode's" {
  set_time_limit(120s)
  writing = each(Writing.all)
  watching = each(Watching.all)
  (moment, tuned) = each(
    (1m, Behavior.works),
    (3m, Behavior.works),
    (3m, Behavior.crashes),
    (725s, Behavior.slows_the_check),
    (13m, Behavior.works),
  )
  in_dairy(() => {
    behave("tuned", tuned)
    running = start_run(watching, 18m)
    is_under_way = running.wait_for_exit(moment) is none
    write_my_routes(writing)
    if is_under_way {
      expect running.wait_for_exit(1h) == 1 and running.stderr().count("by hand") == 1
      expect not running.stdout().contains("Published") and answer() == my_routes
    }

    tried = attempted()
    for farms in ["Ash", "Elm"] {
      set_farms(farms)
      for command in ["run", "plan"] {
        result = run_command("{command} dairy --by 2h")
        expect result.exit_code == 2 and result.stderr.contains("by hand") and result.stdout == ""
      }
    }

    expect answer() == my_routes and attempted() == tried
  })
}
