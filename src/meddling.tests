// Runs whose shift is changed by hand under them, on the simulated machine.
import file_details
import io
import server/scenarios { HostProcess, main_host, start_command }
import ./fake_dairy { Behavior, answer, attempted, behave, in_dairy, list_inputs, set_farms }

with scenarios

const shift_folder: Path = "dairy/shifts/2027-03-01"

fn by_hand(work: fn() fails io.Error) {
  main_host().run_function(() => work() catch e { panic("{e}") })
}

type Watching = nothing | inputs | until_last_call

// Rough takes 2m, and tuned then has until 14s before the deadline.
fn start_run(watching: Watching, length: Duration) -> HostProcess {
  if watching is not :nothing {
    list_inputs(["farms.csv"])
    set_farms("Ash")
  }

  start_command(
    "run dairy --by {length}{if watching is :until_last_call { " --watch" } else { "" }}"
  )
}

// As `cp -a` would.
fn copy_tree(from: Path, to: Path) {
  source = io.Folder.open_to_read(from)
  target = io.Folder.open_or_create(to)
  for entry in source.walk("", _ => true) {
    match entry.stat.kind {
      :folder => target.make_folders(entry.name)
      :file => target.save(entry.name, source.read(entry.name))
      else => {
        link = file_details.link_target_in(source, entry.name)
        file_details.make_symlink_below(target, entry.name, link.utf8_lossy())
      }
    }
  }
}

fn answer_in(folder: Path) -> Text? {
  main_host().run_function(() => io.read_text("{folder}/answer") catch _ { none })
}

type Displacement = moved | copied | emptied | removed

test "whenever and however the folder goes, the run soon ends, and publishes nothing more" (
  displacement: Displacement,
  is_whole_job: Bool,
  moment: u8,
  tuned: Behavior,
  watching: Watching,
) {
  in_dairy(() => {
    behave("tuned", tuned)
    running = start_run(watching, 18m)
    if running.wait_for_exit(130ms + Int(moment) * 4s) is not none { return }

    before = answer()
    tried = attempted()
    folder: Path = if is_whole_job { "dairy" } else { shift_folder }
    by_hand(() => {
      io.rename(folder, "aside")
      match displacement {
        :moved => {}
        :copied => copy_tree("aside", folder)
        :emptied => io.make_folders(shift_folder)
        :removed => io.remove_tree("aside")
      }
    })

    _ = running.wait_for_exit(2s)
    expect running.stderr().count("warning: the shift's folder") == 1
    expect running.wait_for_exit(5s) == 1 and attempted() == tried
    expect not running.stdout().contains("Published") and not running.stderr().contains("inputs")
    expect answer() == if displacement is :copied { before } else { none }
    expect answer_in(if is_whole_job { "aside/shifts/2027-03-01" } else { "aside" })
      == if displacement is :removed { none } else { before }
  })
}
