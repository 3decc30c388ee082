// A simulated machine with the sample job, and a planner and a checker that can misbehave.
import exec
import io
import json
import sockets
import tasks
import server/scenarios { main_host, read_file, run_command, write_file }
import ./history { PastRun }
import ./job { Job }
import ./main
import ./samples { dairy, dairy_json, dairy_modes }

with scenarios

// For a deadline on the day that the clock starts.
pub const shift_folder: Path = "dairy/shifts/2027-03-01"

pub type Behavior =
  | works
  | is_quick
  | crashes
  | lacks_input
  | is_wrong
  | hangs
  | ignores_sigterm
  | slows_the_check
  | hangs_the_check
  // These search until SIGTERM comes, and then take 4s of their grace.
  | yields
  | yields_and_fails
  | yields_nonsense
  | yields_intricate_routes
  | yields_a_riddle

pub fn in_dairy(scene: fn()) { run_in_dairy(main.main, scene) }

pub fn run_in_dairy(program: concurrent fn() -> u8, scene: fn()) {
  scenarios.run(
    program,
    autostart: false,
    files: [("dairy/job.json", dairy_json)],
    other_programs: name => other_program(name) catch _ { 74 },
    scene,
  )
}

pub fn behave(mode: Str, behavior: Behavior) { write_file("dairy/{mode}.behavior", behavior.name) }

pub fn behave_all(behavior: Behavior) {
  for mode in dairy_modes() { behave(mode.name, behavior) }
}

// From now on, the check rejects the routes of just these modes, whenever they were planned.
pub fn reject(modes: [Text]) { write_file("dairy/rejected", modes.join(" ")) }

pub fn give_job(job: Job) { write_file("dairy/job.json", json.encode(job)) }

pub fn list_inputs(inputs: [Text]) { give_job(Job { ..dairy(), inputs }) }

// Gives the job two inputs, and writes the farms. The closures are missing.
pub fn give_job_with_farms(job: Job = dairy(), farms: Str = "Ash") {
  give_job(Job { ..job, inputs: ["farms.csv", "closures.csv"] })
  set_farms(farms)
}

pub fn in_dairy_with_farms(farms: Str, scene: fn()) {
  in_dairy(() => {
    give_job_with_farms(farms: farms)
    scene()
  })
}

// The planner's routes then name the farms that it read as it started.
pub fn set_farms(farms: Str) {
  main_host().edit_disk(disk => { disk.denied = [] })
  write_file("dairy/farms.csv", farms)
}

pub fn hide_farms() {
  main_host().edit_disk(disk => { disk.denied = ["dairy/farms.csv"] })
}

pub fn by_hand(work: fn() fails io.Error) {
  main_host().run_function(() => work() catch e { panic("{e}") })
}

pub fn remove_answer() { by_hand(() => io.remove("{shift_folder}/answer")) }

pub fn give_history(runs: [PastRun]) {
  write_file("dairy/history.jsonl", runs.map(run => "{json.encode(run)}\n").join(""))
}

// Reads through the link, as the dairy's own programs would.
pub fn answer() -> Text? {
  result = run_command("", program: "dispatcher")
  if result.exit_code == 0 { result.stdout } else { none }
}

pub fn answer_in(folder: Path) -> Text? {
  main_host().run_function(() => io.read_text("{folder}/answer") catch _ { none })
}

pub fn in_shift(name: Str) -> Text { "{shift_folder.display()}/{name}" }

pub fn saved_report() -> Text { read_file(in_shift("report.txt")) else "" }

// The modes that have been started, in order.
pub fn attempted() -> Text {
  Exec.calls.filter(words => words[0] == "planner").map(words => words[1]).join(" ")
}

// The history's modes and outcomes, in order.
pub fn recorded() -> Text {
  lines = read_file("dairy/history.jsonl") else ""
  runs = lines.lines().map(line => json.decode<PastRun>(line))
  runs.map(run => "{run.mode} {run.outcome.name}").join(", ")
}

pub fn checks_run() -> Int { Exec.calls.count(words => words[0] == "checker") }

fn other_program(name: Str) -> u8 {
  match name {
    "planner" => planner()
    "checker" => checker()
    "dispatcher" => dispatcher()
    else => panic("no such program")
  }
}

// A mode usually takes as long as the job estimates. It prints its routes first, so that
// one that crashes or is abandoned leaves some that would pass the check.
fn planner() -> u8 {
  name = "{Env.args()[0]}"
  behavior = io.read_text("./{name}.behavior") catch io.Error { reason: :missing, .. } { "works" }
  modes = dairy_modes()
  mode = modes.first_where(other => other.name == name) else panic("no such mode")
  farms = io.read_text("./farms.csv") catch io.Error { reason: :missing | :denied, .. } { "" }
  play(
    "{name} {farms}".trim(),
    mode.estimate.length,
    Behavior.from_name(behavior) else panic("no such behavior"),
  )
}

fn play(name: Str, usual_time: Duration, behavior: Behavior) -> u8 {
  if behavior is :lacks_input { return 66 }

  Console.print(match behavior {
    :is_wrong | :yields_nonsense => "nonsense"
    :slows_the_check => "intricate {name} routes"
    :hangs_the_check | :yields_a_riddle => "a riddle"
    :yields | :yields_and_fails => "unfinished {name} routes"
    :yields_intricate_routes => "intricate unfinished {name} routes"
    else => "{name} routes"
  })

  _ = match behavior {
    :is_quick => tasks.sleep(100ms)
    :hangs => tasks.sleep(100h)
    :ignores_sigterm => sockets.ignore_signals([:term], () => tasks.sleep(100h))
    :yields | :yields_and_fails | :yields_nonsense | :yields_intricate_routes
        | :yields_a_riddle => {
      _ = sockets.until_signal([:term], 1h, () => tasks.sleep(100h))
      tasks.sleep(4s)
    }
    else => tasks.sleep(usual_time)
  }

  if behavior is :crashes | :yields_and_fails { 9 } else { 0 }
}

fn checker() -> u8 {
  routes = io.read_stdin()
  if routes.contains("intricate") { _ = tasks.sleep(9s) }
  if routes.contains("riddle") { _ = tasks.sleep(100h) }
  rejected = io.read_text("./rejected") catch io.Error { reason: :missing, .. } { "" }
  if rejected.words().any(mode => routes.contains(mode)) { return 1 }
  if routes.ends_with(" routes\n") { 0 } else { 1 }
}

fn dispatcher() -> u8 {
  io.write_stdout(io.read("{shift_folder}/answer"))
  0
}
