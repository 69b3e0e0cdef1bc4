// What the tests in scenes/ share. Those run the real main on a simulated machine, and have a file
// for each subject.
import exec { Exec, Script }
import json
import sim
import tasks
import time
import server/scenarios {
  CommandResult, HostProcess, read_file, run_command, start_command, wait, write_file,
}
import ./export { Caller }
import ./ledger { Ledger }
import ./scenes/samples { Shares, magazines }
import ./usage { Instant }

with scenarios
with Caller = NoDescriptors {}

pub data NoDescriptors {}

pub NoDescriptors is Caller {
  fn descriptor(self, _number: Setting) -> Caller.descriptor { :unused }
}

// Setting the scene.

pub const boot_file = "/proc/sys/kernel/random/boot_id"

// The length of an export that the scene ends, or leaves running.
pub const until_ended = 1h

// Plays a scene in which these shares have been agreed in the folder "f". The program `export`
// takes `export_length`, and there are others called `quick`, `short` and `long`.
pub fn with_shares(agreed: Shares, export_length: Duration, scene: fn()) {
  scenarios.run(
    main,
    autostart: false,
    files: [(boot_file, "first\n")],
    other_programs: lone_export,
    () => {
      set_length("export", export_length)
      Exec.register("quick", Script {})
      set_length("short", 100ms)
      set_length("long", until_ended)
      expect agree_on(agreed) == CommandResult {}
      scene()
    },
  )
}

// The usual scene, in which an export takes ten seconds.
pub fn with_slots(slots: Int, scene: fn()) { with_shares(magazines(slots), 10s, scene) }

// Plays a scene in a folder that an earlier version wrote, whose recent use has long since faded.
pub fn with_old_history(scene: fn()) {
  with_slots(2, () => {
    write_ledger(magazines(2).titles(["kitchens"]), [
      ("daily", 100s, 50s),
      ("weekly", 300s, 150s),
      ("gardens", 40s, 20s),
      ("kitchens", 7s, 3500ms),
      ("Top 10", 25s, 12500ms),
      ("top 10", 1000s, 500s),
    ])

    scene()
  })
}

pub fn set_length(program: Str, length: Duration) {
  Exec.register(program, Script { steps: [:sleep(length)] })
}

// An export of 1.5s, which exits with 99 if another like it is running.
fn lone_export(_program: Str) -> u8 {
  _lock = io.lock("alone", 0s) catch e {
    return if e.reason is :busy { 99 } else { 1 }
  }

  _ = tasks.sleep(1500ms)
  0
}

// A name, its total and its recent use.
pub type Use = (Text, Duration, Duration)

// Writes a ledger by hand, as the first version of `turns` would: with no limits, and no note of
// when a title last held a slot. Unless it's told when, that was before a restart a year ago.
pub fn write_ledger(agreed: Shares, used: [Use] = [], recorded: Instant? = none) {
  divisions = agreed.divisions.map(division => {
    titles = division.titles.map(title => "\{{name_and_share(title.name, title.share)}}")
    "\{{name_and_share(division.name, division.share)},\"titles\":[{titles.join(",")}]}"
  })

  accounts = used.map(((name, total, recent)) => {
    "\"{name}\":\{\"total\":{total.micros()},\"recent\":{recent.micros()}}"
  })

  at = recorded
    else Instant { boot: "an earlier boot", uptime: 1_000_000, date: Clock.now() - 8760h }
  write_file(
    "f/ledger.json",
    """
      \{"agreement":\{"slots":{agreed.slots},"half_life":{agreed.half_life.seconds()},
      "divisions":[{divisions.join(",")}]},
      "recorded":\{"boot":"{at.boot}","uptime":{at.uptime},"date":"{time.format(at.date)}"},
      "runs":[],"accounts":\{{accounts.join(",")}}}
      """,
  )
}

fn name_and_share(name: Str, share: Int) -> Text { "\"name\":\"{name}\",\"share\":{share}" }

pub fn make_room() {
  scenarios.main_host().edit_disk(disk => {
    disk.fullness = :not_full
    disk.free_bytes = 1_000_000
  })
}

// Acting in it.

pub fn agree_on(agreed: Shares) -> CommandResult { agree_on_text(agreed.text()) }

pub fn agree_on_text(text: Str) -> CommandResult {
  write_file("shares", text)
  run_command("agree f shares")
}

// Starts an export, and gives it time to join.
pub fn submit(title: Str, label: Str = "page") -> HostProcess {
  process = start_command("run f {title} export {label}")
  wait(100ms)
  process
}

// Starts an export for each title, all at once.
pub fn submit_together(titles: [Text], program: Str = "export") -> List<HostProcess> {
  titles.map(title => start_command("run f {title} {program} page"))
}

pub fn use_slot(title: Str, length: Duration) {
  set_length("timed", length)
  expect run_command("run f {title} timed earlier") == CommandResult {}
}

// A disk that the simulation fills would stay full for ever, so this makes room after a while.
pub fn run_together(titles: [Str]) -> List<CommandResult> {
  (results, _) = tasks.race(
    () => tasks.map(titles, title => run_command("run f {title} lone")),
    () => while tasks.sleep(10s) is :woke { make_room() },
  )

  results
}

pub fn end(process: HostProcess) {
  process.signal(:term)
  expect process.wait_for_exit(1s) == 143
  wait(100ms)
}

// Seeing what happened.

pub fn saved() -> Ledger {
  json.decode_saved<Ledger>(read_file("f/ledger.json") else "") catch e { panic("{e}") }
}

pub fn charged_seconds(title: Str) -> Int { saved().account(title).total / 1_000_000 }

pub fn started() -> List<Text> { Exec.calls.map(call => call[1]) }

// A scene numbers its processes in order, and an export's own process takes a number too.
pub fn ask_why(process_number: Int) -> Text {
  run_command("why f {4_000_000 + process_number}").stdout
}

pub fn names_in(folder: Path) -> List<Text> {
  scenarios.main_host().run_function(() => io.list_names(folder))
}

// Waits this many seconds, and returns the file operations per second for each of the processes.
pub fn file_operation_rate(processes: Int, seconds: Int) -> Int {
  before = sim.file_operations()
  wait(1s * seconds)
  (sim.file_operations() - before) / (seconds * processes)
}

pub fn expect_success(processes: [HostProcess]) {
  for process in processes { expect process.wait_for_exit(10m) == 0 }
}

pub fn expect_refusal(text: Str, reason: Str) {
  before = read_file("f/ledger.json")
  refused = CommandResult { exit_code: 1, stderr: "turns: \"shares\": {reason}\n" }
  expect agree_on_text(text) == refused and run_command("agree new shares") == refused
  expect read_file("f/ledger.json") == before and not names_in(".").has("new")
}
