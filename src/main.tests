// What the tests in scenes/ share. Those run the real main on a simulated machine, and have a file
// for each subject.
import exec { Exec, Script }
import json
import sim
import tasks
import time
import server/scenarios {
  CommandResult, HostProcess, read_file, run_command, start_command, wait, write_file,
}
import ./export { Caller }
import ./ledger { Ledger }
import ./scenes/samples { Shares, equal_magazines, magazines, numbered_titles }
import ./usage { Instant }

with scenarios
with Caller = NoDescriptors {}

pub data NoDescriptors {}

pub NoDescriptors is Caller {
  fn descriptor(self, _number: Setting) -> Caller.descriptor { :unused }
}

// Setting the scene.

pub const boot_file = "/proc/sys/kernel/random/boot_id"

// No scene waits this long for an export.
pub const until_ended = 1h

// Plays a scene in which these shares have been agreed in the folder "f". The program `export`
// takes `export_length`, and there are others called `quick`, `short` and `long`.
pub fn with_shares(agreed: Shares, export_length: Duration, scene: fn()) {
  scenarios.run(
    main,
    autostart: false,
    files: [(boot_file, "first\n")],
    other_programs: lone_export,
    () => {
      set_length("export", export_length)
      Exec.register("quick", Script {})
      set_length("short", 100ms)
      set_length("long", until_ended)
      expect agree_on(agreed) == CommandResult {}
      scene()
    },
  )
}

// The usual scene, in which an export takes ten seconds.
pub fn with_slots(slots: Int, scene: fn()) { with_shares(magazines(slots), 10s, scene) }

// Plays a scene in a folder that an earlier version wrote, whose recent use has long since faded.
pub fn with_old_history(scene: fn()) {
  with_slots(2, () => {
    write_ledger(magazines(2).titles(["kitchens"]), [
      ("daily", 100s, 50s),
      ("weekly", 300s, 150s),
      ("gardens", 40s, 20s),
      ("kitchens", 7s, 3500ms),
      ("Top 10", 25s, 12500ms),
      ("top 10", 1000s, 500s),
    ])

    scene()
  })
}

pub fn set_length(program: Str, length: Duration) {
  Exec.register(program, Script { steps: [:sleep(length)] })
}

// An export of 1.5s, which exits with 99 if another like it is running.
fn lone_export(_program: Str) -> u8 {
  _lock = io.lock("alone", 0s) catch e {
    return if e.reason is :busy { 99 } else { 1 }
  }

  _ = tasks.sleep(1500ms)
  0
}

// A name, its total and its recent use.
pub type Use = (Text, Duration, Duration)

// Writes a ledger by hand, as the first version of `turns` would: with no limits, and no note of
// when a title last held a slot. Unless it's told when, that was before a restart a year ago.
pub fn write_ledger(agreed: Shares, used: [Use] = [], recorded: Instant? = none) {
  divisions = agreed.divisions.map(division => {
    titles = division.titles.map(title => "\{{name_and_share(title.name, title.share)}}")
    "\{{name_and_share(division.name, division.share)},\"titles\":[{titles.join(",")}]}"
  })

  accounts = used.map(((name, total, recent)) => {
    "\"{name}\":\{\"total\":{total.micros()},\"recent\":{recent.micros()}}"
  })

  at = recorded
    else Instant { boot: "an earlier boot", uptime: 1_000_000, date: Clock.now() - 8760h }
  write_file(
    "f/ledger.json",
    """
      \{"agreement":\{"slots":{agreed.slots},"half_life":{agreed.half_life.seconds()},
      "divisions":[{divisions.join(",")}]},
      "recorded":\{"boot":"{at.boot}","uptime":{at.uptime},"date":"{time.format(at.date)}"},
      "runs":[],"accounts":\{{accounts.join(",")}}}
      """,
  )
}

fn name_and_share(name: Str, share: Int) -> Text { "\"name\":\"{name}\",\"share\":{share}" }

pub fn make_room() {
  scenarios.main_host().edit_disk(disk => {
    disk.fullness = :not_full
    disk.free_bytes = 1_000_000
  })
}

// Acting in it.

pub fn agree_on(agreed: Shares) -> CommandResult { agree_on_text(agreed.text()) }

pub fn agree_on_text(text: Str) -> CommandResult {
  write_file("shares", text)
  run_command("agree f shares")
}

// Starts an export, and gives it time to join.
pub fn submit(title: Str, label: Str = "page") -> HostProcess {
  process = start_command("run f {title} export {label}")
  wait(100ms)
  process
}

// Starts an export for each title, all at once.
pub fn submit_together(titles: [Text], program: Str = "export") -> List<HostProcess> {
  titles.map(title => start_command("run f {title} {program} page"))
}

pub fn use_slot(title: Str, length: Duration) {
  set_length("timed", length)
  expect run_command("run f {title} timed earlier") == CommandResult {}
}

// A disk that the simulation fills would stay full for ever, so this makes room after a while.
pub fn run_together(titles: [Str]) -> List<CommandResult> {
  (results, _) = tasks.race(
    () => tasks.map(titles, title => run_command("run f {title} lone")),
    () => while tasks.sleep(10s) is :woke { make_room() },
  )

  results
}

pub fn end(process: HostProcess) {
  process.signal(:term)
  expect process.wait_for_exit(1s) == 143
  wait(100ms)
}

// Seeing what happened.

pub fn saved() -> Ledger {
  json.decode_saved<Ledger>(read_file("f/ledger.json") else "") catch e { panic("{e}") }
}

pub fn charged_seconds(title: Str) -> Int { saved().account(title).total / 1_000_000 }

pub fn started() -> List<Text> { Exec.calls.map(call => call[1]) }

// A scene numbers its processes in order, and an export's own process takes a number too.
pub fn ask_why(process_number: Int) -> Text {
  run_command("why f {4_000_000 + process_number}").stdout
}

pub fn names_in(folder: Path) -> List<Text> {
  scenarios.main_host().run_function(() => io.list_names(folder))
}

// Waits this many seconds, and returns the file operations per second for each of the processes.
pub fn file_operation_rate(processes: Int, seconds: Int) -> Int {
  before = sim.file_operations()
  wait(1s * seconds)
  (sim.file_operations() - before) / (seconds * processes)
}

pub fn expect_success(processes: [HostProcess]) {
  for process in processes { expect process.wait_for_exit(10m) == 0 }
}

pub fn expect_refusal(text: Str, reason: Str) {
  before = read_file("f/ledger.json")
  refused = CommandResult { exit_code: 1, stderr: "turns: \"shares\": {reason}\n" }
  expect agree_on_text(text) == refused and run_command("agree new shares") == refused
  expect read_file("f/ledger.json") == before and not names_in(".").has("new")
}

test "a waiter that's far back in the line isn't taken for a suspended one" {
  with_slots(1, () => {
    for _ in 0..2 { _ = submit("daily") }

    // Nobody looks past the waiter in front, so the rest of the line needn't be alive.
    scenarios.main_host().run_function(() => {
      shared = SharedFolder.open_to_edit("f")
      for _ in 0..400 {
        _ = shared.join("daily")
        _ = tasks.sleep(1ms)
      }
    })

    _ = submit("daily")
    wait(7s)
    expect ask_why(4).contains("line: 1 earlier export of daily waiting")
  })
}

test "a slot isn't left idle for a long line of waiters that are passed over" {
  with_slots(1, () => {
    first = submit("daily")
    scenarios.main_host().run_function(() => {
      shared = SharedFolder.open_to_edit("f")
      var passed_over = List<folder.Place>()
      for _ in 0..50 {
        _ = tasks.sleep(1ms)
        var place = shared.join("daily")
        place.fall_silent()
        passed_over.push(place)
      }

      all = List.filled_by(10, _ => start_command("run f daily quick"))
      expect_success([first])
      expect time_to_finish(all) < 100ms * all.size
    })
  })
}

test "a slot isn't left idle while many divisions take turns" {
  set_time_limit(120s)
  titles = numbered_titles(48)
  var agreed = magazines(1)
  for number in 0..4 {
    agreed = agreed.division("d{number}").titles(titles[12 * number..12 * (number + 1)])
  }

  with_shares(agreed, 10s, () => {
    first = submit("daily")
    all = submit_together(titles, "quick")
    expect_success([first])

    // A turn takes two saves of 16ms, and the next waiter looks within 25ms.
    expect time_to_finish(all) < 57ms * titles.size
  })
}

test "each running export costs the same few file operations, however many slots there are" {
  slots = each(1, 4, 16, 48)
  with_slots(slots, () => {
    for _ in 0..slots { _ = start_command("run f daily long") }
    wait(10s)
    expect saved().runs.size == slots
    expect file_operation_rate(slots, seconds: 5) <= 40
  })
}

// The rivals are in a division with a very large share, so they rank ahead of the magazines.
fn magazines_and_annuals() -> Shares {
  equal_magazines(2).division("annuals", 10_000).titles(rivals)
}

// Submits exports of 0.1s for a title, and expects them to have all the next turns, and to be done
// within `limit`. If there's a `holder`, they form a line behind it, and are timed from its end.
fn expect_prompt_turns(title: Str, count: Size, limit: Duration, holder: HostProcess? = none) {
  earlier = Exec.calls.size
  exports = List.filled_by(count, _ => start_command("run f {title} short prompt"))
  if holder is some(process) {
    wait(1s)
    end(process)
  }

  expect time_to_finish(exports) < limit
  expect started()[earlier..earlier + count].all(label => label == "prompt")
}

fn time_to_finish(processes: [HostProcess]) -> Duration {
  began = Clock.monotonic()
  expect_success(processes)
  Clock.monotonic() - began
}

test "a slot isn't left idle for titles that are ahead but held back" {
  with_shares(equal_magazines(2), until_ended, () => {
    earlier = submit("daily")
    wait(1m)
    end(earlier)

    // Either they're at a cap, or the slot that daily gives back is kept for it.
    (owner, limit) = each(("annuals", "at-most 1"), ("news", "keep 1"), ("daily", "keep 1"))
    expect agree_on(magazines_and_annuals().under(owner, limit)) == CommandResult {}
    _waiting = submit_together(rivals)
    wait(2s)
    expect_prompt_turns("daily", 10, 2s)
    expect saved().runs.size == 1
  })
}

test "titles that are held back don't all keep looking at the free slot" {
  with_shares(magazines_and_annuals().under("annuals", "at-most 1"), until_ended, () => {
    _waiting = submit_together(rivals)
    wait(3s)
    expect file_operation_rate(rivals.size, seconds: 4) <= 100
  })
}

test "many titles at their caps don't all keep looking at the slots" {
  titles = numbered_titles(24)
  var agreed = equal_magazines(25).titles(titles)
  for title in titles { agreed = agreed.under(title, "at-most 1") }
  with_shares(agreed, until_ended, () => {
    running = submit_together(titles)
    wait(3s)
    _waiting = submit_together(titles)
    wait(1s)

    // At the full rate, each would make about 4000 a second.
    expect file_operation_rate(titles.size, seconds: 2) <= 1600

    end(running[23])
    wait(100ms)
    expect Exec.calls.size == 25
  })
}

const rivals: List<Text> = numbered_titles(40)

// Plays a scene with pages and its rivals, in which the `heavy` titles have just used 30 seconds.
fn with_rivals(slots: Int, are_sisters: Bool, heavy: [Text], scene: fn()) {
  agreed = Shares { slots }.peers(rivals + ["pages"], are_sisters)
  with_shares(agreed, until_ended, () => {
    write_ledger(agreed, heavy.map(title => (title, 30s, 30s)), saved().recorded)
    scene()
  })
}

// Alone, the forty exports in these three tests take about 5s.
test "short exports follow each other at once, while forty rivals wait behind them" {
  with_rivals(1, are_sisters: each(true, false), heavy: rivals, () => {
    holder = submit("pages")
    _ = submit_together(rivals)
    expect_prompt_turns("pages", 40, 7500ms, holder)
  })
}

test "short exports follow each other at once, while forty rivals are ahead but suspended" {
  with_rivals(1, are_sisters: each(true, false), heavy: ["pages"], () => {
    holder = submit("pages")
    waiters = submit_together(rivals)
    wait(1s)
    for waiter in waiters { waiter.signal(:stop) }
    wait(5s)
    expect_prompt_turns("pages", 40, 7500ms, holder)
  })
}

test "short exports follow each other at once, while forty rivals hold other slots" {
  set_time_limit(120s)
  with_rivals(41, are_sisters: each(true, false), heavy: rivals, () => {
    holder = submit("pages")
    _ = submit_together(rivals)
    while saved().runs.size < 41 { wait(1s) }
    _ = submit_together(rivals)
    expect_prompt_turns("pages", 40, 7500ms, holder)
  })
}

test "rivals that were passed over don't all keep looking once they're continued" {
  with_rivals(1, are_sisters: true, heavy: [], () => {
    holder = submit("pages")
    waiters = submit_together(rivals)
    wait(1s)
    for waiter in waiters { waiter.signal(:stop) }
    wait(5s)
    end(holder)
    _next = submit("pages")
    expect saved().passed_over.size == rivals.size

    for waiter in waiters { waiter.signal(:cont) }
    wait(1s)
    expect file_operation_rate(rivals.size, seconds: 4) <= 100
  })
}

test "many titles that hold slots don't all keep looking at them" {
  with_rivals(24, are_sisters: each(true, false), heavy: [], () => {
    for _ in 0..2 {
      _ = submit_together(rivals[..24])
      wait(3s)
    }

    // At the full rate, each would make about 4000 a second.
    expect file_operation_rate(24, seconds: 2) <= 1600 and saved().runs.size == 24
  })
}
