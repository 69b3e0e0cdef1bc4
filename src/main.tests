// What the tests in scenes/ share. Those run the real main on a simulated machine, and have a file
// for each subject.
import exec { Exec, Script }
import json
import sim
import tasks
import time
import server/scenarios {
  CommandResult, HostProcess, read_file, run_command, start_command, wait, write_file,
}
import ./export { Caller }
import ./ledger { Ledger }
import ./scenes/samples { Shares, equal_magazines, magazines, numbered_titles }
import ./usage { Instant }

with scenarios
with Caller = NoDescriptors {}

pub data NoDescriptors {}

pub NoDescriptors is Caller {
  fn descriptor(self, _number: Setting) -> Caller.descriptor { :unused }
}

// Setting the scene.

pub const boot_file = "/proc/sys/kernel/random/boot_id"

// No scene waits this long for an export.
pub const until_ended = 1h

// Plays a scene in which these shares have been agreed in the folder "f". The program `export`
// takes `export_length`, and there are others called `quick`, `short` and `long`.
pub fn with_shares(agreed: Shares, export_length: Duration, scene: fn()) {
  scenarios.run(
    main,
    autostart: false,
    files: [(boot_file, "first\n")],
    other_programs: lone_export,
    () => {
      set_length("export", export_length)
      Exec.register("quick", Script {})
      set_length("short", 100ms)
      set_length("long", until_ended)
      expect agree_on(agreed) == CommandResult {}
      scene()
    },
  )
}

// The usual scene, in which an export takes ten seconds.
pub fn with_slots(slots: Int, scene: fn()) { with_shares(magazines(slots), 10s, scene) }

// Plays a scene in a folder that an earlier version wrote, whose recent use has long since faded.
pub fn with_old_history(scene: fn()) {
  with_slots(2, () => {
    write_ledger(magazines(2).titles(["kitchens"]), [
      ("daily", 100s, 50s),
      ("weekly", 300s, 150s),
      ("gardens", 40s, 20s),
      ("kitchens", 7s, 3500ms),
      ("Top 10", 25s, 12500ms),
      ("top 10", 1000s, 500s),
    ])

    scene()
  })
}

pub fn set_length(program: Str, length: Duration) {
  Exec.register(program, Script { steps: [:sleep(length)] })
}

// An export of 1.5s, which exits with 99 if another like it is running.
fn lone_export(_program: Str) -> u8 {
  _lock = io.lock("alone", 0s) catch e {
    return if e.reason is :busy { 99 } else { 1 }
  }

  _ = tasks.sleep(1500ms)
  0
}

// A name, its total and its recent use.
pub type Use = (Text, Duration, Duration)

// Writes a ledger by hand, as the first version of `turns` would: with no limits, and no note of
// when a title last held a slot. Unless it's told when, that was before a restart a year ago.
pub fn write_ledger(agreed: Shares, used: [Use] = [], recorded: Instant? = none) {
  divisions = agreed.divisions.map(division => {
    titles = division.titles.map(title => "\{{name_and_share(title.name, title.share)}}")
    "\{{name_and_share(division.name, division.share)},\"titles\":[{titles.join(",")}]}"
  })

  accounts = used.map(((name, total, recent)) => {
    "\"{name}\":\{\"total\":{total.micros()},\"recent\":{recent.micros()}}"
  })

  at = recorded
    else Instant { boot: "an earlier boot", uptime: 1_000_000, date: Clock.now() - 8760h }
  write_file(
    "f/ledger.json",
    """
      \{"agreement":\{"slots":{agreed.slots},"half_life":{agreed.half_life.seconds()},
      "divisions":[{divisions.join(",")}]},
      "recorded":\{"boot":"{at.boot}","uptime":{at.uptime},"date":"{time.format(at.date)}"},
      "runs":[],"accounts":\{{accounts.join(",")}}}
      """,
  )
}

fn name_and_share(name: Str, share: Int) -> Text { "\"name\":\"{name}\",\"share\":{share}" }

pub fn make_room() {
  scenarios.main_host().edit_disk(disk => {
    disk.fullness = :not_full
    disk.free_bytes = 1_000_000
  })
}

// Acting in it.

pub fn agree_on(agreed: Shares) -> CommandResult { agree_on_text(agreed.text()) }

pub fn agree_on_text(text: Str) -> CommandResult {
  write_file("shares", text)
  run_command("agree f shares")
}

// Starts an export, and gives it time to join.
pub fn submit(title: Str, label: Str = "page") -> HostProcess {
  process = start_command("run f {title} export {label}")
  wait(100ms)
  process
}

// Starts an export for each title, all at once.
pub fn submit_together(titles: [Text], program: Str = "export") -> List<HostProcess> {
  titles.map(title => start_command("run f {title} {program} page"))
}

pub fn use_slot(title: Str, length: Duration) {
  set_length("timed", length)
  expect run_command("run f {title} timed earlier") == CommandResult {}
}

// A disk that the simulation fills would stay full for ever, so this makes room after a while.
pub fn run_together(titles: [Str]) -> List<CommandResult> {
  (results, _) = tasks.race(
    () => tasks.map(titles, title => run_command("run f {title} lone")),
    () => while tasks.sleep(10s) is :woke { make_room() },
  )

  results
}

pub fn end(process: HostProcess) {
  process.signal(:term)
  expect process.wait_for_exit(1s) == 143
  wait(100ms)
}

// Seeing what happened.

pub fn saved() -> Ledger {
  json.decode_saved<Ledger>(read_file("f/ledger.json") else "") catch e { panic("{e}") }
}

pub fn charged_seconds(title: Str) -> Int { saved().account(title).total / 1_000_000 }

pub fn started() -> List<Text> { Exec.calls.map(call => call[1]) }

// A scene numbers its processes in order, and an export's own process takes a number too.
pub fn ask_why(process_number: Int) -> Text {
  run_command("why f {4_000_000 + process_number}").stdout
}

pub fn names_in(folder: Path) -> List<Text> {
  scenarios.main_host().run_function(() => io.list_names(folder))
}

// Waits this many seconds, and returns the file operations per second for each of the processes.
pub fn file_operation_rate(processes: Int, seconds: Int) -> Int {
  before = sim.file_operations()
  wait(1s * seconds)
  (sim.file_operations() - before) / (seconds * processes)
}

pub fn expect_success(processes: [HostProcess]) {
  for process in processes { expect process.wait_for_exit(10m) == 0 }
}

pub fn expect_refusal(text: Str, reason: Str) {
  before = read_file("f/ledger.json")
  refused = CommandResult { exit_code: 1, stderr: "turns: \"shares\": {reason}\n" }
  expect agree_on_text(text) == refused and run_command("agree new shares") == refused
  expect read_file("f/ledger.json") == before and not names_in(".").has("new")
}

test "a waiter that's far back in the line isn't taken for a suspended one" {
  with_slots(1, () => {
    for _ in 0..2 { _ = submit("daily") }

    // Nobody looks past the waiter in front, so the rest of the line needn't be alive.
    scenarios.main_host().run_function(() => {
      shared = SharedFolder.open_to_edit("f")
      for _ in 0..400 {
        _ = shared.join("daily")
        _ = tasks.sleep(1ms)
      }
    })

    _ = submit("daily")
    wait(7s)
    expect ask_why(4).contains("line: 1 earlier export of daily waiting")
  })
}

test "a slot isn't left idle for a long line of waiters that are passed over" {
  with_slots(1, () => {
    first = submit("daily")
    scenarios.main_host().run_function(() => {
      shared = SharedFolder.open_to_edit("f")
      var passed_over = List<folder.Place>()
      for _ in 0..50 {
        _ = tasks.sleep(1ms)
        var place = shared.join("daily")
        place.fall_silent()
        passed_over.push(place)
      }

      all = List.filled_by(10, _ => start_command("run f daily quick"))
      expect_success([first])
      expect time_to_finish(all) < 100ms * all.size
    })
  })
}

test "a slot isn't left idle while many divisions take turns" {
  set_time_limit(120s)
  titles = numbered_titles(48)
  var agreed = magazines(1)
  for number in 0..4 {
    agreed = agreed.division("d{number}").titles(titles[12 * number..12 * (number + 1)])
  }

  with_shares(agreed, 10s, () => {
    first = submit("daily")
    all = submit_together(titles, "quick")
    expect_success([first])

    // A turn takes two saves of 16ms, and the next waiter looks within 25ms.
    expect time_to_finish(all) < 57ms * titles.size
  })
}

test "each running export costs the same few file operations, however many slots there are" {
  slots = each(1, 4, 16, 48)
  with_slots(slots, () => {
    for _ in 0..slots { _ = start_command("run f daily long") }
    wait(10s)
    expect saved().runs.size == slots
    expect file_operation_rate(slots, seconds: 5) <= 40
  })
}

// Runs the command, and holds it up before one of its file operations while `meanwhile` runs. Tests
// call this for every operation up to `count`, which has to be past the command's last.
fn interrupt(command: Str, operation: Int, count: Int, meanwhile: concurrent fn()) {
  (outcome, interruption) =
    sim.pause_at_file_operation(operation, 4s, () => run_command(command), _ => meanwhile())
  expect outcome == CommandResult {}
  if operation == count { expect interruption is none }
}

test "an export that's killed in the middle of a record isn't charged past its death" {
  // With a second slot, the record can be held up just after it has found the first one locked.
  with_slots(2, () => {
    victim = submit("daily")
    interrupt("agree f shares", each(1..=70), 70, () => {
      victim.signal(:kill)
      wait(3s)
    })

    // It lived for just over 100ms.
    expect saved().account("daily").total < 200_000
  })
}

test "a killed export never looks alive while its slot is taken again" {
  with_slots(1, () => {
    submit("daily").signal(:kill)
    wait(1m)
    interrupt("run f weekly quick", each(1..=100), 100, () => {
      expect run_command("why f 4000001").stderr == "turns: no export here has pid 4000001\n"
    })

    expect saved().account("daily").total == 0
  })
}

test "an export that's held up at any point doesn't undo what another recorded" {
  with_slots(2, () => {
    set_length("brief", 1500ms)
    interrupt("run f daily brief", each(1..=130), 130, () => {
      expect run_command("run f weekly brief") == CommandResult {}
    })

    expect saved().runs.is_empty() and saved().account("daily").total >= 1_500_000
    if Exec.calls.size == 2 { expect saved().account("weekly").total >= 1_500_000 }
  })
}

fn total_charged() -> Duration {
  1us * saved().accounts.values().sum(account => account.total)
}

// Whatever fails, one slot runs one export, and isn't charged for more time than has passed. A test
// only gets so many runs, so the kinds of fault are divided among several.
fn share_a_slot(
  titles: [Str],
  only: [sim.FaultKind] = sim.FaultKind.all,
  except: [sim.FaultKind] = [],
) {
  with_slots(1, () => {
    began = Clock.monotonic()
    results = simulate(only: only, except: except, () => run_together(titles))
    expect not results.any(one => one.exit_code == 99)
    spent = Clock.monotonic() - began

    // Whatever was left behind holds nobody up, and is charged for none of the time since.
    wait(1m)
    expect run_command("run f weekly lone") == CommandResult {}
    expect saved().runs.is_empty() and charged_seconds("weekly") == 1
    expect total_charged() - 1us * saved().account("weekly").total <= spent
  })
}

test "three exports share a slot through kills and power cuts" {
  set_time_limit(120s)
  share_a_slot(["daily", "daily", "gardens"], only: [:crash, :power_loss])
}

test "three exports share a slot on a failing or slow disk" {
  set_time_limit(480s)
  share_a_slot(["daily", "daily", "gardens"], only: [:error, :slow])
}

test "three exports share a slot through every other fault" {
  set_time_limit(120s)
  share_a_slot(["daily", "daily", "gardens"], except: [:crash, :power_loss, :error, :slow])
}

test "two exports share a slot through faults of all kinds together" {
  set_time_limit(480s)
  share_a_slot(["daily", "daily"])
}

test "in any order, exports that arrive together all run, one at a time, and are all charged" {
  with_slots(1, () => {
    titles: [Str] = ["daily", "weekly", "gardens"]
    expect simulate(only: [], () => run_together(titles)) == List.filled(3, CommandResult {})
    for title in titles { expect saved().account(title).total >= 1_500_000 }
  })
}

test "wherever the disk fills, every export that has joined runs just once" {
  with_slots(1, () => {
    results = simulate(only: [:disk_full], () => run_together(["daily", "daily", "gardens"]))
    joined = results.filter(one => not one.stderr.starts_with(`turns: "f/waiting/`))
    for one in joined {
      expect one.exit_code == 0 and one.stderr.count(still_waiting) <= 1
    }

    expect Exec.calls.size == joined.size and names_in("f/waiting") == []
  })
}

test "a full disk doesn't stop an export, and its time is charged once there's room" {
  with_slots(1, () => {
    process = submit("daily")
    scenarios.set_disk_fault(:full)
    wait(5s)
    scenarios.set_disk_fault(:ok)
    expect process.wait_for_exit(1m) == 0 and charged_seconds("daily") == 10
    expect process.stderr().count("can't be charged for now") == 1
  })
}

const still_waiting = "turns: the disk is full, so the export is still waiting\n"

// On a disk that copies on write, even a stamp fails. On others, only a file that grows does.
fn fill_disk(copies_on_write: Bool) {
  scenarios.main_host().edit_disk(disk => {
    if copies_on_write { disk.fullness = :full } else { disk.free_bytes = 0 }
  })
}

test "waiters outlast a full disk, and then each runs once" {
  with_slots(1, () => {
    running = submit("weekly", "w")
    waiters = ["d1", "d2", "d3"].map(label => submit("daily", label))
    fill_disk(copies_on_write: each(false, true))
    expect_success([running])
    wait(10s)
    expect started() == ["w"] and saved().account("daily").total == 0
    for waiter in waiters {
      expect waiter.exit_code() is none and waiter.stderr() == still_waiting
    }

    make_room()
    wait(5s)
    expect started().size == 2
    expect_success(waiters)
    expect started().sorted() == ["d1", "d2", "d3", "w"] and charged_seconds("daily") == 30
    for waiter in waiters { expect waiter.stderr() == still_waiting }
    expect names_in("f") == ["ledger.json", "slots", "waiting"] and names_in("f/waiting") == []
  })
}

test "five seconds after there's room, the order is the usual one" {
  with_slots(1, () => {
    var all: List<HostProcess> = [submit("daily", "d1")]
    for label in ["d2", "d3", "d4"] { all.push(submit("daily", label)) }
    all.push(submit("weekly", "w1"))
    all.push(submit("gardens", "g1"))
    wait(1s)
    fill_disk(copies_on_write: true)
    wait(each(2s, 3s))
    make_room()
    wait(5s)
    status = run_command("status f").stdout
    expect not status.contains("no room") and not status.contains("suspended")
    expect_success(all)
    expect started() == ["d1", "g1", "w1", "d2", "d3", "d4"]
  })
}

test "a long line finds out all together that it has no room" {
  set_time_limit(120s)
  titles = numbered_titles(20)
  with_shares(magazines(1).titles(titles), 10s, () => {
    running = start_command("run f daily long")
    wait(1s)
    is_one_title = each(true, false)
    waiters = List.filled_by(60, number => {
      start_command("run f {titles[if is_one_title { 0 } else { number % 20 }]} export")
    })

    wait(3s)
    fill_disk(copies_on_write: false)
    running.signal(:kill)
    wait(2s)
    for waiter in waiters { expect waiter.stderr() == still_waiting }

    // Nor does each of them then keep looking at all the others.
    expect file_operation_rate(waiters.size, seconds: 4) <= 25
  })
}

test "a waiter that has no room is reported, and answers signals" {
  with_slots(1, () => {
    running = submit("weekly", "running")
    waiter = submit("daily")
    fill_disk(copies_on_write: false)
    expect_success([running])
    wait(1m)
    expect run_command("status f").stdout.ends_with("\n\nno room: pid 4000003 (daily)\n")
    why = ask_why(3)
    expect why.starts_with("pid 4000003 (daily) is waiting for room on the disk.")

    waiter.signal(:usr1)
    wait(100ms)
    signal = each(unix.SignalKind.term, :int, :hup)
    waiter.signal(signal)
    expect waiter.wait_for_exit(100ms) == signal.exit_code()
    expect waiter.stderr() == still_waiting + why and started() == ["running"]
  })
}

test "an export that has no room to join fails at once, and leaves nothing" {
  with_slots(1, () => {
    fill_disk(copies_on_write: false)
    refused = run_command("run f daily export")
    expect refused.exit_code == 125 and refused.stderr.ends_with("the disk is full\n")
    expect Exec.calls.is_empty() and names_in("f/waiting") == []
  })
}

test "a waiter still fails on a failing disk, even after a full one" {
  with_slots(1, () => {
    running = submit("weekly", "running")
    waiter = submit("daily")
    if each(false, true) {
      fill_disk(copies_on_write: false)
      wait(15s)
      make_room()
    }

    scenarios.set_disk_fault(:error)
    expect_success([running])
    expect waiter.wait_for_exit(5s) == 125 and started() == ["running"]
  })
}

test "limits that make no sense are refused, and change nothing" {
  with_slots(1, () => {
    expect_refusal(
      equal_magazines(3).under("news", "keep 2").under("gardens", "keep 2").text(),
      "4 slots are kept, out of only 3",
    )
    expect_refusal(
      equal_magazines(2).under("daily", "keep 1").under("weekly", "keep 1").text(),
      `"gardens" couldn't start, even with nothing running`,
    )
    expect_refusal(
      equal_magazines(5)
        .under("news", "at-most 2")
        .under("daily", "keep 2")
        .under("weekly", "keep 1")
        .text(),
      "the titles of news keep 3 slots, but it has a cap of 2",
    )
    expect_refusal(
      equal_magazines(5).under("news", "at-most 2").under("daily", "keep 2").text(),
      `"weekly" couldn't start, even with nothing running`,
    )
    expect_refusal(
      equal_magazines(5).under("daily", "keep 3").under("daily", "at-most 2").text(),
      `"daily" keeps 3 slots, but has a cap of 2`,
    )
    expect_refusal(
      equal_magazines(4)
        .under("news", "at-most 3")
        .under("daily", "at-most 2")
        .under("daily", "keep 1")
        .under("daily", "at-most 2")
        .text(),
      "line 8: this is set twice",
    )
  })
}

// Submits five exports, which are labeled d1 to d5 for daily.
fn submit_five(title: Str) -> List<HostProcess> {
  List.filled_by(5, at => submit(title, "{title[..1]}{at + 1}"))
}

// Returns the last cell of a title's row in `status`.
fn turn_of(title: Str) -> Text {
  rows = run_command("status f").stdout
  row = rows.lines().first_where(line => line.starts_with("  {title} ")) else panic("it's agreed")
  row.words().last() else panic("it has a name")
}

fn own_reason(process: HostProcess) -> Text {
  process.signal(:usr1)
  wait(100ms)
  process.stderr().lines()[0].cut(',').1 else panic("it says how long it has waited")
}

test "a title at its cap is held back, and keeps its place" {
  with_shares(equal_magazines(3).under("daily", "at-most 2"), until_ended, () => {
    earlier = submit("weekly", "earlier")
    wait(10m)
    end(earlier)

    daily = submit_five("daily")
    expect started() == ["earlier", "d1", "d2"]
    expect turn_of("daily") == "held" and not run_command("status f").stdout.contains("next:")
    expect ask_why(7) == """
      pid 4000007 (daily) has waited 0.3s, and is held back by the cap on title daily.
      slots: 2 of 3 held
      line: 0 earlier exports of daily waiting

      """

    // Weekly has the higher score.
    _weekly = [submit("weekly", "w1"), submit("weekly", "w2")]
    expect started() == ["earlier", "d1", "d2", "w1"]
    expect turn_of("daily") == "held" and turn_of("weekly") == "1"
    expect run_command("status f").stdout.ends_with(" (weekly)\n")

    end(daily[1])
    expect started() == ["earlier", "d1", "d2", "w1", "d3"]
  })
}

test "a title that keeps a slot never waits for another's export" {
  with_shares(equal_magazines(2).under("weekly", "keep 1"), until_ended, () => {
    set_length("page", 2s)
    set_length("short", 200ms)
    daily = List.filled_by(10, _ => start_command("run f daily page"))
    while daily.any(process => process.exit_code() is none) {
      expect start_command("run f weekly short").wait_for_exit(400ms) == 0
      expect saved().slots_held_by("daily") <= 1
    }

    expect_success(daily)
  })
}

test "room is left for a sister under a division's cap" {
  with_shares(
    equal_magazines(4).under("news", "at-most 2").under("weekly", "keep 1"),
    until_ended,
    () => {
      daily = submit_five("daily")
      gardens = submit_five("gardens")
      expect started() == ["d1", "g1", "g2"]
      expect own_reason(daily[1])
        == " and is held back by what's kept for weekly under the cap on division news."
      expect own_reason(gardens[2]) == " and is held back by what's kept for weekly."

      _weekly = submit("weekly", "w1")
      expect started() == ["d1", "g1", "g2", "w1"]
      expect own_reason(daily[2]) == " and is held back by the cap on division news."

      // No slot is free, but gardens could have one.
      expect turn_of("daily") == "held" and turn_of("gardens") == "1"
      expect own_reason(gardens[3]).ends_with(" (gardens) is next.")
    },
  )
}

test "a title's kept slot is among its division's, and isn't charged while it's empty" {
  with_shares(
    equal_magazines(3).under("news", "keep 2").under("weekly", "keep 1"),
    until_ended,
    () => {
      gardens = submit_five("gardens")
      expect own_reason(gardens[1]) == " and is held back by what's kept for news, weekly."
      _daily = submit_five("daily")
      wait(10s)
      expect started() == ["g1", "d1"]

      status = run_command("status f").stdout
      expect status.starts_with("slots: 2 of 3 held\n")
      expect status.lines()
        .map(line => line.words().list().join(" "))
        .has("weekly 1 0 0 0.0s 0.0s 0.000s")
    },
  )
}

test "new limits interrupt nothing, and apply from the next start" {
  with_shares(equal_magazines(3), until_ended, () => {
    running = List.filled_by(3, _ => submit("daily", "old"))
    _waiting = [submit("daily", "d"), submit("weekly", "w"), submit("gardens", "g")]
    expect agree_on(equal_magazines(3).under("weekly", "keep 1").under("gardens", "keep 1"))
      == CommandResult {}
    wait(2s)
    expect saved().slots_held_by("daily") == 3 and turn_of("daily") == "held"

    order: [Text] = ["g", "w", "d"]
    for at, process in running {
      end(process)
      expect started()[3..] == order[..=at]
    }
  })
}

test "in any order, exports that arrive together stay under a cap" {
  with_shares(equal_magazines(3).under("news", "at-most 1"), until_ended, () => {
    titles: [Str] = ["daily", "daily", "weekly"]
    expect simulate(only: [], () => run_together(titles)) == List.filled(3, CommandResult {})
  })
}

// The rivals are in a division with a very large share, so they rank ahead of the magazines.
fn magazines_and_annuals() -> Shares {
  equal_magazines(2).division("annuals", 10_000).titles(rivals)
}

// Submits exports of 0.1s for a title, and expects them to have all the next turns, and to be done
// within `limit`. If there's a `holder`, they form a line behind it, and are timed from its end.
fn expect_prompt_turns(title: Str, count: Size, limit: Duration, holder: HostProcess? = none) {
  earlier = Exec.calls.size
  exports = List.filled_by(count, _ => start_command("run f {title} short prompt"))
  if holder is some(process) {
    wait(1s)
    end(process)
  }

  expect time_to_finish(exports) < limit
  expect started()[earlier..earlier + count].all(label => label == "prompt")
}

fn time_to_finish(processes: [HostProcess]) -> Duration {
  began = Clock.monotonic()
  expect_success(processes)
  Clock.monotonic() - began
}

test "a slot isn't left idle for titles that are ahead but held back" {
  with_shares(equal_magazines(2), until_ended, () => {
    earlier = submit("daily")
    wait(1m)
    end(earlier)

    // Either they're at a cap, or the slot that daily gives back is kept for it.
    (owner, limit) = each(("annuals", "at-most 1"), ("news", "keep 1"), ("daily", "keep 1"))
    expect agree_on(magazines_and_annuals().under(owner, limit)) == CommandResult {}
    _waiting = submit_together(rivals)
    wait(2s)
    expect_prompt_turns("daily", 10, 2s)
    expect saved().runs.size == 1
  })
}

test "titles that are held back don't all keep looking at the free slot" {
  with_shares(magazines_and_annuals().under("annuals", "at-most 1"), until_ended, () => {
    _waiting = submit_together(rivals)
    wait(3s)
    expect file_operation_rate(rivals.size, seconds: 4) <= 100
  })
}

test "many titles at their caps don't all keep looking at the slots" {
  titles = numbered_titles(24)
  var agreed = equal_magazines(25).titles(titles)
  for title in titles { agreed = agreed.under(title, "at-most 1") }
  with_shares(agreed, until_ended, () => {
    running = submit_together(titles)
    wait(3s)
    _waiting = submit_together(titles)
    wait(1s)

    // At the full rate, each would make about 4000 a second.
    expect file_operation_rate(titles.size, seconds: 2) <= 1600

    end(running[23])
    wait(100ms)
    expect Exec.calls.size == 25
  })
}

fn relaunch() -> Shares {
  magazines(2).titles(["kitchens"]).renamed("weekly", "weekend").under("weekend", "keep 1")
}

test "a renamed title keeps its history, however often that's agreed, but not its old name" {
  with_old_history(() => {
    for _ in 0..2 {
      expect agree_on(relaunch()) == CommandResult {}
      expect run_command("status f").stdout == """
        slots: 0 of 2 held
        half-life: 1h0m0s
        title weekend: keep 1

        NAME        SHARE  RUNNING  WAITING   TOTAL  RECENT   SCORE  TURN
        news            3        0        0  400.0s    0.0s  0.000s
          daily         2        0        0  100.0s    0.0s  0.000s
          weekend       1        0        0  300.0s    0.0s  0.000s
        home            1        0        0   47.0s    0.0s  0.000s
          gardens       1        0        0   40.0s    0.0s  0.000s
          kitchens      1        0        0    7.0s    0.0s  0.000s

        """
    }

    expect run_command("run f weekly -- export")
      == CommandResult { exit_code: 125, stderr: "turns: \"weekly\" has no agreed share\n" }
    expect run_command("agree new shares") == CommandResult {}
  })
}

test "a title takes over several others, from any division or dropped long ago" {
  with_old_history(() => {
    expect agree_on_text("""
      slots 2
      half-life 1h
      division news 3
        title daily 2
          at-most 1
          formerly gardens
          formerly Top 10
          formerly never heard of
        title weekly 1
      division home 1
        title kitchens 1
      """)
      == CommandResult {}

    expect run_command("status f").stdout == """
      slots: 0 of 2 held
      half-life: 1h0m0s
      title daily: at-most 1

      NAME        SHARE  RUNNING  WAITING   TOTAL  RECENT   SCORE  TURN
      news            3        0        0  465.0s    0.0s  0.000s
        daily         2        0        0  165.0s    0.0s  0.000s
        weekly        1        0        0  300.0s    0.0s  0.000s
      home            1        0        0    7.0s    0.0s  0.000s
        kitchens      1        0        0    7.0s    0.0s  0.000s

      """
  })
}

test "a bad formerly line is refused, and the good ones before it move nothing" {
  with_old_history(() => {
    above = "slots 2\nhalf-life 1h\ndivision news 3\n"
    expect_refusal(
      above + "title daily 2\nformerly weekly\ndivision home 1\nformerly gardens\ntitle kitchens 1",
      "line 7: a former name has to come after its title",
    )
    expect_refusal(
      above + "title weekend 1\nformerly",
      "line 5: expected the name that the title had",
    )
  })
}

test "a history that two titles would both have is refused, and nothing moves" {
  with_old_history(() => {
    (line, reason) = each(
      ("formerly daily", "this name's history can't be taken while it's still a title"),
      ("formerly weekly", "this name's history already goes to another title"),
    )

    before = read_file("f/ledger.json")
    expect agree_on(relaunch().under("kitchens", line))
      == CommandResult { exit_code: 1, stderr: "turns: \"shares\": line 11: {reason}\n" }
    expect read_file("f/ledger.json") == before

    // With no history, there's nothing to count twice.
    for _ in 0..2 { expect run_command("agree new shares") == CommandResult {} }
  })
}

// Returns the TOTAL, RECENT and SCORE that `status` gives a division or a title, to the second.
fn use_of(name: Str) -> (Int, Int, Int) {
  status = run_command("status f").stdout
  row = status.lines().first_where(line => line.trim().starts_with("{name} "))
    else panic("it's agreed")
  seconds = row.words().list()[4..7].map(cell => {
    cell.trim_suffix("s").to_float()?.round().to_int() else panic("it's a time")
  })

  (seconds[0], seconds[1], seconds[2])
}

test "a renamed title still waits for a sister that has used less" {
  with_shares(equal_magazines(1), until_ended, () => {
    use_slot("weekly", 3s)
    use_slot("daily", 1s)

    // The second name would win a tie.
    name = each("weekend", "best")
    expect agree_on(equal_magazines(1).renamed("weekly", name)) == CommandResult {}
    expect use_of(name) == (3, 3, 3) and use_of("news") == (4, 4, 4)

    gardens = submit("gardens", "g")
    _waiting = [submit(name, "w"), submit("daily", "d")]
    end(gardens)
    expect started()[2..] == ["g", "d"]
  })
}

test "history that's taken over changes division, is added to and fades" {
  with_shares(equal_magazines(1), until_ended, () => {
    use_slot("gardens", 2s)
    use_slot("daily", 1s)
    folded = equal_magazines(1).under("daily", "formerly gardens").replaced("gardens", "kitchens")
    expect agree_on(folded) == CommandResult {}
    expect use_of("daily") == (3, 3, 3)
      and use_of("news") == (3, 3, 3)
      and use_of("home") == (0, 0, 0)

    use_slot("daily", 1s)
    expect use_of("daily") == (4, 4, 4)

    // The history stays where it went, even if the line is removed and the old name comes back.
    wait(1h)
    expect agree_on(equal_magazines(1)) == CommandResult {}
    expect use_of("daily") == (4, 2, 2) and use_of("gardens") == (0, 0, 0)
  })
}

test "a title can't be renamed while it has exports, but can take over another" {
  with_shares(equal_magazines(1), until_ended, () => {
    use_slot("gardens", 2s)
    running = submit("daily")
    waiting = submit("weekly")
    folded = equal_magazines(1).under("daily", "formerly gardens").replaced("gardens", "kitchens")
    title = each("daily", "weekly")
    expect agree_on(folded.renamed(title, "other")) == CommandResult {
      exit_code: 1,
      stderr: "turns: \"{title}\" can't be dropped while it has exports\n",
    }

    expect saved().accounts.keys() == ["gardens", "daily"] and saved().account("daily").total == 0

    // Daily has been charged nothing yet, but it has run.
    expect agree_on(equal_magazines(1).under("weekly", "formerly daily")).stderr
      .contains("still a title")

    expect agree_on(folded) == CommandResult {}
    wait(3s)
    for process in [waiting, running] { end(process) }
    expect charged_seconds("daily") == 5 and charged_seconds("gardens") == 0
  })
}

test "whatever fails, a rename and its history are saved together" {
  with_old_history(() => {
    write_file("shares", relaunch().text())
    scenarios.check_all_or_nothing("agree f shares", reads: ["status f"])
  })
}

test "in any order, two agreements and an export count a history once" {
  with_old_history(() => {
    write_file("shares", relaunch().under("daily", "formerly Top 10").text())
    commands: [Str] = ["agree f shares", "run f daily lone", "agree f shares"]
    results = simulate(only: [], () => tasks.map(commands, command => run_command(command)))
    expect results == List.filled(3, CommandResult {})
    expect saved().account("weekend").total == 300_000_000 and charged_seconds("weekly") == 0
    expect 126 <= charged_seconds("daily") < 150 and charged_seconds("Top 10") == 0
  })
}

const rivals: List<Text> = numbered_titles(40)

// Plays a scene with pages and its rivals, in which the `heavy` titles have just used 30 seconds.
fn with_rivals(slots: Int, are_sisters: Bool, heavy: [Text], scene: fn()) {
  agreed = Shares { slots }.peers(rivals + ["pages"], are_sisters)
  with_shares(agreed, until_ended, () => {
    write_ledger(agreed, heavy.map(title => (title, 30s, 30s)), saved().recorded)
    scene()
  })
}

// Alone, the forty exports in these three tests take about 5s.
test "short exports follow each other at once, while forty rivals wait behind them" {
  with_rivals(1, are_sisters: each(true, false), heavy: rivals, () => {
    holder = submit("pages")
    _ = submit_together(rivals)
    expect_prompt_turns("pages", 40, 7500ms, holder)
  })
}

test "short exports follow each other at once, while forty rivals are ahead but suspended" {
  with_rivals(1, are_sisters: each(true, false), heavy: ["pages"], () => {
    holder = submit("pages")
    waiters = submit_together(rivals)
    wait(1s)
    for waiter in waiters { waiter.signal(:stop) }
    wait(5s)
    expect_prompt_turns("pages", 40, 7500ms, holder)
  })
}

test "short exports follow each other at once, while forty rivals hold other slots" {
  set_time_limit(120s)
  with_rivals(41, are_sisters: each(true, false), heavy: rivals, () => {
    holder = submit("pages")
    _ = submit_together(rivals)
    while saved().runs.size < 41 { wait(1s) }
    _ = submit_together(rivals)
    expect_prompt_turns("pages", 40, 7500ms, holder)
  })
}

test "rivals that were passed over don't all keep looking once they're continued" {
  with_rivals(1, are_sisters: true, heavy: [], () => {
    holder = submit("pages")
    waiters = submit_together(rivals)
    wait(1s)
    for waiter in waiters { waiter.signal(:stop) }
    wait(5s)
    end(holder)
    _next = submit("pages")
    expect saved().passed_over.size == rivals.size

    for waiter in waiters { waiter.signal(:cont) }
    wait(1s)
    expect file_operation_rate(rivals.size, seconds: 4) <= 100
  })
}

test "many titles that hold slots don't all keep looking at them" {
  with_rivals(24, are_sisters: each(true, false), heavy: [], () => {
    for _ in 0..2 {
      _ = submit_together(rivals[..24])
      wait(3s)
    }

    // At the full rate, each would make about 4000 a second.
    expect file_operation_rate(24, seconds: 2) <= 1600 and saved().runs.size == 24
  })
}
