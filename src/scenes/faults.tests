// Exports that are held up, run in any order or meet faults.
import exec { Exec }
import sim
import server/scenarios { CommandResult, run_command, wait }
import ../export { Caller }
import ../main {
  NoDescriptors, charged_seconds, run_together, saved, set_length, submit, with_slots,
}

with scenarios
with Caller = NoDescriptors {}

// Runs the command, and holds it up before one of its file operations while `meanwhile` runs. Tests
// call this for every operation up to `count`, which has to be past the command's last.
fn interrupt(command: Str, operation: Int, count: Int, meanwhile: concurrent fn()) {
  (outcome, interruption) =
    sim.pause_at_file_operation(operation, 4s, () => run_command(command), _ => meanwhile())
  expect outcome == CommandResult {}
  if operation == count { expect interruption is none }
}

fn total_charged() -> Duration {
  1us * saved().accounts.values().sum(account => account.total)
}

// Whatever fails, one slot runs one export, and isn't charged for more time than has passed. A test
// only gets so many runs, so the kinds of fault are divided among several.
fn share_a_slot(
  titles: [Str],
  only: [sim.FaultKind] = sim.FaultKind.all,
  except: [sim.FaultKind] = [],
) {
  with_slots(1, () => {
    began = Clock.monotonic()
    results = simulate(only: only, except: except, () => run_together(titles))
    expect not results.any(one => one.exit_code == 99)
    spent = Clock.monotonic() - began

    // Whatever was left behind holds nobody up, and is charged for none of the time since.
    wait(1m)
    expect run_command("run f weekly lone") == CommandResult {}
    expect saved().runs.is_empty() and charged_seconds("weekly") == 1
    expect total_charged() - 1us * saved().account("weekly").total <= spent
  })
}

test "an export that's killed in the middle of a record isn't charged past its death" {
  // With a second slot, the record can be held up just after it has found the first one locked.
  with_slots(2, () => {
    victim = submit("daily")
    interrupt("agree f shares", each(1..=70), 70, () => {
      victim.signal(:kill)
      wait(3s)
    })

    // It lived for just over 100ms.
    expect saved().account("daily").total < 200_000
  })
}

test "a killed export never looks alive while its slot is taken again" {
  with_slots(1, () => {
    submit("daily").signal(:kill)
    wait(1m)
    interrupt("run f weekly quick", each(1..=100), 100, () => {
      expect run_command("why f 4000001").stderr == "turns: no export here has pid 4000001\n"
    })

    expect saved().account("daily").total == 0
  })
}

test "an export that's held up at any point doesn't undo what another recorded" {
  with_slots(2, () => {
    set_length("brief", 1500ms)
    interrupt("run f daily brief", each(1..=130), 130, () => {
      expect run_command("run f weekly brief") == CommandResult {}
    })

    expect saved().runs.is_empty() and saved().account("daily").total >= 1_500_000
    if Exec.calls.size == 2 { expect saved().account("weekly").total >= 1_500_000 }
  })
}

test "in any order, exports that arrive together all run, one at a time, and are all charged" {
  with_slots(1, () => {
    titles: [Str] = ["daily", "weekly", "gardens"]
    expect simulate(only: [], () => run_together(titles)) == List.filled(3, CommandResult {})
    for title in titles { expect saved().account(title).total >= 1_500_000 }
  })
}

test "three exports share a slot through kills and power cuts" {
  set_time_limit(120s)
  share_a_slot(["daily", "daily", "gardens"], only: [:crash, :power_loss])
}

test "three exports share a slot on a failing or slow disk" {
  set_time_limit(480s)
  share_a_slot(["daily", "daily", "gardens"], only: [:error, :slow])
}

test "three exports share a slot through every other fault" {
  set_time_limit(120s)
  share_a_slot(["daily", "daily", "gardens"], except: [:crash, :power_loss, :error, :slow])
}

test "two exports share a slot through faults of all kinds together" {
  set_time_limit(480s)
  share_a_slot(["daily", "daily"])
}
