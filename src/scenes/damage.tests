// Damaged ledgers, and starting afresh.
import exec { Exec }
import sim
import server/scenarios {
  CommandResult, read_file, remove_file, run_command, start_command, wait, write_file,
}
import ../export { Caller }
import ../main {
  NoDescriptors, agree_on, expect_success, saved, submit, until_ended, with_shares, with_slots,
  write_ledger,
}
import ./samples { Shares, equal_magazines }

with scenarios
with Caller = NoDescriptors {}

fn expect_damage(reason: Str) {
  before = read_file("f/ledger.json")
  stderr = "turns: \"f/ledger.json\" is damaged: {reason}\n"
  for command in ["status f", "why f 1", "agree f shares"] {
    expect run_command(command) == CommandResult { exit_code: 1, stderr }
  }

  expect run_command("run f weekly -- export") == CommandResult { exit_code: 125, stderr }
  expect Exec.calls.is_empty() and read_file("f/ledger.json") == before
}

fn expect_repeat(name: Str) { expect_damage("{name} is listed twice") }

const still_running = CommandResult {
  exit_code: 1,
  stderr: "turns: can't start afresh, since exports are still running\n",
}

// For each slot, whether its export is left to run, ended or killed.
type Fates = List<(Bool, Bool)> where 1 <= it.size <= 4

test "a damaged ledger is reported, and not replaced" {
  with_slots(1, () => {
    write_file("f/ledger.json", "\{")
    refused = run_command("agree f shares")
    expect refused.exit_code == 1
      and refused.stderr.starts_with(`turns: "f/ledger.json" is damaged`)
    expect read_file("f/ledger.json") == "\{"
  })
}

test "a ledger that lists a title or a division twice is damaged" {
  with_slots(1, () => {
    news = Shares {}.division("news")
    write_ledger(news.titles(["daily", "weekly"]).division("home").titles(["daily"]))
    expect_repeat("daily")
    write_ledger(news.titles(["daily", "weekly", "daily"]))
    expect_repeat("daily")
    write_ledger(news.titles(["daily"]).division("news").titles(["weekly"]))
    expect_repeat("news")
  })
}

test "a division and a title may share a name" {
  with_slots(1, () => {
    write_ledger(Shares {}.division("news", 3).titles(["news"], 2).titles(["weekly"]))
    expect run_command("status f") == CommandResult {
      stdout: """
        slots: 0 of 1 held
        half-life: 1h0m0s

        NAME      SHARE  RUNNING  WAITING  TOTAL  RECENT   SCORE  TURN
        news          3        0        0   0.0s    0.0s  0.000s
          news        2        0        0   0.0s    0.0s  0.000s
          weekly      1        0        0   0.0s    0.0s  0.000s

        """,
    }

    expect run_command("run f news -- export") == CommandResult {} and Exec.calls.size == 1
  })
}

test "a ledger with limits that would be refused is damaged" {
  with_slots(1, () => {
    expect agree_on(
      equal_magazines(3)
        .under("daily", "keep 1")
        .under("gardens", "keep 1")
        .under("gardens", "at-most 1")
    ).exit_code == 0
    sound = read_file("f/ledger.json") else panic("it was just saved")
    write_file("f/ledger.json", sound.replace(`"keep":1`, `"keep":2`))
    expect_damage(`"gardens" keeps 2 slots, but has a cap of 1`)
    write_file("f/ledger.json", sound.replace(`"slots":3`, `"slots":1`))
    expect_damage("2 slots are kept, out of only 1")
    write_file("f/ledger.json", sound.replace(`"slots":3`, `"slots":2`))
    expect_damage(`"weekly" couldn't start, even with nothing running`)

    bad_cap = each("0", "1001", `1,"at_most":2`)
    write_file("f/ledger.json", sound.replace(`"at_most":1`, `"at_most":` + bad_cap))
    expect run_command("status f").stderr.starts_with(`turns: "f/ledger.json" is damaged`)
  })
}

test "starting afresh is refused until a running export has ended" {
  with_shares(equal_magazines(2).under("daily", "at-most 1"), 10s, () => {
    running = submit("daily")
    remove_file("f/ledger.json")
    expect run_command("agree f shares") == still_running and read_file("f/ledger.json") is none
    expect run_command("run f daily export").exit_code == 125
    expect_success([running])
    expect run_command("agree f shares") == CommandResult {} and Exec.calls.size == 1
  })
}

test "a new ledger is written just when no export is running" (fates: Fates, new_slots: u8) {
  with_shares(equal_magazines(fates.size), until_ended, () => {
    exports = fates.map(_ => submit("daily"))
    remove_file("f/ledger.json")
    write_file("f/slots/stray", "")
    for at, (runs_on, is_killed) in fates {
      if not runs_on {
        exports[at].signal(if is_killed { :kill } else { :term })
      }
    }

    wait(1s)
    outcome = agree_on(equal_magazines(new_slots % 5 + 1))
    if fates.any(fate => fate.0) {
      expect outcome == still_running and read_file("f/ledger.json") is none
    } else {
      expect outcome == CommandResult {} and saved().accounts.is_empty()
    }
  })
}

test "wherever an export's start is held up, starting afresh doesn't forget it" {
  with_slots(2, () => {
    operation = each(1..=70)
    (process, _) = sim.pause_at_file_operation(
      operation,
      4s,
      () => {
        process = start_command("run f daily export")
        wait(5s)
        process
      },
      _ => {
        remove_file("f/ledger.json")
        _ = start_command("agree f shares")
        wait(1s)
      },
    )

    if operation == 70 {
      expect Exec.calls.size == 1 and read_file("f/ledger.json") is none
    }

    if process.exit_code() is none and read_file("f/ledger.json") is not none {
      expect saved().runs.size == Exec.calls.size
    }
  })
}
