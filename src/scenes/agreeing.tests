// Agreeing on shares, and changing them while exports run.
import server/scenarios { CommandResult, read_file, run_command, wait, write_file }
import ../export { Caller }
import ../main {
  NoDescriptors, agree_on, agree_on_text, charged_seconds, expect_refusal, expect_success, saved,
  started, submit, with_old_history, with_slots, write_ledger,
}
import ./samples { Shares, equal_magazines, magazines }

with scenarios
with Caller = NoDescriptors {}

test "shares can be agreed, and agreed again" {
  with_slots(1, () => {
    expect agree_on(magazines(3)) == CommandResult {}
    expect saved().agreement.slots == 3 and read_file("f/slots/3") == ""
  })
}

test "a mistake in the shares changes nothing" {
  with_slots(1, () => {
    expect agree_on_text("slots 2\nslots 3")
      == CommandResult { exit_code: 1, stderr: "turns: \"shares\": line 2: this is set twice\n" }
    expect saved().agreement.slots == 1
  })
}

test "whatever fails, the shares are the old ones or the new ones" {
  with_slots(1, () => {
    write_file("shares", magazines(2).text())
    scenarios.check_all_or_nothing("agree {each("f", "new")} shares", reads: [
      "status f", "status new",
    ])
  })
}

test "waiters follow a change in the number of slots" {
  with_slots(1, () => {
    first = submit("daily")
    wait(5s)
    rest = [submit("daily"), submit("daily")]
    expect agree_on(magazines(2)).exit_code == 0
    wait(1s)
    expect started().size == 2

    // Slot 1 is free again, but the export in slot 2 is all that's now allowed.
    expect agree_on(magazines(1)).exit_code == 0
    expect_success([first])
    wait(1s)
    expect started().size == 2
    expect_success(rest)
    expect charged_seconds("daily") == 30
  })
}

test "a title can only be dropped once its exports are done, and keeps its history" {
  with_slots(1, () => {
    all = [submit("daily"), submit("weekly")]
    title = each("daily", "weekly")
    without = magazines(1).replaced(title, "other")
    expect agree_on(without) == CommandResult {
      exit_code: 1,
      stderr: "turns: \"{title}\" can't be dropped while it has exports\n",
    }

    expect_success(all)
    expect agree_on(without).exit_code == 0
    expect run_command("run f {title} export").exit_code == 125
    expect agree_on(magazines(1)).exit_code == 0 and charged_seconds(title) == 10
  })
}

test "a title can't be dropped while its waiter is suspended, but can once that's killed" {
  with_slots(1, () => {
    _running = submit("daily")
    waiter = submit("weekly")
    without = magazines(1).replaced("weekly", "other")
    waiter.signal(:stop)
    wait(6s)
    expect agree_on(without).exit_code == 1
    waiter.signal(:kill)
    wait(1s)
    expect agree_on(without).exit_code == 0
  })
}

test "a limit or a former name on its owner's line is refused, and changes nothing" {
  with_old_history(() => {
    (line, tail, number) = each(
      ("title weekly 1", "keep 1", 5),
      ("division home 1", "at-most 1", 6),
      ("title gardens 1", "formerly Top 10", 7),
    )

    expect_refusal(
      magazines(2).text().replace(line, "{line} {tail}"),
      "line {number}: keep, at-most or formerly belongs on a line of its own",
    )
  })
}

test "other names may have numbers and the words for limits" {
  with_slots(2, () => {
    expect agree_on_text("""
      slots 2
      half-life 1h
      division keep fit 3
        title Top 10 2
          keep 1
        title castle keep 1
        title 100 keepsakes 1
        title 50 Keep 4
      """)
      == CommandResult {}

    expect run_command("status f").stdout == """
      slots: 0 of 2 held
      half-life: 1h0m0s
      title Top 10: keep 1

      NAME             SHARE  RUNNING  WAITING  TOTAL  RECENT   SCORE  TURN
      keep fit             3        0        0   0.0s    0.0s  0.000s
        Top 10             2        0        0   0.0s    0.0s  0.000s
        castle keep        1        0        0   0.0s    0.0s  0.000s
        100 keepsakes      1        0        0   0.0s    0.0s  0.000s
        50 Keep            4        0        0   0.0s    0.0s  0.000s

      """
  })
}

test "a folder that already has a limit in a name still works, and the title can be renamed" {
  with_slots(1, () => {
    write_ledger(Shares {}.division("home 1 at-most", 3).titles(["weekly 1 keep"], 2))
    expect run_command("run f 'weekly 1 keep' -- export") == CommandResult {}
    expect agree_on(equal_magazines(1).under("weekly", "formerly weekly 1 keep"))
      == CommandResult {}
    expect charged_seconds("weekly") == 10
  })
}
