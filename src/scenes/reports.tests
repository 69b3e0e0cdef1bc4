// What `status` and `why` print.
import exec { Exec }
import io
import sim
import server/scenarios { CommandResult, run_command, start_command, wait, write_file }
import ../export { Caller }
import ../main {
  NoDescriptors, agree_on_text, ask_why, expect_success, submit, with_shares, with_slots,
}
import ./samples { Shares }

with scenarios
with Caller = NoDescriptors {}

test "status shows use, scores and turns" {
  with_slots(1, () => {
    for title in ["daily", "daily", "weekly", "gardens"] { _ = submit(title) }
    stopped = submit("gardens")
    stopped.signal(:stop)
    wait(6s)

    // Daily's load is the 6.10s that it has used, and 60s for the slot that it holds.
    expect run_command("status f").stdout == """
      slots: 1 of 1 held
      half-life: 1h0m0s

      NAME       SHARE  RUNNING  WAITING  TOTAL  RECENT    SCORE  TURN
      news           3        1        2   6.1s    6.1s  22.035s
        daily        2        1        1   6.1s    6.1s  33.052s     3
        weekly       1        0        1   0.0s    0.0s   0.000s     2
      home           1        0        1   0.0s    0.0s   0.000s
        gardens      1        0        1   0.0s    0.0s   0.000s     1

      slot 1: pid 4000001 (daily), charged 6.1s so far
      next: pid 4000005 (gardens)
      suspended: pid 4000006 (gardens)

      """
  })
}

const limited_shares = """
  slots 4
  half-life 1h
  division news 3
    at-most 3
    keep 2
    title daily 2
      at-most 2
    title weekly 1
      keep 1
  division home 1
    title gardens 1
      keep 2
      at-most 9
  """

test "status lists the limits in the order of the shares" {
  with_slots(1, () => {
    expect agree_on_text(limited_shares) == CommandResult {}
    expect run_command("status f").stdout == """
      slots: 0 of 4 held
      half-life: 1h0m0s
      division news: keep 2, at-most 3
      title daily: at-most 2
      title weekly: keep 1
      title gardens: keep 2, at-most 9

      NAME       SHARE  RUNNING  WAITING  TOTAL  RECENT   SCORE  TURN
      news           3        0        0   0.0s    0.0s  0.000s
        daily        2        0        0   0.0s    0.0s  0.000s
        weekly       1        0        0   0.0s    0.0s  0.000s
      home           1        0        0   0.0s    0.0s  0.000s
        gardens      1        0        0   0.0s    0.0s  0.000s

      """

    expect run_command("run f daily -- export") == CommandResult {} and Exec.calls.size == 1
  })
}

test "status lists a division that has no titles, with a score of 0" {
  with_shares(Shares {}.division("empty", 2).division("news", 4).titles(["daily"], 2), 2s, () => {
    expect run_command("run f daily export") == CommandResult {}
    _running = submit("daily")
    expect run_command("status f").stdout.contains("""
      NAME     SHARE  RUNNING  WAITING  TOTAL  RECENT    SCORE  TURN
      empty        2        0        0   0.0s    0.0s   0.000s
      news         4        1        0   2.0s    2.0s  15.504s
        daily      2        1        0   2.0s    2.0s  31.009s

      """)
  })
}

test "why gives the sums behind a waiter's place" {
  with_slots(1, () => {
    for title in ["daily", "daily", "daily", "weekly"] { _ = submit(title) }
    next = submit("gardens")
    wait(2s)
    expect ask_why(1) == "pid 4000001 (daily) is running in slot 1, charged 2.0s so far.\n"
    expect ask_why(4) == """
      pid 4000004 (daily) has waited 2.3s, and pid 4000006 (gardens) is next.
      slots: 1 of 1 held
      division: news scores 20.680s = (2.040s recent use + 1 running x 60.0s) / share 3
        behind home (0.000s)
      title: daily scores 31.020s = (2.040s recent use + 1 running x 60.0s) / share 2
        behind weekly (0.000s)
      line: 1 earlier export of daily waiting

      """

    expect ask_why(6).contains("and it is next.")
    expect ask_why(6).contains("first among the titles that are waiting in home")
    next.signal(:stop)
    wait(6s)
    expect ask_why(6).contains("is suspended")
    expect ask_why(5).contains("and it is next.")
    expect run_command("why f 9")
      == CommandResult { exit_code: 1, stderr: "turns: no export here has pid 9\n" }
  })
}

test "a waiter explains itself with --why or at SIGUSR1, and goes on waiting" {
  with_slots(1, () => {
    running = start_command("run --why f gardens export")
    wait(100ms)
    first = submit("daily")
    second = start_command("run {each("--why f weekly", "f weekly --why --")} export")
    wait(1s)
    expect running.stderr() == "" and first.stderr() == ""
    expect second.stderr().contains("behind daily (a tie, settled by name)")

    for process in [running, first] { process.signal(:usr1) }
    expect_success([running, first, second])
    expect running.stderr().contains("is running") and first.stderr().contains("it is next")
  })
}

test "a frozen report doesn't keep a new ticket from being locked" {
  with_slots(1, () => {
    write_file("f/waiting/1-2-daily", "")
    operation = each(1..=30)
    (_, interruption) = sim.pause_at_file_operation(
      operation,
      4s,
      () => run_command("status f"),
      _ => scenarios.main_host().run_function(() => _ = io.lock("f/waiting/1-2-daily", 0s)),
    )

    if operation == 30 { expect interruption is none }
  })
}
