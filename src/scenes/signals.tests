// Canceling, stopping and killing waiters and exports.
import exec { Exec, Script }
import io
import sim
import unix
import server/scenarios { CommandResult, run_command, start_command, wait }
import ../export { Caller }
import ../main {
  NoDescriptors, charged_seconds, expect_success, names_in, saved, started, submit, with_slots,
}

with scenarios
with Caller = NoDescriptors {}

test "a signal takes a waiter out of the line, and ends a running export with its full charge" {
  with_slots(1, () => {
    running = submit("daily", "running")
    waiting = submit("weekly", "waiting")
    wait(2500ms)
    signal = each(unix.SignalKind.term, :int, :hup)
    for process in [waiting, running] {
      process.signal(signal)
      expect process.wait_for_exit(1s) == signal.exit_code()
    }

    expect started() == ["running"] and saved().runs.is_empty()
    expect 2_600_000 < saved().account("daily").total < 2_800_000
  })
}

test "an export that ignores a signal keeps its slot, and goes on being charged" {
  with_slots(1, () => {
    Exec.register("stubborn", Script { steps: [:sleep(10s)], ignores_signals: true })
    process = start_command("run f daily stubborn")
    wait(1s)
    process.signal(:term)
    expect process.wait_for_exit(1m) == 0 and charged_seconds("daily") == 10
  })
}

test "a waiter that's killed or stopped doesn't keep a slot empty" {
  with_slots(1, () => {
    running = submit("daily", "running")
    killed = submit("gardens", "killed")
    stopped = submit("gardens", "stopped")
    last = submit("gardens", "last")
    killed.signal(:kill)
    stopped.signal(:stop)
    wait(10s)
    expect started() == ["running", "last"]
    stopped.signal(:cont)
    expect_success([running, last, stopped])
  })
}

test "while a frozen process has the folder, nothing starts and signals still work" {
  with_slots(2, () => {
    running = submit("daily", "running")
    scenarios.main_host().run_function(() => {
      _lock = io.lock("f/")
      leaving = submit("gardens", "leaving")
      _staying = submit("weekly", "staying")
      wait(6s)
      expect not run_command("status f").stdout.contains("suspended")
      for process in [leaving, running] { process.signal(:term) }
      expect leaving.wait_for_exit(1s) == 143
      wait(1s)
      expect started() == ["running"] and Exec.signal called
    })

    // The signal ended the export, which is charged for all the time that it kept its slot.
    expect running.wait_for_exit(1s) == 143
    wait(1s)
    expect started() == ["running", "staying"] and charged_seconds("daily") == 7
  })
}

// Being paused is like SIGSTOP. Only once `status` shows the export in a slot is it too late.
test "a waiter that's canceled while it's stopped, at any point, starts nothing and pays nothing" {
  set_time_limit(120s)
  with_slots(1, () => {
    holder = submit("daily", "holder")
    waiter = submit("weekly", "canceled")
    holder.signal(:kill)

    operation = each(1..=100)
    (_, was_in_line) = sim.pause_at_file_operation(
      operation,
      4s,
      () => wait(5s),
      _ => {
        is_in_line = not run_command("status f").stdout.contains("slot 1: ")
        waiter.signal(:term)
        is_in_line
      },
    )

    if operation == 100 { expect was_in_line != true }
    if was_in_line != true { return }
    expect waiter.wait_for_exit(1s) == 143 and started() == ["holder"]
    expect not saved().accounts.has("weekly") and names_in("f/waiting") == []
    expect run_command("run f gardens export") == CommandResult {}
  })
}
