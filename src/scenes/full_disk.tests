// Waiting and running through a full disk.
import exec { Exec }
import unix
import server/scenarios { HostProcess, run_command, start_command, wait }
import ../export { Caller }
import ../main {
  NoDescriptors, ask_why, charged_seconds, expect_success, file_operation_rate, make_room, names_in,
  run_together, saved, started, submit, with_shares, with_slots,
}
import ./samples { magazines, numbered_titles }

with scenarios
with Caller = NoDescriptors {}

const still_waiting = "turns: the disk is full, so the export is still waiting\n"

// On a disk that copies on write, even a stamp fails. On others, only a file that grows does.
fn fill_disk(copies_on_write: Bool) {
  scenarios.main_host().edit_disk(disk => {
    if copies_on_write { disk.fullness = :full } else { disk.free_bytes = 0 }
  })
}

test "a full disk doesn't stop an export, and its time is charged once there's room" {
  with_slots(1, () => {
    process = submit("daily")
    scenarios.set_disk_fault(:full)
    wait(5s)
    scenarios.set_disk_fault(:ok)
    expect process.wait_for_exit(1m) == 0 and charged_seconds("daily") == 10
    expect process.stderr().count("can't be charged for now") == 1
  })
}

test "waiters outlast a full disk, and then each runs once" {
  with_slots(1, () => {
    running = submit("weekly", "w")
    waiters = ["d1", "d2", "d3"].map(label => submit("daily", label))
    fill_disk(copies_on_write: each(false, true))
    expect_success([running])
    wait(10s)
    expect started() == ["w"] and saved().account("daily").total == 0
    for waiter in waiters {
      expect waiter.exit_code() is none and waiter.stderr() == still_waiting
    }

    make_room()
    wait(5s)
    expect started().size == 2
    expect_success(waiters)
    expect started().sorted() == ["d1", "d2", "d3", "w"] and charged_seconds("daily") == 30
    for waiter in waiters { expect waiter.stderr() == still_waiting }
    expect names_in("f") == ["ledger.json", "slots", "waiting"] and names_in("f/waiting") == []
  })
}

test "five seconds after there's room, the order is the usual one" {
  with_slots(1, () => {
    var all: List<HostProcess> = [submit("daily", "d1")]
    for label in ["d2", "d3", "d4"] { all.push(submit("daily", label)) }
    all.push(submit("weekly", "w1"))
    all.push(submit("gardens", "g1"))
    wait(1s)
    fill_disk(copies_on_write: true)
    wait(each(2s, 3s))
    make_room()
    wait(5s)
    status = run_command("status f").stdout
    expect not status.contains("no room") and not status.contains("suspended")
    expect_success(all)
    expect started() == ["d1", "g1", "w1", "d2", "d3", "d4"]
  })
}

test "a long line finds out all together that it has no room" {
  set_time_limit(120s)
  titles = numbered_titles(20)
  with_shares(magazines(1).titles(titles), 10s, () => {
    running = start_command("run f daily long")
    wait(1s)
    is_one_title = each(true, false)
    waiters = List.filled_by(60, number => {
      start_command("run f {titles[if is_one_title { 0 } else { number % 20 }]} export")
    })

    wait(3s)
    fill_disk(copies_on_write: false)
    running.signal(:kill)
    wait(2s)
    for waiter in waiters { expect waiter.stderr() == still_waiting }

    // Nor does each of them then keep looking at all the others.
    expect file_operation_rate(waiters.size, seconds: 4) <= 25
  })
}

test "a waiter that has no room is reported, and answers signals" {
  with_slots(1, () => {
    running = submit("weekly", "running")
    waiter = submit("daily")
    fill_disk(copies_on_write: false)
    expect_success([running])
    wait(1m)
    expect run_command("status f").stdout.ends_with("\n\nno room: pid 4000003 (daily)\n")
    why = ask_why(3)
    expect why.starts_with("pid 4000003 (daily) is waiting for room on the disk.")

    waiter.signal(:usr1)
    wait(100ms)
    signal = each(unix.SignalKind.term, :int, :hup)
    waiter.signal(signal)
    expect waiter.wait_for_exit(100ms) == signal.exit_code()
    expect waiter.stderr() == still_waiting + why and started() == ["running"]
  })
}

test "an export that has no room to join fails at once, and leaves nothing" {
  with_slots(1, () => {
    fill_disk(copies_on_write: false)
    refused = run_command("run f daily export")
    expect refused.exit_code == 125 and refused.stderr.ends_with("the disk is full\n")
    expect Exec.calls.is_empty() and names_in("f/waiting") == []
  })
}

test "a waiter still fails on a failing disk, even after a full one" {
  with_slots(1, () => {
    running = submit("weekly", "running")
    waiter = submit("daily")
    if each(false, true) {
      fill_disk(copies_on_write: false)
      wait(15s)
      make_room()
    }

    scenarios.set_disk_fault(:error)
    expect_success([running])
    expect waiter.wait_for_exit(5s) == 125 and started() == ["running"]
  })
}

test "wherever the disk fills, every export that has joined runs just once" {
  with_slots(1, () => {
    results = simulate(only: [:disk_full], () => run_together(["daily", "daily", "gardens"]))
    joined = results.filter(one => not one.stderr.starts_with(`turns: "f/waiting/`))
    for one in joined {
      expect one.exit_code == 0 and one.stderr.count(still_waiting) <= 1
    }

    expect Exec.calls.size == joined.size and names_in("f/waiting") == []
  })
}
