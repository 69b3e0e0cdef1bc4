// That waiters look often enough to keep the slots busy, and no more often than that.
import exec { Exec }
import tasks
import server/scenarios { CommandResult, HostProcess, start_command, wait }
import ../export { Caller }
import ../folder { SharedFolder }
import ../main {
  NoDescriptors, agree_on, ask_why, end, expect_success, file_operation_rate, saved, started,
  submit, submit_together, until_ended, with_shares, with_slots, write_ledger,
}
import ./samples { Shares, equal_magazines, magazines, numbered_titles }

with scenarios
with Caller = NoDescriptors {}

const rivals: List<Text> = numbered_titles(40)

// The rivals are in a division with a very large share, so they rank ahead of the magazines.
fn magazines_and_annuals() -> Shares {
  equal_magazines(2).division("annuals", 10_000).titles(rivals)
}

// Plays a scene with pages and its rivals, in which the `heavy` titles have just used 30 seconds.
fn with_rivals(slots: Int, are_sisters: Bool, heavy: [Text], scene: fn()) {
  agreed = Shares { slots }.peers(rivals + ["pages"], are_sisters)
  with_shares(agreed, until_ended, () => {
    write_ledger(agreed, heavy.map(title => (title, 30s, 30s)), saved().recorded)
    scene()
  })
}

fn time_to_finish(processes: [HostProcess]) -> Duration {
  began = Clock.monotonic()
  expect_success(processes)
  Clock.monotonic() - began
}

// Submits exports of 0.1s for a title, and expects them to have all the next turns, and to be done
// within `limit`. If there's a `holder`, they form a line behind it, and are timed from its end.
fn expect_prompt_turns(title: Str, count: Size, limit: Duration, holder: HostProcess? = none) {
  earlier = Exec.calls.size
  exports = List.filled_by(count, _ => start_command("run f {title} short prompt"))
  if holder is some(process) {
    wait(1s)
    end(process)
  }

  expect time_to_finish(exports) < limit
  expect started()[earlier..earlier + count].all(label => label == "prompt")
}

test "a slot isn't left idle for a long line of waiters that are passed over" {
  with_slots(1, () => {
    first = submit("daily")
    scenarios.main_host().run_function(() => {
      shared = SharedFolder.open_to_edit("f")
      var passed_over = List<folder.Place>()
      for _ in 0..50 {
        _ = tasks.sleep(1ms)
        var place = shared.join("daily")
        place.fall_silent()
        passed_over.push(place)
      }

      all = List.filled_by(10, _ => start_command("run f daily quick"))
      expect_success([first])
      expect time_to_finish(all) < 100ms * all.size
    })
  })
}

test "a slot isn't left idle while many divisions take turns" {
  set_time_limit(120s)
  titles = numbered_titles(48)
  var agreed = magazines(1)
  for number in 0..4 {
    agreed = agreed.division("d{number}").titles(titles[12 * number..12 * (number + 1)])
  }

  with_shares(agreed, 10s, () => {
    first = submit("daily")
    all = submit_together(titles, "quick")
    expect_success([first])

    // A turn takes two saves of 16ms, and the next waiter looks within 25ms.
    expect time_to_finish(all) < 57ms * titles.size
  })
}

test "a slot isn't left idle for titles that are ahead but held back" {
  with_shares(equal_magazines(2), until_ended, () => {
    earlier = submit("daily")
    wait(1m)
    end(earlier)

    // Either they're at a cap, or the slot that daily gives back is kept for it.
    (owner, limit) = each(("annuals", "at-most 1"), ("news", "keep 1"), ("daily", "keep 1"))
    expect agree_on(magazines_and_annuals().under(owner, limit)) == CommandResult {}
    _waiting = submit_together(rivals)
    wait(2s)
    expect_prompt_turns("daily", 10, 2s)
    expect saved().runs.size == 1
  })
}

// Alone, the forty exports in these three tests take about 5s.
test "short exports follow each other at once, while forty rivals wait behind them" {
  with_rivals(1, are_sisters: each(true, false), heavy: rivals, () => {
    holder = submit("pages")
    _ = submit_together(rivals)
    expect_prompt_turns("pages", 40, 7500ms, holder)
  })
}

test "short exports follow each other at once, while forty rivals are ahead but suspended" {
  with_rivals(1, are_sisters: each(true, false), heavy: ["pages"], () => {
    holder = submit("pages")
    waiters = submit_together(rivals)
    wait(1s)
    for waiter in waiters { waiter.signal(:stop) }
    wait(5s)
    expect_prompt_turns("pages", 40, 7500ms, holder)
  })
}

test "short exports follow each other at once, while forty rivals hold other slots" {
  set_time_limit(120s)
  with_rivals(41, are_sisters: each(true, false), heavy: rivals, () => {
    holder = submit("pages")
    _ = submit_together(rivals)
    while saved().runs.size < 41 { wait(1s) }
    _ = submit_together(rivals)
    expect_prompt_turns("pages", 40, 7500ms, holder)
  })
}

test "a waiter that's far back in the line isn't taken for a suspended one" {
  with_slots(1, () => {
    for _ in 0..2 { _ = submit("daily") }

    // Nobody looks past the waiter in front, so the rest of the line needn't be alive.
    scenarios.main_host().run_function(() => {
      shared = SharedFolder.open_to_edit("f")
      for _ in 0..400 {
        _ = shared.join("daily")
        _ = tasks.sleep(1ms)
      }
    })

    _ = submit("daily")
    wait(7s)
    expect ask_why(4).contains("line: 1 earlier export of daily waiting")
  })
}

test "each running export costs the same few file operations, however many slots there are" {
  slots = each(1, 4, 16, 48)
  with_slots(slots, () => {
    for _ in 0..slots { _ = start_command("run f daily long") }
    wait(10s)
    expect saved().runs.size == slots
    expect file_operation_rate(slots, seconds: 5) <= 40
  })
}

test "titles that are held back don't all keep looking at the free slot" {
  with_shares(magazines_and_annuals().under("annuals", "at-most 1"), until_ended, () => {
    _waiting = submit_together(rivals)
    wait(3s)
    expect file_operation_rate(rivals.size, seconds: 4) <= 100
  })
}

test "many titles at their caps don't all keep looking at the slots" {
  titles = numbered_titles(24)
  var agreed = equal_magazines(25).titles(titles)
  for title in titles { agreed = agreed.under(title, "at-most 1") }
  with_shares(agreed, until_ended, () => {
    running = submit_together(titles)
    wait(3s)
    _waiting = submit_together(titles)
    wait(1s)

    // At the full rate, each would make about 4000 a second.
    expect file_operation_rate(titles.size, seconds: 2) <= 1600

    end(running[23])
    wait(100ms)
    expect Exec.calls.size == 25
  })
}

test "rivals that were passed over don't all keep looking once they're continued" {
  with_rivals(1, are_sisters: true, heavy: [], () => {
    holder = submit("pages")
    waiters = submit_together(rivals)
    wait(1s)
    for waiter in waiters { waiter.signal(:stop) }
    wait(5s)
    end(holder)
    _next = submit("pages")
    expect saved().passed_over.size == rivals.size

    for waiter in waiters { waiter.signal(:cont) }
    wait(1s)
    expect file_operation_rate(rivals.size, seconds: 4) <= 100
  })
}

test "many titles that hold slots don't all keep looking at them" {
  with_rivals(24, are_sisters: each(true, false), heavy: [], () => {
    for _ in 0..2 {
      _ = submit_together(rivals[..24])
      wait(3s)
    }

    // At the full rate, each would make about 4000 a second.
    expect file_operation_rate(24, seconds: 2) <= 1600 and saved().runs.size == 24
  })
}
