// Caps and kept slots.
import server/scenarios { CommandResult, HostProcess, run_command, start_command, wait }
import ../export { Caller }
import ../ledger { slots_held_by }
import ../main {
  NoDescriptors, agree_on, ask_why, end, expect_refusal, expect_success, run_together, saved,
  set_length, started, submit, until_ended, with_shares, with_slots,
}
import ./samples { equal_magazines }

with scenarios
with Caller = NoDescriptors {}

// Submits five exports, which are labeled d1 to d5 for daily.
fn submit_five(title: Str) -> List<HostProcess> {
  List.filled_by(5, at => submit(title, "{title[..1]}{at + 1}"))
}

// Returns the last cell of a title's row in `status`.
fn turn_of(title: Str) -> Text {
  rows = run_command("status f").stdout
  row = rows.lines().first_where(line => line.starts_with("  {title} ")) else panic("it's agreed")
  row.words().last() else panic("it has a name")
}

fn own_reason(process: HostProcess) -> Text {
  process.signal(:usr1)
  wait(100ms)
  process.stderr().lines()[0].cut(',').1 else panic("it says how long it has waited")
}

test "limits that make no sense are refused, and change nothing" {
  with_slots(1, () => {
    expect_refusal(
      equal_magazines(3).under("news", "keep 2").under("gardens", "keep 2").text(),
      "4 slots are kept, out of only 3",
    )
    expect_refusal(
      equal_magazines(2).under("daily", "keep 1").under("weekly", "keep 1").text(),
      `"gardens" couldn't start, even with nothing running`,
    )
    expect_refusal(
      equal_magazines(5)
        .under("news", "at-most 2")
        .under("daily", "keep 2")
        .under("weekly", "keep 1")
        .text(),
      "the titles of news keep 3 slots, but it has a cap of 2",
    )
    expect_refusal(
      equal_magazines(5).under("news", "at-most 2").under("daily", "keep 2").text(),
      `"weekly" couldn't start, even with nothing running`,
    )
    expect_refusal(
      equal_magazines(5).under("daily", "keep 3").under("daily", "at-most 2").text(),
      `"daily" keeps 3 slots, but has a cap of 2`,
    )
    expect_refusal(
      equal_magazines(4)
        .under("news", "at-most 3")
        .under("daily", "at-most 2")
        .under("daily", "keep 1")
        .under("daily", "at-most 2")
        .text(),
      "line 8: this is set twice",
    )
  })
}

test "a title at its cap is held back, and keeps its place" {
  with_shares(equal_magazines(3).under("daily", "at-most 2"), until_ended, () => {
    earlier = submit("weekly", "earlier")
    wait(10m)
    end(earlier)

    daily = submit_five("daily")
    expect started() == ["earlier", "d1", "d2"]
    expect turn_of("daily") == "held" and not run_command("status f").stdout.contains("next:")
    expect ask_why(7) == """
      pid 4000007 (daily) has waited 0.3s, and is held back by the cap on title daily.
      slots: 2 of 3 held
      line: 0 earlier exports of daily waiting

      """

    // Weekly has the higher score.
    _weekly = [submit("weekly", "w1"), submit("weekly", "w2")]
    expect started() == ["earlier", "d1", "d2", "w1"]
    expect turn_of("daily") == "held" and turn_of("weekly") == "1"
    expect run_command("status f").stdout.ends_with(" (weekly)\n")

    end(daily[1])
    expect started() == ["earlier", "d1", "d2", "w1", "d3"]
  })
}

test "a title that keeps a slot never waits for another's export" {
  with_shares(equal_magazines(2).under("weekly", "keep 1"), until_ended, () => {
    set_length("page", 2s)
    set_length("short", 200ms)
    daily = List.filled_by(10, _ => start_command("run f daily page"))
    while daily.any(process => process.exit_code() is none) {
      expect start_command("run f weekly short").wait_for_exit(400ms) == 0
      expect slots_held_by(saved().runs, "daily") <= 1
    }

    expect_success(daily)
  })
}

test "room is left for a sister under a division's cap" {
  with_shares(
    equal_magazines(4).under("news", "at-most 2").under("weekly", "keep 1"),
    until_ended,
    () => {
      daily = submit_five("daily")
      gardens = submit_five("gardens")
      expect started() == ["d1", "g1", "g2"]
      expect own_reason(daily[1])
        == " and is held back by what's kept for weekly under the cap on division news."
      expect own_reason(gardens[2]) == " and is held back by what's kept for weekly."

      _weekly = submit("weekly", "w1")
      expect started() == ["d1", "g1", "g2", "w1"]
      expect own_reason(daily[2]) == " and is held back by the cap on division news."

      // No slot is free, but gardens could have one.
      expect turn_of("daily") == "held" and turn_of("gardens") == "1"
      expect own_reason(gardens[3]).ends_with(" (gardens) is next.")
    },
  )
}

test "a title's kept slot is among its division's, and isn't charged while it's empty" {
  with_shares(
    equal_magazines(3).under("news", "keep 2").under("weekly", "keep 1"),
    until_ended,
    () => {
      gardens = submit_five("gardens")
      expect own_reason(gardens[1]) == " and is held back by what's kept for news, weekly."
      _daily = submit_five("daily")
      wait(10s)
      expect started() == ["g1", "d1"]

      status = run_command("status f").stdout
      expect status.starts_with("slots: 2 of 3 held\n")
      expect status.lines()
        .map(line => line.words().list().join(" "))
        .has("weekly 1 0 0 0.0s 0.0s 0.000s")
    },
  )
}

test "new limits interrupt nothing, and apply from the next start" {
  with_shares(equal_magazines(3), until_ended, () => {
    running = List.filled_by(3, _ => submit("daily", "old"))
    _waiting = [submit("daily", "d"), submit("weekly", "w"), submit("gardens", "g")]
    expect agree_on(equal_magazines(3).under("weekly", "keep 1").under("gardens", "keep 1"))
      == CommandResult {}
    wait(2s)
    expect slots_held_by(saved().runs, "daily") == 3 and turn_of("daily") == "held"

    order: [Text] = ["g", "w", "d"]
    for at, process in running {
      end(process)
      expect started()[3..] == order[..=at]
    }
  })
}

test "in any order, exports that arrive together stay under a cap" {
  with_shares(equal_magazines(3).under("news", "at-most 1"), until_ended, () => {
    titles: [Str] = ["daily", "daily", "weekly"]
    expect simulate(only: [], () => run_together(titles)) == List.filled(3, CommandResult {})
  })
}
