// Giving a former name's history to a title.
import tasks
import server/scenarios { CommandResult, read_file, run_command, wait, write_file }
import ../export { Caller }
import ../main {
  NoDescriptors, agree_on, agree_on_text, charged_seconds, end, expect_refusal, saved, started,
  submit, until_ended, use_slot, with_old_history, with_shares,
}
import ./samples { Shares, equal_magazines, magazines }

with scenarios
with Caller = NoDescriptors {}

fn relaunch() -> Shares {
  magazines(2).titles(["kitchens"]).renamed("weekly", "weekend").under("weekend", "keep 1")
}

// Returns the TOTAL, RECENT and SCORE that `status` gives a division or a title, to the second.
fn use_of(name: Str) -> (Int, Int, Int) {
  status = run_command("status f").stdout
  row = status.lines().first_where(line => line.trim().starts_with("{name} "))
    else panic("it's agreed")
  seconds = row.words().list()[4..7].map(cell => {
    cell.trim_suffix("s").to_float()?.round().to_int() else panic("it's a time")
  })

  (seconds[0], seconds[1], seconds[2])
}

test "a renamed title keeps its history, however often that's agreed, but not its old name" {
  with_old_history(() => {
    for _ in 0..2 {
      expect agree_on(relaunch()) == CommandResult {}
      expect run_command("status f").stdout == """
        slots: 0 of 2 held
        half-life: 1h0m0s
        title weekend: keep 1

        NAME        SHARE  RUNNING  WAITING   TOTAL  RECENT   SCORE  TURN
        news            3        0        0  400.0s    0.0s  0.000s
          daily         2        0        0  100.0s    0.0s  0.000s
          weekend       1        0        0  300.0s    0.0s  0.000s
        home            1        0        0   47.0s    0.0s  0.000s
          gardens       1        0        0   40.0s    0.0s  0.000s
          kitchens      1        0        0    7.0s    0.0s  0.000s

        """
    }

    expect run_command("run f weekly -- export")
      == CommandResult { exit_code: 125, stderr: "turns: \"weekly\" has no agreed share\n" }
    expect run_command("agree new shares") == CommandResult {}
  })
}

test "a title takes over several others, from any division or dropped long ago" {
  with_old_history(() => {
    expect agree_on_text("""
      slots 2
      half-life 1h
      division news 3
        title daily 2
          at-most 1
          formerly gardens
          formerly Top 10
          formerly never heard of
        title weekly 1
      division home 1
        title kitchens 1
      """)
      == CommandResult {}

    expect run_command("status f").stdout == """
      slots: 0 of 2 held
      half-life: 1h0m0s
      title daily: at-most 1

      NAME        SHARE  RUNNING  WAITING   TOTAL  RECENT   SCORE  TURN
      news            3        0        0  465.0s    0.0s  0.000s
        daily         2        0        0  165.0s    0.0s  0.000s
        weekly        1        0        0  300.0s    0.0s  0.000s
      home            1        0        0    7.0s    0.0s  0.000s
        kitchens      1        0        0    7.0s    0.0s  0.000s

      """
  })
}

test "a bad formerly line is refused, and the good ones before it move nothing" {
  with_old_history(() => {
    above = "slots 2\nhalf-life 1h\ndivision news 3\n"
    expect_refusal(
      above + "title daily 2\nformerly weekly\ndivision home 1\nformerly gardens\ntitle kitchens 1",
      "line 7: a former name has to come after its title",
    )
    expect_refusal(
      above + "title weekend 1\nformerly",
      "line 5: expected the name that the title had",
    )
  })
}

test "a history that two titles would both have is refused, and nothing moves" {
  with_old_history(() => {
    (line, reason) = each(
      ("formerly daily", "this name's history can't be taken while it's still a title"),
      ("formerly weekly", "this name's history already goes to another title"),
    )

    before = read_file("f/ledger.json")
    expect agree_on(relaunch().under("kitchens", line))
      == CommandResult { exit_code: 1, stderr: "turns: \"shares\": line 11: {reason}\n" }
    expect read_file("f/ledger.json") == before

    // With no history, there's nothing to count twice.
    for _ in 0..2 { expect run_command("agree new shares") == CommandResult {} }
  })
}

test "a renamed title still waits for a sister that has used less" {
  with_shares(equal_magazines(1), until_ended, () => {
    use_slot("weekly", 3s)
    use_slot("daily", 1s)

    // The second name would win a tie.
    name = each("weekend", "best")
    expect agree_on(equal_magazines(1).renamed("weekly", name)) == CommandResult {}
    expect use_of(name) == (3, 3, 3) and use_of("news") == (4, 4, 4)

    gardens = submit("gardens", "g")
    _waiting = [submit(name, "w"), submit("daily", "d")]
    end(gardens)
    expect started()[2..] == ["g", "d"]
  })
}

test "history that's taken over changes division, is added to and fades" {
  with_shares(equal_magazines(1), until_ended, () => {
    use_slot("gardens", 2s)
    use_slot("daily", 1s)
    folded = equal_magazines(1).under("daily", "formerly gardens").replaced("gardens", "kitchens")
    expect agree_on(folded) == CommandResult {}
    expect use_of("daily") == (3, 3, 3)
      and use_of("news") == (3, 3, 3)
      and use_of("home") == (0, 0, 0)

    use_slot("daily", 1s)
    expect use_of("daily") == (4, 4, 4)

    // The history stays where it went, even if the line is removed and the old name comes back.
    wait(1h)
    expect agree_on(equal_magazines(1)) == CommandResult {}
    expect use_of("daily") == (4, 2, 2) and use_of("gardens") == (0, 0, 0)
  })
}

test "a title can't be renamed while it has exports, but can take over another" {
  with_shares(equal_magazines(1), until_ended, () => {
    use_slot("gardens", 2s)
    running = submit("daily")
    waiting = submit("weekly")
    folded = equal_magazines(1).under("daily", "formerly gardens").replaced("gardens", "kitchens")
    title = each("daily", "weekly")
    expect agree_on(folded.renamed(title, "other")) == CommandResult {
      exit_code: 1,
      stderr: "turns: \"{title}\" can't be dropped while it has exports\n",
    }

    expect saved().accounts.keys() == ["gardens", "daily"] and saved().account("daily").total == 0

    // Daily has been charged nothing yet, but it has run.
    expect agree_on(equal_magazines(1).under("weekly", "formerly daily")).stderr
      .contains("still a title")

    expect agree_on(folded) == CommandResult {}
    wait(3s)
    for process in [waiting, running] { end(process) }
    expect charged_seconds("daily") == 5 and charged_seconds("gardens") == 0
  })
}

test "whatever fails, a rename and its history are saved together" {
  with_old_history(() => {
    write_file("shares", relaunch().text())
    scenarios.check_all_or_nothing("agree f shares", reads: ["status f"])
  })
}

test "in any order, two agreements and an export count a history once" {
  with_old_history(() => {
    write_file("shares", relaunch().under("daily", "formerly Top 10").text())
    commands: [Str] = ["agree f shares", "run f daily lone", "agree f shares"]
    results = simulate(only: [], () => tasks.map(commands, command => run_command(command)))
    expect results == List.filled(3, CommandResult {})
    expect saved().account("weekend").total == 300_000_000 and charged_seconds("weekly") == 0
    expect 126 <= charged_seconds("daily") < 150 and charged_seconds("Top 10") == 0
  })
}
