// Who goes next, and how ties are settled.
import server/scenarios { CommandResult, HostProcess, start_command, wait, write_file }
import ../export { Caller }
import ../main {
  NoDescriptors, agree_on, boot_file, expect_success, set_length, started, submit, until_ended,
  use_slot, with_old_history, with_shares, with_slots,
}
import ./samples { Shares }

with scenarios
with Caller = NoDescriptors {}

// With this half-life, scores soon fade to 0, and so tie.
const fading = Shares { half_life: 1s }

// Submits an export for each title while daily holds the slot, and returns the last one's reasons.
fn reasons_behind(titles: [Str]) -> Text {
  _holder = submit("daily")
  for title in titles[..titles.size - 1] { _ = submit(title) }
  last = start_command("run --why f {titles[titles.size - 1]} export")
  wait(1s)
  last.stderr()
}

test "a late sister doesn't wait behind a title's whole line" {
  with_slots(1, () => {
    var all = List<HostProcess>()
    for page in 1..=4 { all.push(submit("daily", "d{page}")) }
    all.push(submit("weekly", "w1"))
    all.push(submit("gardens", "g1"))
    expect_success(all)
    expect started() == ["d1", "g1", "w1", "d2", "d3", "d4"]
  })
}

test "twelve equal titles all have a turn before any has a second" {
  titles: List<Text> = ["a", "b", "c", "d", "e", "f", "g", "h", "i", "j", "k", "l"]
  with_shares(fading.peers(titles, are_sisters: true), 3s, () => {
    expect_success(titles.flat_map(title => [submit(title, title), submit(title, title)]))
    expect started().join("") == "abcdefghijkl".repeat(2)
  })
}

test "a tie goes to one that has never had a slot, and then to the longest without one" {
  titles: List<Text> = ["daily", "gardens", "weekly", "zoo"]
  agreed = fading.peers(titles + ["fifth"], are_sisters: each(true, false), share: 10_000)
  with_shares(agreed, 10s, () => {
    for title in ["weekly", "gardens", "daily"] { use_slot(title, 200ms) }
    holder = submit("fifth")
    expect_success(titles.map(title => submit(title, title)) + [holder])
    expect started()[4..] == ["zoo", "weekly", "gardens", "daily"]
  })
}

test "why says what settled a tie, and that outlasts a restart and a rename" {
  agreed = fading.peers(["daily", "gardens", "weekly", "zoo"], are_sisters: each(true, false))
  with_shares(agreed, until_ended, () => {
    for title in ["weekly", "gardens"] { use_slot(title, 200ms) }
    wait(1m)
    write_file(boot_file, "second")
    scenarios.move_clock(-24h)
    expect agree_on(agreed.renamed("gardens", "annual")) == CommandResult {}
    expect reasons_behind(["weekly", "zoo", "annual"]).contains(
      "behind zoo (a tie, settled by its never having had a slot), "
        + "weekly (a tie, settled by its having gone longer without a slot)\n"
    )
  })
}

test "in an earlier version's folder, the titles that were charged last held a slot together" {
  with_old_history(() => {
    set_length("export", until_ended)
    agreed = fading.peers(["daily", "gardens", "kitchens", "weekly", "zoo"], are_sisters: true)
    expect agree_on(agreed) == CommandResult {}
    use_slot("gardens", 200ms)
    wait(1m)
    expect reasons_behind(["gardens", "kitchens", "zoo", "weekly"]).contains(
      "behind zoo (a tie, settled by its never having had a slot), kitchens (a tie, settled by name)\n"
    )
  })
}
