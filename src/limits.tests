// The arguments are the lines under news, daily, weekly, home and gardens.
fn limited(
  slots: Int,
  news: Str = "",
  daily: Str = "",
  weekly: Str = "",
  home: Str = "",
  gardens: Str = "",
) -> Agreement {
  shares.parse("""
    slots {slots}
    half-life 1h
    division news 1\n{news}
    title daily 1\n{daily}
    title weekly 1\n{weekly}
    division home 1\n{home}
    title gardens 1\n{gardens}
    """)
}

test "a keep can't be above a cap" {
  expect fault(limited(9, weekly: "keep 3\nat-most 2")) == :above_cap("weekly", 3, 2)
  expect fault(limited(9, home: "keep 3\nat-most 2")) == :above_cap("home", 3, 2)
  expect fault(limited(9, news: "at-most 2", daily: "keep 2", weekly: "keep 1"))
    == :titles_above_cap("news", 3, 2)
  expect fault(limited(9, home: "keep 2\nat-most 2", gardens: "keep 2\nat-most 2")) is none
}

test "a title's kept slots are among its division's" {
  expect fault(limited(3, news: "keep 2", weekly: "keep 1", home: "keep 1")) is none
  expect fault(limited(3, news: "keep 1", daily: "keep 2", weekly: "keep 1", home: "keep 1"))
    == :too_many_kept(4, 3)
}

test "the first title that could never start is named" {
  expect fault(limited(2, gardens: "keep 2")) == :never_starts("daily")
  expect fault(limited(2, news: "keep 2")) == :never_starts("gardens")
  expect fault(limited(2, news: "keep 1", daily: "keep 1", home: "keep 1"))
    == :never_starts("weekly")
  expect fault(limited(1, news: "at-most 1000", daily: "at-most 1")) is none
}

// Returns the access of daily, weekly and gardens, while exports of these titles run.
fn accesses(agreement: Agreement, running: [Str]) -> List<Access> {
  runs = List.filled_by(running.size, at => Run {
    slot: at + 1,
    ticket: ledger.Ticket { arrived: 0, pid: at, title: running[at] },
    started: 0,
  })

  agreement.divisions.flat_map(division => {
    division.titles.map(title => access(runs, agreement, runs.size, division, title))
  })
}

test "a cap holds back its own titles, even one that has a slot kept" {
  agreed = limited(5, news: "at-most 3", daily: "at-most 2", weekly: "keep 1")
  expect accesses(agreed, ["daily"]) == [:spare, :title_kept, :spare]
  expect accesses(agreed, ["daily", "daily"]) == [:title_cap, :title_kept, :spare]
  expect accesses(agreed, ["daily", "weekly", "weekly"]) == [:division_cap, :division_cap, :spare]

  // These began before the limits did.
  expect accesses(agreed, ["daily", "daily", "daily"]) == [:title_cap, :division_cap, :spare]
}

test "room under a division's cap is kept for a sister" {
  agreed = limited(4, news: "at-most 2", weekly: "keep 1")
  expect accesses(agreed, ["daily"]) == [:sisters_kept, :title_kept, :spare]
  expect accesses(agreed, ["weekly"]) == [:spare, :spare, :spare]
}

test "any of a division's titles may use what it keeps beyond their own" {
  agreed = limited(3, news: "keep 2", weekly: "keep 1")
  expect accesses(agreed, ["gardens"]) == [:division_kept, :title_kept, :others_kept]
  expect accesses(agreed, ["gardens", "weekly"]) == [:division_kept, :division_kept, :others_kept]
  expect accesses(agreed, ["gardens", "daily"]) == [:others_kept, :title_kept, :others_kept]
}

test "with no slot free, titles are judged as if one were" {
  agreed = limited(2, weekly: "keep 1")
  expect accesses(agreed, ["daily", "weekly"]) == [:spare, :spare, :spare]
  expect accesses(agreed, ["daily", "daily", "daily"]) == [:others_kept, :title_kept, :others_kept]
}
