import ./ranking
import ./usage { Instant }

// The arguments are the lines under news, daily, weekly, home and gardens.
fn limited(
  slots: Int,
  news: Str = "",
  daily: Str = "",
  weekly: Str = "",
  home: Str = "",
  gardens: Str = "",
) -> Agreement {
  shares.parse("""
    slots {slots}
    half-life 1h
    division news 1\n{news}
    title daily 1\n{daily}
    title weekly 1\n{weekly}
    division home 1\n{home}
    title gardens 1\n{gardens}
    """).agreement
}

test "a keep can't be above a cap" {
  expect fault(limited(9, weekly: "keep 3\nat-most 2")) == :above_cap("weekly", 3, 2)
  expect fault(limited(9, home: "keep 3\nat-most 2")) == :above_cap("home", 3, 2)
  expect fault(limited(9, news: "at-most 2", daily: "keep 2", weekly: "keep 1"))
    == :titles_above_cap("news", 3, 2)
  expect fault(limited(9, home: "keep 2\nat-most 2", gardens: "keep 2\nat-most 2")) is none
}

test "a title's kept slots are among its division's" {
  expect fault(limited(3, news: "keep 2", weekly: "keep 1", home: "keep 1")) is none
  expect fault(limited(3, news: "keep 1", daily: "keep 2", weekly: "keep 1", home: "keep 1"))
    == :too_many_kept(4, 3)
}

test "the first title that could never start is named" {
  expect fault(limited(2, gardens: "keep 2")) == :never_starts("daily")
  expect fault(limited(2, news: "keep 2")) == :never_starts("gardens")
  expect fault(limited(2, news: "keep 1", daily: "keep 1", home: "keep 1"))
    == :never_starts("weekly")
  expect fault(limited(1, news: "at-most 1000", daily: "at-most 1")) is none
}

pub fn runs_of(running: [Str]) -> List<Run> {
  List.filled_by(running.size, at => Run {
    slot: at + 1,
    ticket: ledger.Ticket { arrived: 0, pid: at, title: running[at] },
    started: 0,
  })
}

// Returns the access of daily, weekly and gardens, while exports of these titles run.
fn accesses(agreement: Agreement, running: [Str]) -> List<Access> {
  runs = runs_of(running)
  agreement.divisions.flat_map(division => {
    division.titles.map(title => access(runs, agreement, runs.size, division, title))
  })
}

test "a cap holds back its own titles, even one that has a slot kept" {
  agreed = limited(5, news: "at-most 3", daily: "at-most 2", weekly: "keep 1")
  expect accesses(agreed, ["daily"]) == [:spare, :title_kept, :spare]
  expect accesses(agreed, ["daily", "daily"]) == [:title_cap, :title_kept, :spare]
  expect accesses(agreed, ["daily", "weekly", "weekly"]) == [:division_cap, :division_cap, :spare]

  // These began before the limits did.
  expect accesses(agreed, ["daily", "daily", "daily"]) == [:title_cap, :division_cap, :spare]
}

test "room under a division's cap is kept for a sister" {
  agreed = limited(4, news: "at-most 2", weekly: "keep 1")
  expect accesses(agreed, ["daily"]) == [:sisters_kept, :title_kept, :spare]
  expect accesses(agreed, ["weekly"]) == [:spare, :spare, :spare]
}

test "any of a division's titles may use what it keeps beyond their own" {
  agreed = limited(3, news: "keep 2", weekly: "keep 1")
  expect accesses(agreed, ["gardens"]) == [:division_kept, :title_kept, :others_kept]
  expect accesses(agreed, ["gardens", "weekly"]) == [:division_kept, :division_kept, :others_kept]
  expect accesses(agreed, ["gardens", "daily"]) == [:others_kept, :title_kept, :others_kept]
}

test "with no slot free, titles are judged as if one were" {
  agreed = limited(2, weekly: "keep 1")
  expect accesses(agreed, ["daily", "weekly"]) == [:spare, :spare, :spare]
  expect accesses(agreed, ["daily", "daily", "daily"]) == [:others_kept, :title_kept, :others_kept]
}

// Drawn shares. The lines are for news, daily, weekly, home and gardens, and a number above 3
// stands for no limit.
pub type Drawn { slots: u8, keeps: [u8; 5], caps: [u8; 5] }

pub const titles: [Text] = ["daily", "weekly", "gardens"]

pub fn Drawn.agreement(self) -> Agreement {
  lines = List.filled_by(5, at => {
    keep = @keeps[at] % 8 + 1
    cap = @caps[at] % 6 + 1
    "{if keep <= 3 { "keep {keep}" } else { "" }}\n{if cap <= 3 { "at-most {cap}" } else { "" }}"
  })

  limited(@slots % 7 + 1, lines[0], lines[1], lines[2], lines[3], lines[4])
}

// A slow model, which lays the slots out one by one. It lists whom each empty kept slot of this
// division is for, with "" for any of its titles.
fn set_aside(division: Division, running: [Text]) -> List<Text> {
  var empty = List<Text>()
  for title in division.titles {
    for _ in running.count(name => name == title.name)..(title.keep else 0) {
      empty.push(title.name)
    }
  }

  while empty.size + in_division(division, running) < (division.keep else 0) { empty.push("") }
  empty
}

fn in_division(division: Division, running: [Text]) -> Int {
  running.count(name => division.titles.any(title => title.name == name))
}

pub fn model_allows(agreement: Agreement, running: [Text], name: Text) -> Bool {
  (division, title) = agreement.find_title(name) else panic("it's agreed")
  free = max(agreement.slots - running.size, 1)
  under_cap = (division.at_most else 99) - in_division(division, running)
  if running.count(one => one == name) >= (title.at_most else 99) or under_cap < 1 { return false }

  empty = set_aside(division, running)
  if empty.has(name) or empty.has("") { return true }
  free - 1 >= agreement.divisions.sum(one => set_aside(one, running).size)
    and under_cap - 1 >= empty.size
}

test "the limits that are refused match a plain model" (drawn: Drawn) {
  agreed = drawn.agreement()
  is_sound = agreed.divisions.all(division => {
    division.titles.all(title => (title.keep else 0) <= (title.at_most else 99))
      and set_aside(division, []).size <= (division.at_most else 99)
  })
    and agreed.divisions.sum(division => set_aside(division, []).size) <= agreed.slots
    and titles.all(title => model_allows(agreed, [], title))
  expect (fault(agreed) is none) == is_sound
}

type Event = submit(u8) | end(u8) | agree(Drawn)

test "through any starts, ends and new limits, caps hold and kept slots are there" (
  events: List<Event>,
) {
  now = Instant { boot: "a", uptime: 0, date: Moment.epoch() }
  var book = ledger.Ledger.new(limited(4), now), agreed_at = 0
  for pid, event in events {
    match event {
      :agree(drawn) => if fault(drawn.agreement()) is none {
        book.agree(drawn.agreement())
        agreed_at = pid
      }
      :end(number) => if not book.runs.is_empty() {
        book.finish(copy book.runs[Int(number) % book.runs.size].ticket)
      }
      :submit(number) => {
        ticket = ledger.Ticket { arrived: 0, pid, title: titles[number % 3] }
        running = book.runs.map(run => run.ticket.title)
        is_next = ranking.next_turn(book, running.size, [ticket]) == ticket
        expect is_next == model_allows(book.agreement, running, ticket.title)
        if is_next and book.free_slot(book.runs.map(run => run.slot)) is some(slot) {
          book.start(slot, ticket)
        }
      }
    }

    if book.runs.any(run => run.ticket.pid < agreed_at) { continue }
    running = book.runs.map(run => run.ticket.title)
    for division in book.agreement.divisions {
      expect in_division(division, running) <= (division.at_most else 99)
      for title in division.titles {
        expect slots_held_by(book.runs, title.name) <= (title.at_most else 99)
        if slots_held_by(book.runs, title.name) < (title.keep else 0) {
          ticket = ledger.Ticket { arrived: 0, pid, title: title.name }
          expect running.size < book.agreement.slots
            and ranking.next_turn(book, running.size, [ticket]) == ticket
        }
      }
    }
  }
}
