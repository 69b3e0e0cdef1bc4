import json
import ./usage { Instant }

const second = 1_000_000

const agreed = """
  slots 4
  half-life 1h
  division news 3
    title daily 2
    title weekly 1
  division home 1
    title gardens 1
    title kitchens 1
  """

table Magazine | division: Str | division_share: Int | share: Int {
  daily        | "news"        | 3                   | 2
  weekly       | "news"        | 3                   | 1
  gardens      | "home"        | 1                   | 1
  kitchens     | "home"        | 1                   | 1
}

fn at(seconds: Int) -> Instant {
  Instant { boot: "a", uptime: seconds * second, date: Moment.epoch() }
}

fn ticket(title: Str, arrived: Int = 0) -> Ticket { Ticket { arrived, pid: 1, title } }

// Runs these exports one after another.
fn after_running(history: [(Magazine, u8)]) -> Ledger {
  var book = Ledger.new(shares.parse(agreed).agreement, at(0)), now = 0
  for (magazine, seconds) in history {
    book.start(1, ticket(magazine.name))
    now += seconds
    book.record(at(now), [1])
    book.finish(ticket(magazine.name))
  }

  book
}

test "the next turn matches a plain model" (
  history: List<(Magazine, u8)>,
  running: Magazine?,
  queue: List<(Magazine, u8)>,
) {
  var book = after_running(history)
  if running is some(magazine) { book.start(1, ticket(magazine.name)) }

  var loads = Map<Text, Int>()
  for magazine in Magazine.all {
    load = book.account(magazine.name).recent + if running == magazine { 60 * second } else { 0 }
    loads[magazine.name] = load
    loads.get_or_insert(magazine.division, 0) += load
  }

  var last_held = Map<Text, Int>()
  var holders = history.map(past => past.0)
  if running is some(magazine) { holders.push(magazine) }
  for turn, magazine in holders {
    for name in [magazine.name, magazine.division] { last_held[name] = turn }
  }

  var left = copy queue
  left.sort_by(((_, arrived)) => arrived)
  left.sort_by(
    ((one, _)) => (loads[one.name] / one.share, last_held.get(one.name) else -1, one.name)
  )
  left.sort_by(((one, _)) => {
    (loads[one.division] / one.division_share, last_held.get(one.division) else -1, one.division)
  })

  waiting = queue.map(((magazine, arrived)) => ticket(magazine.name, arrived))
  expect next_turn(book, book.runs.size, waiting)
    == left.first().map(((magazine, arrived)) => ticket(magazine.name, arrived))
}

// A number picks one of the running exports, counting round. A restart may set the date back.
type Event = start(Magazine) | finish(u8) | kill(u8) | pass(is_long: Bool) | restart(days: i8)

// The diary has the last event at which each title or division was seen to hold a slot.
test "whatever has happened, a tie goes to the longest without a slot" (events: List<Event>) {
  var now = at(0), diary = Map<Text, Int>()
  var book = Ledger.new(shares.parse(agreed.replace("1h", "1s")).agreement, now)
  var running = List<(shares.Slot, Magazine)>()
  for number, event in events {
    match event {
      :pass(is_long) => now.uptime += if is_long { 3600 * second } else { 1 }
      :kill(pick) => if not running.is_empty() { _ = running.remove(Int(pick) % running.size) }
      :restart(days) => {
        now = Instant { boot: "boot {number}", uptime: 0, date: now.date + 24h * Int(days) }
        running.clear()
        book = json.decode_saved<Ledger>(json.encode(book))
      }
      :start(_) | :finish(_) => {}
    }

    held = running.map(run => run.0)
    book.record(now, held)
    if event is :start(magazine) and book.free_slot(held) is some(slot) {
      book.start(slot, ticket(magazine.name, slot))
      running.push((slot, magazine))
    }

    for (_, magazine) in running {
      for name in [magazine.name, magazine.division] { diary[name] = number }
    }

    if event is :finish(pick) and not running.is_empty() {
      (slot, magazine) = running.remove(Int(pick) % running.size)
      book.finish(ticket(magazine.name, slot))
    }

    var loads = Map<Text, Int>(), last_held = copy diary
    for magazine in Magazine.all {
      holds = running.count(run => run.1 == magazine)
      for name in [magazine.name, magazine.division] {
        loads.get_or_insert(name, 0) += book.account(magazine.name).recent + holds * (second / 60)
        if holds > 0 { last_held[name] = events.size }
      }
    }

    var left = copy Magazine.all[..]
    left.sort_by(one => (loads[one.name] / one.share, last_held.get(one.name) else -1, one.name))
    left.sort_by(one => {
      (loads[one.division] / one.division_share, last_held.get(one.division) else -1, one.division)
    })

    for place, first in left {
      waiting = left[place..].map(one => ticket(one.name))
      expect next_turn(book, running.size, waiting) == ticket(first.name)
    }
  }
}

// Keeps the slots full for four hours. Each title always has the given number of exports waiting,
// which last the given number of seconds. Returns the percent of the slot time that each got.
fn percents(demand: [(Text, Int, Int)]) -> List<Int> {
  var book = Ledger.new(shares.parse(agreed).agreement, at(0))
  var ends = Map<shares.Slot, (Ticket, Int)>()
  waiting = demand.flat_map(((title, count, _)) => List.filled_by(count, n => ticket(title, n)))
  for now in 0..4 * 3600 by 10 {
    book.record(at(now), ends.keys())
    for _, (done, end) in ends {
      if end <= now { book.finish(done) }
    }

    ends.retain((_, run) => run.1 > now)
    while book.free_slot(ends.keys()) is some(slot) {
      next = next_turn(book, book.runs.size, waiting) else panic("someone is always waiting")
      (_, _, seconds) = demand.first_where(one => one.0 == next.title) else panic("it's in demand")
      ends[slot] = (Ticket { ..next, arrived: now, pid: slot }, now + seconds)
      book.start(slot, ends[slot].0)
    }
  }

  whole = book.accounts.values().sum(account => account.total)
  demand.map(one => (200 * book.account(one.0).total + whole) / (2 * whole))
}

fn is_near(got: [Int], due: [Int]) -> Bool {
  every index in 0..due.size { (got[index] - due[index]).abs() <= 1 }
}

test "slot time follows the shares, however many exports there are and however long" {
  even = percents([("daily", 1, 30), ("weekly", 1, 30), ("gardens", 1, 30), ("kitchens", 1, 30)])
  expect is_near(even, [50, 25, 12, 12])
  expect percents([("daily", 1, 30), ("weekly", 1, 30), ("gardens", 200, 30), ("kitchens", 1, 30)])
    == even

  mixed = percents([("daily", 1, 10), ("weekly", 1, 60), ("gardens", 1, 120), ("kitchens", 1, 10)])
  expect is_near(mixed, [50, 25, 12, 12])
}

test "an idle title's share goes to its sister, and an idle division's to the others" {
  expect is_near(percents([("weekly", 1, 30), ("gardens", 1, 30), ("kitchens", 1, 30)]), [
    75, 12, 12,
  ])
  expect is_near(percents([("gardens", 1, 30), ("kitchens", 1, 30)]), [50, 50])
  expect percents([("gardens", 1, 30)]) == [100]
}

test "slots that are free together are spread among titles" {
  var book = after_running([(:weekly, 5)])
  for slot in 1..=3 {
    next =
      next_turn(book, book.runs.size, [ticket("daily"), ticket("weekly")]) else panic("they wait")
    book.start(slot, next)
  }

  expect book.runs.map(run => run.ticket.title) == ["daily", "weekly", "daily"]
}

test "a heavy morning is forgiven by the next day" {
  var book = after_running([(:gardens, 255), (:kitchens, 1)])
  waiting = [ticket("gardens"), ticket("kitchens")]
  expect next_turn(book, book.runs.size, waiting) == ticket("kitchens")
  book.record(at(30 * 3600), [])
  expect next_turn(book, book.runs.size, waiting) == ticket("gardens")
}

test "a title that isn't in the agreement gets no turn, and holds nobody up" {
  book = after_running([])
  expect next_turn(book, book.runs.size, [ticket("annual")]) is none
  expect next_turn(book, book.runs.size, [ticket("annual"), ticket("daily", 9)])
    == ticket("daily", 9)
}
