const second = 1_000_000

fn at(seconds: Int, boot: Str = "a") -> Instant {
  Instant { boot, uptime: seconds * second, date: Moment.epoch() + Duration.from_seconds(seconds) }
}

fn ticket(title: Str, pid: Int = 1) -> Ticket { Ticket { arrived: 0, pid, title } }

fn agreed(slots: Int) -> Agreement {
  shares.parse("slots {slots}\nhalf-life 100s\ndivision d 1\ntitle a 1\ntitle b 1").agreement
}

fn both_running() -> Ledger {
  var book = Ledger.new(agreed(2), at(0))
  book.start(1, ticket("a"))
  book.start(2, ticket("b"))
  book
}

test "a killed export is charged through its last recorded moment" {
  var book = both_running()
  book.record(at(3), [1, 2])
  book.record(at(50), [2])
  expect book.account("a").total == 3 * second and book.account("b").total == 50 * second
  expect book.runs.map(run => run.slot) == [2]
}

test "a moment that's recorded again, or late, charges nothing" {
  var book = both_running()
  for seconds in [5, 5, 2, 5, 6] { book.record(at(seconds), [1, 2]) }
  expect book.account("a").total == 6 * second
}

test "a restart ends every run, and use fades while the machine is off" {
  var book = both_running()
  book.record(at(10), [1, 2])
  before = book.account("a").recent
  book.record(Instant { ..at(20, "b"), date: at(110).date }, [1, 2])
  expect book.runs.is_empty() and book.account("a").total == 10 * second
  expect (book.account("a").recent - before / 2).abs() <= 1
}

test "fewer slots take effect as exports finish" {
  var book = both_running()
  book.agree(agreed(1))
  expect book.free_slot([2]) is none
  expect book.free_slot([]) == 1
}

test "a saved ledger with two exports in a slot is refused" {
  saved = json.encode(both_running())
  expect json.decode_saved<Ledger>(saved).runs.size == 2
  expect json.try_decode<Ledger>(saved.replace(`"slot":2`, `"slot":1`)) is none
}

type Event = start(is_a: Bool) | finish(Bool) | kill(Bool) | record | pass(u8)

// The model notes who holds each slot in each second, and which of those seconds a record saw.
test "the charges match a diary of every second" (events: List<Event>) {
  var book = Ledger.new(agreed(2), at(0)), now = 0
  var holders = Map<Slot, Ticket>(), unrecorded = List<(Slot, Text, Int)>()
  var diary = List<(Slot, Text, Int)>()
  for pid, event in events + [:record] {
    if event is :pass(seconds) {
      for _ in 0..seconds {
        for slot, holder in holders { unrecorded.push((slot, holder.title, now)) }
        now += 1
      }

      continue
    }

    if event is :kill(is_first) {
      slot: Slot = if is_first { 1 } else { 2 }
      _ = holders.swap_remove(slot)
      unrecorded.retain(entry => entry.0 != slot)
      continue
    }

    book.record(at(now), holders.keys())
    diary.append(replace(edit unrecorded, []))
    if event is :start(is_a) and book.free_slot(holders.keys()) is some(slot) {
      holders[slot] = ticket(if is_a { "a" } else { "b" }, pid)
      book.start(slot, holders[slot])
    }

    if event is :finish(is_first)
        and holders.swap_remove(if is_first { 1 } else { 2 }) is some(done) {
      book.finish(done)
    }
  }

  for title in ["a", "b"] {
    seconds = diary.filter(entry => entry.1 == title).map(entry => entry.2)
    expect book.account(title).total == seconds.size * second

    var recent = 0.0
    for began in seconds { recent += F64(0.5).pow((F64(now - began) - 0.5) / 100.0) }
    expect (F64(book.account(title).recent) / 1e6 - recent).abs() < 0.001
  }
}

test "shares with no limits are read and saved as they were before there were limits" {
  earlier = `{"slots":1,"half_life":100,"divisions":[{"name":"d","share":1,"titles":[`
    + `{"name":"a","share":1},{"name":"b","share":1}]}]}`
  expect json.decode<Agreement>(earlier) == agreed(1) and json.encode(agreed(1)) == earlier
}

type Name = a | b | c | d | e

// The titles of new shares, and its `formerly` lines, each as a title and a name.
data Relaunch { first: Name, others: List<Name>, lines: Lines }
type Lines = List<(Name, Name)> where it.size <= 5

// The model is a diary with an owner for each second, so it can't count one twice.
test "former names move each second to one title" (rounds: List<(Relaunch, u8)>) {
  var book = Ledger.new(agreed(1), at(0)), owners = List<Name>()

  // These have an owner for each turn, since a turn that takes no time is history too.
  var turns = List<Name>()
  for (relaunch, seconds) in rounds {
    titles = Set.of([relaunch.first] + relaunch.others).keys()
    lines = relaunch.lines.filter(line => titles.has(line.0))
    var text = "slots 1\nhalf-life 100s\ndivision d 1"
    for title in titles {
      text.add("\ntitle {title.name} 1")
      for line in lines.filter(line => line.0 == title) { text.add("\nformerly {line.1.name}") }
    }

    // A second may go to its owner, if that's still a title, and to any title that names its owner.
    var moved = Map<Name, Name>(), is_contested = false
    for owner in turns {
      claimants = titles.filter(title => title == owner or lines.has((title, owner)))
      if claimants.size > 1 { is_contested = true }
      moved[owner] = claimants.first() else owner
    }

    proposal = shares.parse(text)
    book.agree(proposal.agreement)
    if is_contested {
      expect book.inherit(proposal.former_names) fails ContestedName { .. }
    } else {
      book.inherit(proposal.former_names)
      owners = owners.map(owner => moved[owner])
      turns = turns.map(owner => moved[owner])
    }

    book.start(1, ticket(relaunch.first.name))
    turns.push(relaunch.first)
    owners.grow_by(seconds % 4, relaunch.first)
    book.record(at(owners.size), [1])
    book.finish(ticket(relaunch.first.name))

    for name in Name.all {
      expect book.account(name.name).total == owners.count(owner => owner == name) * second

      last_held = book.account(name.name).last_held()
      expect (last_held == usage.never_held) == not turns.has(name)
      for other in Name.all {
        expect (last_held < book.account(other.name).last_held())
          == ((turns.find_last_where(owner => owner == name) else -1)
            < (turns.find_last_where(owner => owner == other) else -1))
      }

      var recent = 0.0
      for began, owner in owners {
        if owner == name {
          recent += F64(0.5).pow((F64(owners.size - began) - 0.5) / 100.0)
        }
      }

      expect (F64(book.account(name.name).recent) / 1e6 - recent).abs() < 0.001
    }
  }
}

test "a name that's repeated counts once, and a title's own name adds nothing" {
  var book = both_running()
  book.record(at(3), [1, 2])
  book.finish(ticket("b"))
  proposal = shares.parse(
    "slots 1\nhalf-life 1h\ndivision d 1\ntitle a 1\nformerly b\nformerly a\nformerly b"
  )
  book.agree(proposal.agreement)
  book.inherit(proposal.former_names)
  expect book.account("a").total == 6 * second and book.account("b") == Account {}
}
