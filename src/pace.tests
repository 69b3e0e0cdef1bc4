import tasks
import server/scenarios
import ./folder { Place, Turn, arrive, carry_on, pick, take_slot, try_to_start, with_folder }
import ./limits { Drawn, model_allows, runs_of, titles }

// Each is a title, and the seconds from its start until some export ends.
type Crowd = List<(u8, u8)> where it.size <= 9

// A waiter sleeps through the turns that it expects, so one too many leaves a slot empty.
test "no waiter expects more turns before its own than there are" (
  crowd: Crowd,
  suspended: Crowd,
  slots: u8,
) with scenarios {
  var text = "slots {slots % 3 + 1}\nhalf-life {each("1m", "1h")}"
  for number in 0..9 {
    if number % 3 == 0 { text.add("\ndivision d{number} {number + 1}") }
    text.add("\ntitle t{number} {number % 2 + 1}")
  }

  with_folder(shared => {
    shared.agree(shares.parse(text).agreement, [])
    var silent = suspended.map(((number, _)) => arrive(shared, "t{number % 9}"))
    for edit place in silent { place.fall_silent() }
    var waiting = crowd.map(((number, _)) => arrive(shared, "t{number % 9}"))

    // For each waiter, the most that any of its looks has told it to sit out. The first turn after
    // a Ctrl-Z may be late.
    var not_before = Map<Ticket, Int>(), running = List<Turn>()
    if silent.is_empty() { look_ahead(shared, edit waiting, 0, edit not_before) }
    for turn_number, (_, seconds) in crowd {
      next = ranking.next_turn(shared.look().book, running.size, shared.line().fronts)
        else panic("some wait")
      expect (not_before.get(next) else 0) <= turn_number
      place = waiting.remove(waiting.find_where(one => one.ticket == next) else panic("it waits"))
      running.push(try_to_start(shared, place) else panic("it's next"))
      look_ahead(shared, edit waiting, turn_number + 1, edit not_before)
      if running.size <= slots % 3 { continue }

      _ = tasks.sleep(1s * Int(seconds % 10))
      shared.end_turn(pick(edit running, seconds / 10) else panic("the slots are full"))
      look_ahead(shared, edit waiting, turn_number + 1, edit not_before)
    }

    expect shared.survey().silent == silent.map(place => place.ticket)
  })
}

fn look_ahead(
  shared: SharedFolder,
  edit waiting: List<Place>,
  turns_taken: Int,
  edit not_before: Map<Ticket, Int>,
) {
  for edit place in waiting {
    carry_on(shared, edit place, has_room: true)
    edit expected = not_before.get_or_insert(place.ticket, 0)
    expected = max(
      expected,
      turns_taken + prospect(shared, place.ticket.title, none).if_exports_end.turns_first,
    )
  }
}

test "a waiter ranks again after a record, or as soon as a slot is free" with scenarios {
  with_folder(shared => {
    turn = take_slot(shared, "a")
    rival = arrive(shared, "f")
    _own = arrive(shared, "a")
    known = prospect(shared, "a", none)
    shared.clear_away(rival.ticket)
    expect known.if_exports_end.turns_first == 1 and prospect(shared, "a", known) == known

    if each(true, false) {
      _ = tasks.sleep(1s)
      shared.record_progress()
      expect prospect(shared, "a", known).if_exports_end.turns_first == 0
    } else {
      _ = take turn  // A kill frees the slot, and records nothing.
      expect prospect(shared, "a", known).may_be_next
    }
  })
}

// Each is the title of a running export, and whether it's about to end.
type Running = List<(u8, Bool)> where it.size <= 7

test "an unhindered title may start whenever the waiter's may, whichever exports end" (
  drawn: Drawn,
  running: Running,
) {
  agreed = drawn.agreement()
  runs = runs_of(running.map(((number, _)) => titles[number % 3][..]))
  left = running.filter(((_, ends)) => not ends).map(((number, _)) => titles[number % 3])
  for name in titles {
    (division, title) = agreed.find_title(name) else panic("it's agreed")
    if left.size >= agreed.slots or not model_allows(agreed, left, name) { continue }
    for other in unhindered_titles(runs, agreed, runs.size, division, title) {
      expect model_allows(agreed, left, other)
    }
  }
}
