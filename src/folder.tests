import system { Disk }
import tasks
import server/scenarios { main_host, read_file, remove_file, write_file }
import ./pace

fn no_main() -> u8 { 0 }

fn agreed(slots: Int) -> Agreement {
  shares.parse(
    "slots {slots}\nhalf-life 1m\ndivision d 1\ntitle a 1\ntitle b-c 1\ndivision e 1\ntitle f 1"
  ).agreement
}

// Runs `scene` as one process, with a folder that has one slot.
pub fn with_folder(scene: fn(SharedFolder)) {
  files: [(Str, [u8])] = [("/proc/sys/kernel/random/boot_id", "first")]
  scenarios.run(no_main, autostart: false, files: files, () => main_host().run_function(() => {
    shared = SharedFolder.open_or_create("f")
    shared.agree(agreed(1), [])
    scene(shared)
  }))
}

pub fn arrive(shared: SharedFolder, title: Str) -> Place {
  _ = tasks.sleep(1ms)
  shared.join(title)
}

// Asks for a slot as a waiter that gets no signal would.
pub fn try_to_start(shared: SharedFolder, place: Place) -> Turn? {
  shared.accept(try shared.reserve_slot(place))
}

test "a ticket's name reads back" (ticket: Ticket) {
  expect parse_ticket(ticket_file(Ticket { ..ticket, pid: 7 }).trim_prefix("waiting/"))
    == Ticket { ..ticket, pid: 7 }
}

test "the line has each title's oldest living waiter" with scenarios {
  with_folder(shared => {
    dead = copy arrive(shared, "a").ticket
    first = arrive(shared, "a")
    _second = arrive(shared, "a")
    other = arrive(shared, "b-c")
    shared.top.save("waiting/stray", "")
    expect shared.line() == Line { fronts: [first.ticket, other.ticket], gone: [dead] }
  })
}

test "a silent waiter is passed over, and keeps its place" with scenarios {
  with_folder(shared => {
    var first = arrive(shared, "a"), second = arrive(shared, "a")
    _ = tasks.sleep(6s)
    shared.stay_awake(edit second)
    expect shared.line() == Line { fronts: [second.ticket], passed_over: [first.ticket] }
    shared.stay_awake(edit first)
    expect shared.line() == Line { fronts: [first.ticket] }
  })
}

test "a waiter that has no room is passed over, and is listed after suspended ones" with scenarios {
  with_folder(shared => {
    var first = arrive(shared, "a"), suspended = arrive(shared, "f")
    second = arrive(shared, "a")
    first.note_room(false)
    suspended.fall_silent()
    expect shared.line()
      == Line { fronts: [second.ticket], passed_over: [first.ticket, suspended.ticket] }

    pid = first.ticket.pid
    expect shared.survey().status().ends_with("suspended: pid {pid} (f)\nno room: pid {pid} (a)\n")
    expect (shared.survey().explain(pid) else "").contains("(a) is waiting for room on the disk.")

    first.note_room(true)
    expect shared.line() == Line { fronts: [first.ticket], passed_over: [suspended.ticket] }
  })
}

test "a living waiter puts back a ticket that was cleared away" with scenarios {
  with_folder(shared => {
    var place = arrive(shared, "a")
    shared.clear_away(place.ticket)
    _ = tasks.sleep(1s)
    shared.stay_awake(edit place)
    expect shared.presence(place.ticket) is :awake
  })
}

test "a ticket that can't be put back for lack of room is put back later" with scenarios {
  with_folder(shared => {
    var place = arrive(shared, "a")
    shared.clear_away(place.ticket)
    _ = tasks.sleep(1s)
    Disk.write_at.answer_next(:failed(:full))
    if each(false, true) { system.Fs.remove.answer_next(:failed(:full)) }
    expect shared.stay_awake(edit place) fails io.Error { reason: :full, .. }
    shared.stay_awake(edit place)
    expect shared.presence(place.ticket) is :awake
  })
}

test "waiters that have room only try a save while another has just run short" with scenarios {
  with_folder(shared => {
    var short = arrive(shared, "a"), other = arrive(shared, "f")
    _ = tasks.sleep(room_interval)
    shared.run_short(edit short)
    before = Disk.publish.calls.size
    for _ in 0..2 { shared.keep_place(edit other) }
    expect Disk.publish.calls.size == before + 1 and other.has_room

    _ = tasks.sleep(room_interval)
    if each(false, true) {
      short.fall_silent()
    } else {
      Disk.write_at.answer_next(:failed(:full))
      expect shared.keep_place(edit short) fails io.Error { reason: :full, .. }
      shared.run_short(edit short)
    }

    shared.keep_place(edit other)
    expect Disk.publish.calls.size == before + 1
  })
}

test "another user's trial doesn't pass for room" with scenarios {
  with_folder(shared => {
    shared.top.save(trial_file, "", mode: 0o444)
    main_host().edit_disk(disk => disk.free_bytes = 0)
    expect not shared.has_room_to_save()
  })
}

pub fn take_slot(shared: SharedFolder, title: Str) -> Turn {
  try_to_start(shared, arrive(shared, title)) else panic("a slot is free, and nobody else waits")
}

test "an export can't free its slot by unlocking the handle that it's lent" with scenarios {
  with_folder(shared => {
    turn = take_slot(shared, "a")
    turn.lock.lent.unlock()
    expect Disk.lock(turn.lock.lent.handle, 0, 1, :unlock) is :done
    _ = tasks.sleep(2s)
    expect try_to_start(shared, arrive(shared, "b-c")) is none
    shared.end_turn(turn)
    expect shared.look().book.account("a").total >= 2_000_000 and shared.look().held.is_empty()
  })
}

// That's all that is left if an export releases its byte lock, and its `turns` is then killed.
test "a slot that's held by its flock alone isn't taken" with scenarios {
  with_folder(shared => {
    lent = shared.top.open(slot_file(1))
    lent.lock()
    place = arrive(shared, "a")
    expect try_to_start(shared, place) is none
    lent.unlock()
    expect try_to_start(shared, place) is not none
  })
}

test "either of a slot's locks is enough to stop a fresh start" with scenarios {
  with_folder(shared => {
    file = shared.top.open(slot_file(1))
    if each(true, false) { file.lock() } else { byte_lock.set(file, :shared) }
    shared.top.remove(ledger_file)
    expect shared.agree(agreed(2), []) fails error.Error { .. }
    expect not shared.top.exists(ledger_file) and shared.top.list_names("slots") == ["1"]
    _ = take file
    shared.agree(agreed(2), [])
  })
}

test "a free slot is refused to every waiter but the next" with scenarios {
  with_folder(shared => {
    passed_over = [arrive(shared, "f"), arrive(shared, "b-c")]
    next = arrive(shared, "a")
    later = arrive(shared, "a")
    for place in passed_over { expect try_to_start(shared, place) is none }
    expect try_to_start(shared, later) is none
    expect shared.look().book.runs.is_empty() and shared.look().held.is_empty()
    expect try_to_start(shared, next) is not none
  })
}

test "a start clears away its own ticket, and the dead ones that it passed" with scenarios {
  with_folder(shared => {
    _ = arrive(shared, "a")
    next = arrive(shared, "a")
    later = arrive(shared, "a")
    expect try_to_start(shared, next) is not none
    expect shared.tickets() == [later.ticket]
  })
}

test "a turn that's declined leaves no trace, and the waiter keeps its place" with scenarios {
  with_folder(shared => {
    place = arrive(shared, "a")
    _later = arrive(shared, "a")
    offer = shared.reserve_slot(place) else panic("it's next")
    _ = tasks.sleep(2s)
    shared.decline(offer)
    expect shared.read_ledger().runs.is_empty() and shared.read_ledger().accounts.is_empty()
    expect shared.look().held.is_empty() and try_to_start(shared, place) is not none
  })
}

test "a start that fails at its last step says why, and is never charged" with scenarios {
  with_folder(shared => {
    place = arrive(shared, "a")
    reason = each(system.FsError.full, :other)
    Disk.sync_yielding.answer_next(:done)
    Disk.sync_yielding.answer_next(:failed(reason))
    expect (try_to_start(shared, place) catch io.Error(e) {
      expect e.reason == reason
      none
    }) is none

    expect shared.read_ledger().runs.size == 1

    _ = tasks.sleep(2s)
    expect try_to_start(shared, place) is not none and shared.read_ledger().account("a").total == 0
  })
}

test "after a long quiet time, status names the export that does go next" with scenarios {
  with_folder(shared => {
    for (title, length) in [("a", 1s), ("b-c", 1ms)] {
      turn = take_slot(shared, title)
      _ = tasks.sleep(length)
      shared.end_turn(turn)
    }

    // If its use were faded to now, "a" would tie with its sister and win.
    _ = tasks.sleep(1h)
    _heavy = arrive(shared, "a")
    light = arrive(shared, "b-c")
    expect shared.survey().status().contains("next: pid {light.ticket.pid} (b-c)")
    expect try_to_start(shared, light) is not none
  })
}

// Three slots, with a limit for each bit of the number.
fn with_limits(number: u8) -> Agreement {
  lines: [Str] = ["at-most 2", "keep 1", "at-most 1", "keep 1", "at-most 2", "keep 1"]
  on = List.filled_by(6, bit => if (number >> bit) % 2 == 1 { lines[bit] } else { "" })
  shares.parse("""
    slots 3
    half-life 1m
    division d 1\n{on[0]}\n{on[1]}
    title a 1\n{on[2]}
    title b-c 1\n{on[3]}
    division e 1
    title f 1\n{on[4]}\n{on[5]}
    """).agreement
}

// A number picks one of the waiters or of the running exports, counting round.
type Step =
  | arrive(u8)
  | kill_waiter(u8)
  | suspend(u8)
  | resume(u8)
  | lose_room(u8)
  | find_room(u8)
  | finish(u8)
  | kill_export(u8)
  | set_slots(u8)
  | set_limits(u8)
  | pass(is_long: Bool)

// The Bool says whether the waiters look for a slot after that step.
type Steps = List<(Step, Bool)> where it.size <= 30

// What a test knows without reading the folder.
type Office {
  slots: Int,
  awake: List<Place>,
  suspended: List<Place>,
  no_room: List<Place>,
  running: List<Turn>,
}

pub fn pick<T>(edit items: List<T>, number: u8) -> T? {
  if items.is_empty() { none } else { items.remove(Int(number) % items.size) }
}

pub fn carry_on(shared: SharedFolder, edit place: Place, has_room: Bool) {
  shared.stay_awake(edit place)
  place.note_room(has_room)
}

// Has every waiter ask for a slot, the newest first, and checks that only the next one gets it.
fn Office.offer(edit self, shared: SharedFolder) {
  @awake.sort_by(place => place.ticket.arrived)
  survey = shared.survey()
  expect survey.awake == @awake.map(place => place.ticket)
  expect survey.silent == @suspended.map(place => place.ticket).sorted()
  expect survey.no_room == @no_room.map(place => place.ticket).sorted()
  expect survey.held_count == @running.size

  for place in @no_room { expect try_to_start(shared, place) is none }

  next = ranking.next_turn(survey.book, survey.held_count, survey.awake)
  for index in reverse 0..@awake.size {
    ticket = copy @awake[index].ticket
    is_due = ticket == next and @running.size < @slots
    if is_due {
      var own_pace = pace.Pace.new(shared, ticket)
      expect own_pace.look(shared).may_be_next
    }

    turn = try_to_start(shared, @awake[index])
    expect (turn is not none) == is_due
    if take turn is some(granted) {
      @running.push(granted)
      _ = @awake.remove(index)
      return
    }
  }
}

test "the waiters and the reports agree on who's next" (steps: Steps) with scenarios {
  titles: [Str] = ["a", "b-c", "f"]
  with_folder(shared => {
    var office = Office { slots: 1, awake: [], suspended: [], no_room: [], running: [] }
    for title in titles + titles { office.awake.push(arrive(shared, title)) }
    for (step, waiters_look) in steps {
      match step {
        :arrive(number) => office.awake.push(arrive(shared, titles[number % 3]))
        :kill_waiter(number) => _ = pick(edit office.awake, number)
        :suspend(number) => if pick(edit office.awake, number) is some(place) {
          office.suspended.push(place)
        }
        :resume(number) => if pick(edit office.suspended, number) is some(place) {
          office.awake.push(place)
        }
        :lose_room(number) => if pick(edit office.awake, number) is some(place) {
          office.no_room.push(place)
        }
        :find_room(number) => if pick(edit office.no_room, number) is some(place) {
          office.awake.push(place)
        }
        :finish(number) => if pick(edit office.running, number) is some(turn) {
          shared.end_turn(turn)
        }
        :kill_export(number) => _ = pick(edit office.running, number)
        :set_slots(number) => {
          office.slots = number % 3 + 1
          shared.agree(agreed(office.slots), [])
        }
        :set_limits(number) => {
          office.slots = 3
          shared.agree(with_limits(number), [])
        }
        :pass(is_long) => {
          _ = tasks.sleep(if is_long { 1h } else { 1s })
          if not office.running.is_empty() { shared.record_progress() }
        }
      }

      for edit place in office.awake { carry_on(shared, edit place, has_room: true) }
      for edit place in office.no_room { carry_on(shared, edit place, has_room: false) }
      for edit place in office.suspended { place.fall_silent() }
      if waiters_look { office.offer(shared) }
      expect shared.look().book.runs.map(run => run.ticket)
        == office.running.map(turn => turn.ticket)
    }
  })
}
