import system { Disk }
import tasks
import server/scenarios { main_host, read_file, remove_file, write_file }

fn no_main() -> u8 { 0 }

// Runs `scene` as one process, with a folder that has one slot.
fn with_folder(scene: fn(SharedFolder)) {
  files: [(Str, [u8])] = [("/proc/sys/kernel/random/boot_id", "first")]
  scenarios.run(no_main, autostart: false, files: files, () => main_host().run_function(() => {
    shared = SharedFolder.open_or_create("f")
    shared.agree(shares.parse("slots 1\nhalf-life 1h\ndivision d 1\ntitle a 1\ntitle b-c 1"))
    scene(shared)
  }))
}

fn arrive(shared: SharedFolder, title: Str) -> Place {
  _ = tasks.sleep(1ms)
  shared.join(title)
}

test "a ticket's name reads back" (ticket: Ticket) {
  expect parse_ticket(ticket_file(Ticket { ..ticket, pid: 7 }).trim_prefix("waiting/"))
    == Ticket { ..ticket, pid: 7 }
}

test "the line has each title's oldest living waiter" with scenarios {
  with_folder(shared => {
    dead = copy arrive(shared, "a").ticket
    first = arrive(shared, "a")
    _second = arrive(shared, "a")
    other = arrive(shared, "b-c")
    shared.top.save("waiting/stray", "")
    expect shared.line() == Line { fronts: [first.ticket, other.ticket], gone: [dead] }
  })
}

test "a silent waiter is passed over, and keeps its place" with scenarios {
  with_folder(shared => {
    var first = arrive(shared, "a"), second = arrive(shared, "a")
    _ = tasks.sleep(6s)
    shared.stay_awake(edit second)
    expect shared.line() == Line { fronts: [second.ticket] }
    shared.stay_awake(edit first)
    expect shared.line() == Line { fronts: [first.ticket] }
  })
}

test "a living waiter puts back a ticket that was cleared away" with scenarios {
  with_folder(shared => {
    var place = arrive(shared, "a")
    shared.clear_away(place.ticket)
    _ = tasks.sleep(1s)
    shared.stay_awake(edit place)
    expect shared.presence(place.ticket) is :awake
  })
}

fn take_slot(shared: SharedFolder, title: Str) -> Turn {
  shared.take_turn(arrive(shared, title)) else panic("a slot is free, and nobody else waits")
}

test "an export can't free its slot by unlocking the handle that it's lent" with scenarios {
  with_folder(shared => {
    turn = take_slot(shared, "a")
    turn.lock.lent.unlock()
    expect Disk.lock(turn.lock.lent.handle, 0, 1, :unlock) is :done
    _ = tasks.sleep(2s)
    expect shared.take_turn(arrive(shared, "b-c")) is none
    shared.end_turn(turn)
    expect shared.look().book.account("a").total >= 2_000_000 and shared.look().held.is_empty()
  })
}

test "a slot that an earlier version holds, by its flock alone, isn't taken" with scenarios {
  with_folder(shared => {
    earlier = shared.top.open(slot_file(1))
    earlier.lock()
    place = arrive(shared, "a")
    expect shared.take_turn(place) is none
    earlier.unlock()
    expect shared.take_turn(place) is not none
  })
}
