import tasks
import server/scenarios { main_host, read_file, remove_file, write_file }

fn no_main() -> u8 { 0 }

// Runs `scene` as one process, with a folder that has one slot.
fn with_folder(scene: fn(SharedFolder)) {
  files: [(Str, [u8])] = [("/proc/sys/kernel/random/boot_id", "first")]
  scenarios.run(no_main, autostart: false, files: files, () => main_host().run_function(() => {
    shared = SharedFolder.open_or_create("f")
    shared.agree(shares.parse("slots 1\nhalf-life 1h\ndivision d 1\ntitle a 1\ntitle b-c 1"))
    scene(shared)
  }))
}

fn arrive(shared: SharedFolder, title: Str) -> Place {
  _ = tasks.sleep(1ms)
  shared.join(title)
}

test "a ticket's name reads back" (ticket: Ticket) {
  expect parse_ticket(ticket_file(Ticket { ..ticket, pid: 7 }).trim_prefix("waiting/"))
    == Ticket { ..ticket, pid: 7 }
}

test "the line has each title's oldest living waiter" with scenarios {
  with_folder(shared => {
    dead = copy arrive(shared, "a").ticket
    first = arrive(shared, "a")
    _second = arrive(shared, "a")
    other = arrive(shared, "b-c")
    shared.top.save("waiting/stray", "")
    expect shared.line() == Line { fronts: [first.ticket, other.ticket], gone: [dead] }
  })
}

test "a silent waiter is passed over, and keeps its place" with scenarios {
  with_folder(shared => {
    var first = arrive(shared, "a"), second = arrive(shared, "a")
    _ = tasks.sleep(6s)
    shared.stay_awake(edit second)
    expect shared.line() == Line { fronts: [second.ticket] }
    shared.stay_awake(edit first)
    expect shared.line() == Line { fronts: [first.ticket] }
  })
}

test "a living waiter puts back a ticket that was cleared away" with scenarios {
  with_folder(shared => {
    var place = arrive(shared, "a")
    shared.clear_away(place.ticket)
    _ = tasks.sleep(1s)
    shared.stay_awake(edit place)
    expect shared.presence(place.ticket) is :awake
  })
}
