// Waiting for a turn.
import tasks
import ./folder { SharedFolder, Turn }
import ./ledger { Ticket }

// How often the waiter at the front of a title's line looks for a slot. Those behind it look less
// often, and only at those ahead of them, so that a long line costs little.
const look_interval = 25ms

pub fn wait_for_turn(shared: SharedFolder, title: Str) -> Turn {
  var place = shared.join(title)
  var ahead = shared.tickets().filter(ticket => ticket.title == title and ticket < place.ticket)
  loop {
    shared.stay_awake(edit place)
    is_behind = is_any_awake(shared, edit ahead)
    if not is_behind and shared.take_turn(place) is some(turn) { return turn }
    pause = if is_behind {
      min(look_interval * ahead.size, folder.stamp_interval)
    } else {
      look_interval
    }

    _ = tasks.sleep(pause)
  }
}

// Stops at the first that's awake, and forgets those before it that have gone.
fn is_any_awake(shared: SharedFolder, edit tickets: List<Ticket>) -> Bool {
  var index = 0
  while index < tickets.size {
    match shared.presence(tickets[index]) {
      :awake => return true
      :silent => index += 1
      :gone => _ = tickets.remove(index)
    }
  }

  false
}
