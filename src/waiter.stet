// Waiting for a turn.
import sockets
import unix { Process, ProcessControl, SignalKind }
import ./folder { Place, SharedFolder, Turn }
import ./ledger { Ticket }

// How often the waiter at the front of a title's line looks for a slot. Those behind it look less
// often, and only at those ahead of them, so that a long line costs little.
const look_interval = 25ms

pub type Outcome = turn(Turn) | interrupted(SignalKind)

// With `explains`, it says why if it has to wait.
pub fn wait_for_turn(
  shared: SharedFolder,
  title: Str,
  explains: Bool,
  signals: sockets.SignalQueue,
) -> Outcome {
  var place = shared.join(title)
  var ahead = shared.tickets().filter(ticket => ticket.title == title and ticket < place.ticket)
  var owes_explanation = explains
  loop {
    shared.stay_awake(edit place)
    is_behind = is_any_awake(shared, edit ahead)
    if not is_behind and shared.take_turn(place) is some(turn) { return :turn(turn) }
    if replace(edit owes_explanation, false) { shared.explain_self() }

    pause = look_interval * if is_behind { ahead.size } else { 1 }
    match signals.next(wait: min(pause, folder.stamp_interval)) {
      none => {}
      some(:usr1) => shared.explain_self()
      some(:tstp) => suspend(edit place)
      some(signal) => {
        shared.clear_away(place.ticket)
        return :interrupted(signal)
      }
    }
  }
}

// Ctrl-Z takes effect here, where no lock is held that others need.
fn suspend(edit place: Place) {
  place.fall_silent()
  pid = Process.pid()
  if pid > 1 { _ = ProcessControl.signal(pid, :stop) }  // A container's first process can't stop.
}

// Stops at the first that's awake, and forgets those before it that have gone.
fn is_any_awake(shared: SharedFolder, edit tickets: List<Ticket>) -> Bool {
  var index = 0
  while index < tickets.size {
    match shared.presence(tickets[index]) {
      :awake => return true
      :silent => index += 1
      :gone => _ = tickets.remove(index)
    }
  }

  false
}
