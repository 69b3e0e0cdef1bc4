// Waiting for a turn.
import io
import sockets
import unix { Process, ProcessControl, SignalKind }
import ./byte_lock
import ./folder { Place, Prospect, SharedFolder, Turn }
import ./ledger { Ticket }
import ./slot_lock

// How often the waiter that's next looks for a slot. The further back a waiter is, the less often
// it looks, and behind the front of its title's line it looks only at that line.
const look_interval = 25ms

// Many titles may each be next when an export ends. More than this many would swamp the machine at
// that rate, so they all slow down.
const max_quick_watchers = 8

pub type Outcome = turn(Turn) | interrupted(SignalKind)

// With `explains`, it says why if it has to wait.
pub fn wait_for_turn(
  shared: SharedFolder,
  title: Str,
  explains: Bool,
  signals: sockets.SignalQueue,
) -> Outcome {
  place = shared.join(title)
  tickets = shared.tickets().filter(ticket => ticket.title == title and ticket < place.ticket)
  wait_in_line(shared, place, Ahead { tickets }, explains, signals)
}

spec fn was_canceled() -> Bool {
  sockets.SignalQueue.next returned some(:term | :int | :hup | :quit)
}

fn wait_in_line(
  shared: SharedFolder,
  take place: Place,
  take ahead: Ahead,
  explains: Bool,
  signals: sockets.SignalQueue,
) -> Outcome {
  // No lack of room makes it give up, unless the system says that of a mere lock.
  claim if fails io.Error { reason: :full, .. } { byte_lock.set failed _ }

  // It only has a turn if it found no signal left to read after it locked the slot, and none that
  // it read canceled it. So a signal that came while it was stopped can't be missed.
  claim if succeeds and result is :turn(_) {
    (after slot_lock.acquire returned _ { sockets.SignalQueue.next returned none })
      and not was_canceled()
  }

  var owes_explanation = explains, has_warned = false, previous: Prospect? = none
  var requests = Requests {}, pause = 0s
  loop {
    invariant if was_canceled() { requests.cancel is not none }

    requests.read(signals, replace(edit pause, 0s))
    if requests.cancel is some(signal) {
      shared.clear_away(place.ticket)
      return :interrupted(signal)
    }

    is_suspended = requests.suspends()
    requests = Requests { explain: requests.explain }
    if is_suspended {
      suspend(edit place)
      continue
    }

    pause = folder.stamp_interval
    {
      shared.keep_place(edit place)
      if place.has_room {
        distance = if ahead.distance(shared) is some(count) {
          count
        } else {
          prospect = shared.prospect(place.ticket.title, previous)
          if prospect.may_be_next and take shared.reserve_slot(place) is some(offer) {
            // It may have been stopped and canceled at any point on the way here.
            requests.read(signals, 0s)
            if requests.cancel is none and not requests.suspends() {
              turn = shared.accept(offer)
              if requests.explain { shared.explain_self() }
              return :turn(turn)
            }

            shared.decline(offer)
          }

          previous = copy prospect
          distance_of(prospect)
        }

        pause = min(look_interval * distance, pause)
      }
    } catch io.Error { reason: :full, .. } {
      shared.run_short(edit place)
    }

    if not place.has_room and not replace(edit has_warned, true) {
      Log.line("turns: the disk is full, so the export is still waiting")
    }

    if owes_explanation or requests.explain { shared.explain_self() }
    owes_explanation = false
    requests.explain = false
  }
}

// How many times `look_interval` the front of a title's line can sleep.
fn distance_of(prospect: Prospect) -> Int {
  min(
    (prospect.turns_ahead_now + 1) * slowdown(prospect.watchers),
    (prospect.turns_ahead + 1) * slowdown(max(prospect.watchers, prospect.runners)),
  )
}

fn slowdown(watchers: Int) -> Int { max(watchers.ceil_div(max_quick_watchers), 1) }

// What the signals that have been read ask of a waiter.
type Requests {
  cancel: SignalKind? = none,
  suspend: Bool = false,
  resume: Bool = false,
  explain: Bool = false,
}

// The queue drops repeats, so it can't say which came last. A Ctrl-Z can be typed again.
fn Requests.suspends(self) -> Bool { @suspend and not @resume }

// Reads all the signals that have come. Unless something is already asked for, it waits for one.
fn Requests.read(edit self, signals: sockets.SignalQueue, wait: Duration) {
  claim sockets.SignalQueue.next returned none
  claim if was_canceled() or old @cancel is not none { @cancel is not none }

  while signals.next(wait: if self == Requests {} { wait } else { 0s }) is some(signal) {
    match signal {
      :usr1 => @explain = true
      :tstp => @suspend = true
      :cont => @resume = true
      else => @cancel = @cancel else signal
    }
  }
}

// Ctrl-Z takes effect here, where no lock is held that others need.
fn suspend(edit place: Place) {
  place.fall_silent()
  pid = Process.pid()
  if pid > 1 { _ = ProcessControl.signal(pid, :stop) }  // A container's first process can't stop.
}

// The exports of a waiter's own title that came before it. The first `passed_over` weren't awake.
type Ahead { tickets: List<Ticket>, passed_over: Size = 0 }

// Counts them from the first that's awake. A thousand may have been passed over, so those are only
// looked at again when none of the rest is awake.
fn Ahead.distance(edit self, shared: SharedFolder) -> Size? {
  if not @find_awake(shared) {
    @passed_over = 0
    if not @find_awake(shared) { return none }
  }

  @tickets.size - @passed_over
}

// Goes on to the first that's awake, and forgets those before it that have gone.
fn Ahead.find_awake(edit self, shared: SharedFolder) -> Bool {
  while @passed_over < @tickets.size {
    match shared.presence(@tickets[@passed_over]) {
      :awake => return true
      :no_room | :silent => @passed_over += 1
      :gone => _ = @tickets.remove(@passed_over)
    }
  }

  false
}
