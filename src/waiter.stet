// Waiting for a turn.
import io
import sockets
import unix { Process, ProcessControl, SignalKind }
import ./byte_lock
import ./folder { Place, SharedFolder, Turn }
import ./pace { Pace }
import ./slot_lock

pub type Outcome = turn(Turn) | interrupted(SignalKind)

// With `explains`, it says why if it has to wait.
pub fn wait_for_turn(
  shared: SharedFolder,
  title: Str,
  explains: Bool,
  signals: sockets.SignalQueue,
) -> Outcome {
  place = shared.join(title)
  wait_in_line(shared, place, Pace.new(shared, place.ticket), explains, signals)
}

spec fn was_canceled() -> Bool {
  sockets.SignalQueue.next returned some(:term | :int | :hup | :quit)
}

fn wait_in_line(
  shared: SharedFolder,
  take place: Place,
  take pace: Pace,
  explains: Bool,
  signals: sockets.SignalQueue,
) -> Outcome {
  // No lack of room makes it give up, unless the system says that of a mere lock.
  claim if fails io.Error { reason: :full, .. } { byte_lock.set failed _ }

  // It only has a turn if it found no signal left to read after it locked the slot, and none that
  // it read canceled it. So a signal that came while it was stopped can't be missed.
  claim if succeeds and result is :turn(_) {
    (after slot_lock.acquire returned _ { sockets.SignalQueue.next returned none })
      and not was_canceled()
  }

  var owes_explanation = explains, has_warned = false
  var requests = Requests {}, pause = 0s
  loop {
    invariant if was_canceled() { requests.cancel is not none }

    requests.read(signals, replace(edit pause, 0s))
    if requests.cancel is some(signal) {
      shared.clear_away(place.ticket)
      return :interrupted(signal)
    }

    is_suspended = requests.suspends()
    requests = Requests { explain: requests.explain }
    if is_suspended {
      suspend(edit place)
      continue
    }

    pause = folder.stamp_interval
    {
      shared.keep_place(edit place)
      if place.has_room {
        advice = pace.look(shared)
        if advice.may_be_next and take shared.reserve_slot(place) is some(offer) {
          // It may have been stopped and canceled at any point on the way here.
          requests.read(signals, 0s)
          if requests.cancel is none and not requests.suspends() {
            turn = shared.accept(offer)
            if requests.explain { shared.explain_self() }
            return :turn(turn)
          }

          shared.decline(offer)
        }

        pause = advice.pause
      }
    } catch io.Error { reason: :full, .. } {
      shared.run_short(edit place)
    }

    if not place.has_room and not replace(edit has_warned, true) {
      Log.line("turns: the disk is full, so the export is still waiting")
    }

    if owes_explanation or requests.explain { shared.explain_self() }
    owes_explanation = false
    requests.explain = false
  }
}

// What the signals that have been read ask of a waiter.
type Requests {
  cancel: SignalKind? = none,
  suspend: Bool = false,
  resume: Bool = false,
  explain: Bool = false,
}

// The queue drops repeats, so it can't say which came last. A Ctrl-Z can be typed again.
fn Requests.suspends(self) -> Bool { @suspend and not @resume }

// Reads all the signals that have come. Unless something is already asked for, it waits for one.
fn Requests.read(edit self, signals: sockets.SignalQueue, wait: Duration) {
  claim sockets.SignalQueue.next returned none
  claim if was_canceled() or old @cancel is not none { @cancel is not none }

  while signals.next(wait: if self == Requests {} { wait } else { 0s }) is some(signal) {
    match signal {
      :usr1 => @explain = true
      :tstp => @suspend = true
      :cont => @resume = true
      else => @cancel = @cancel else signal
    }
  }
}

// Ctrl-Z takes effect here, where no lock is held that others need.
fn suspend(edit place: Place) {
  place.fall_silent()
  pid = Process.pid()
  if pid > 1 { _ = ProcessControl.signal(pid, :stop) }  // A container's first process can't stop.
}
