// Waiting for a turn.
import io
import sockets
import unix { Process, ProcessControl, SignalKind }
import ./byte_lock
import ./folder { Offer, Place, SharedFolder, Turn }
import ./pace { Pace }
import ./slot_lock

pub type Outcome = turn(Turn) | interrupted(SignalKind)

// An export that's in the line. `owes_explanation` is for `--why`, which is only answered if it has
// to wait.
type Waiter { place: Place, pace: Pace, owes_explanation: Bool, has_warned: Bool = false }

// What a look for a slot found, and how long to wait before the next if that doesn't end the wait.
type Look { offer: Offer?, pause: Duration }

// With `explains`, it says why if it has to wait.
pub fn wait_for_turn(
  shared: SharedFolder,
  title: Str,
  explains: Bool,
  signals: sockets.SignalQueue,
) -> Outcome {
  place = shared.join(title)
  own_pace = Pace.new(shared, place.ticket)
  wait_in_line(shared, Waiter { place, pace: own_pace, owes_explanation: explains }, signals)
}

spec fn was_canceled() -> Bool {
  sockets.SignalQueue.next returned some(:term | :int | :hup | :quit)
}

fn wait_in_line(
  shared: SharedFolder,
  take waiter: Waiter,
  signals: sockets.SignalQueue,
) -> Outcome {
  // No lack of room makes it give up, unless the system says that of a mere lock.
  claim if fails io.Error { reason: :full, .. } { byte_lock.set failed _ }

  // It only has a turn if it found no signal left to read after it locked the slot, and none that
  // it read canceled it. So a signal that came while it was stopped can't be missed.
  claim if succeeds and result is :turn(_) {
    (after slot_lock.acquire returned _ { sockets.SignalQueue.next returned none })
      and not was_canceled()
  }

  var requests = Requests {}, pause = 0s
  loop {
    invariant if was_canceled() { requests.cancel is not none }

    requests.sleep(signals, pause, edit waiter.place)
    if requests.cancel is some(signal) {
      shared.clear_away(waiter.place.ticket)
      return :interrupted(signal)
    }

    look = waiter.look(shared)
    if take look.offer is some(offer) {
      if take confirm(shared, offer, edit requests, signals) is some(turn) { return :turn(turn) }
    }

    waiter.speak_up(shared, edit requests)
    pause = look.pause
  }
}

// The last check for a cancel. The waiter may have been stopped and canceled at any point on its
// way to the slot, so it reads its signals now that it has locked it. After this it's too late.
fn confirm(
  shared: SharedFolder,
  take offer: Offer,
  edit requests: Requests,
  signals: sockets.SignalQueue,
) -> Turn? {
  requests.read(signals, 0s)
  if requests.cancel is not none or requests.suspends() {
    shared.decline(offer)
    return none
  }

  turn = shared.accept(offer)
  if requests.explain { shared.explain_self() }
  turn
}

// Keeps the waiter's place, and asks for a slot if it may be next. A full disk only delays it.
fn Waiter.look(edit self, shared: SharedFolder) -> Look {
  {
    shared.keep_place(edit @place)
    if @place.has_room {
      advice = @pace.look(shared)
      offer = if advice.may_be_next { shared.reserve_slot(@place) } else { none }
      return Look { offer, pause: advice.pause }
    }
  } catch io.Error { reason: :full, .. } {
    shared.run_short(edit @place)
  }

  Look { offer: none, pause: folder.stamp_interval }
}

// Says what a waiter that's still waiting has to say. It only warns of the first full disk.
fn Waiter.speak_up(edit self, shared: SharedFolder, edit requests: Requests) {
  if not @place.has_room and not @has_warned {
    Log.line("turns: the disk is full, so the export is still waiting")
    @has_warned = true
  }

  if @owes_explanation or requests.explain { shared.explain_self() }
  @owes_explanation = false
  requests.explain = false
}

// What the signals that have been read ask of a waiter. Each is cleared when it has been answered.
type Requests {
  cancel: SignalKind? = none,
  suspend: Bool = false,
  resume: Bool = false,
  explain: Bool = false,
}

// The queue drops repeats, so it can't say which came last. A Ctrl-Z can be typed again.
fn Requests.suspends(self) -> Bool { @suspend and not @resume }

// Reads all the signals that have come. Unless something is already asked for, it waits for one.
fn Requests.read(edit self, signals: sockets.SignalQueue, wait: Duration) {
  claim sockets.SignalQueue.next returned none
  claim if was_canceled() or old @cancel is not none { @cancel is not none }

  while signals.next(wait: if self == Requests {} { wait } else { 0s }) is some(signal) {
    match signal {
      :usr1 => @explain = true
      :tstp => @suspend = true
      :cont => @resume = true
      else => @cancel = @cancel else signal
    }
  }
}

// Waits for `pause` or a signal, and then for as long as Ctrl-Z has the waiter suspended.
fn Requests.sleep(edit self, signals: sockets.SignalQueue, pause: Duration, edit place: Place) {
  claim if was_canceled() or old @cancel is not none { @cancel is not none }

  @read(signals, pause)
  while @cancel is none and @suspends() {
    @suspend = false
    suspend(edit place)
    @read(signals, 0s)
  }

  // A Ctrl-Z and a SIGCONT that came together have undone each other.
  @suspend = false
  @resume = false
}

// Ctrl-Z takes effect here, where no lock is held that others need.
fn suspend(edit place: Place) {
  place.fall_silent()
  pid = Process.pid()
  if pid > 1 { _ = ProcessControl.signal(pid, :stop) }  // A container's first process can't stop.
}
