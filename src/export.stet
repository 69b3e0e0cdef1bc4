// Running an export in its slot.
import exec { Exec }
import net
import sockets
import system
import tasks
import unix { SignalKind, Terminal }
import ./folder { SharedFolder, Turn }

// How long the processes that an export leaves behind have to finish. They keep its slot meanwhile.
const leftover_grace = 5s

// Where an export's lock may go. `Exec.inherited` only takes numbers that are written out.
const lock_numbers: [Setting] = [
  "3", "4", "5", "6", "7", "8", "9", "10", "11", "12", "13", "14", "15", "16", "17", "18", "19",
]

// `:interrupted` is a death by a signal that was sent to this process, and passed on.
pub type Ending = exited(u8) | killed(signal_number: Int) | interrupted(SignalKind)

pub data NotStarted { program: Text, reason: system.FsError }

// The descriptors that this process was started with. A simulated machine calls every one of them
// uncopyable, so tests provide this themselves.
pub port Caller {
  descriptor(number: Setting) -> unused | copied(net.Conn) | uncopyable
}

type Inherited {}

default Caller = Inherited {}

Inherited is Caller {
  fn descriptor(self, number: Setting) -> Caller.descriptor {
    match take Exec.inherited(number) {
      :ok(descriptor) => :copied(descriptor)
      :failed(:closed) => :unused
      :failed(_) => :uncopyable
    }
  }
}

// Finds a mistyped program before it has waited for hours.
pub fn check_program(program: Str) {
  exec.check_exists(exec.any_program(program)) catch reason { fail NotStarted { program, reason } }
}

pub fn run(
  shared: SharedFolder,
  take turn: Turn,
  program: Str,
  arguments: [Text],
  signals: sockets.SignalQueue,
) -> Ending {
  ending = supervise(shared, start(turn, program, arguments), signals)
  shared.end_turn(turn) catch e { warn("the export's last moments couldn't be charged: {e}") }
  ending
}

// The export is a tree that's lent a lock on the slot. So if this process is killed, all of the
// export is killed too, and the slot isn't free until it has gone.
fn start(turn: Turn, program: Str, arguments: [Text]) -> exec.Child {
  slot_lock = match Exec.from_file(turn.lock.lent.handle, 0) {
    :ok(copy_of_lock) => copy_of_lock
    :failed(reason) => fail turn.lock.lent.error(reason)
  }

  below_lock = descriptors_below_lock()
  options = exec.Start {
    input: if Terminal.is_terminal(:input) { :discard } else { :inherit },
    output: :inherit,
    error: :inherit,
    extra_fds: below_lock.map(descriptor => descriptor.id()) + [slot_lock.id()],
    passes_inherited_fds: true,
    group: :tree(leftover_grace),
  }

  match exec.start(exec.any_program(program, arguments), options) {
    :started(child) => child
    :not_runnable => fail NotStarted { program, reason: :invalid }
    :failed(reason) => fail NotStarted { program, reason }
  }
}

// The lock goes at the first number from 3 that the caller isn't using. A child only keeps the
// descriptors below that one if they're passed along with it, so this returns copies of them.
fn descriptors_below_lock() -> List<net.Conn> {
  var copies = List<net.Conn>()
  for at, number in lock_numbers {
    match Caller.descriptor(number) {
      :unused => break
      :copied(descriptor) if at < lock_numbers.size - 1 => copies.push(descriptor)
      else => {
        warn("the export doesn't get your descriptor {number}, since its slot's lock is there")
        break
      }
    }
  }

  copies
}

fn supervise(shared: SharedFolder, child: exec.Child, signals: sockets.SignalQueue) -> Ending {
  // With this, a wait reports a stop only if it's for the terminal.
  Exec.defer_reaping(child, true)
  var due = Clock.monotonic() + folder.record_interval
  var passed_on = List<SignalKind>(), has_warned = false
  loop {
    pause = max(due - Clock.monotonic(), 0s)
    (status, received) = tasks.race(() => Exec.wait(child), () => signals.next(wait: pause))
    match status {
      :exited(code) => {
        if Exec.killed_leftovers(child) {
          warn("the export left processes behind, which were killed")
        }

        return :exited(u8(code))
      }
      :killed(number) => {
        signal =
          passed_on.first_where(signal => signal.number == number) else return :killed(number)
        return :interrupted(signal)
      }
      :stopped(_) => {
        warn("the export is being killed, since it asked for the terminal")
        send(child, :kill)
      }
      :timed_out | :canceled => {}
      :closed | :malformed => panic("only this loop waits for the export")
    }

    match received {
      none | some(:cont) => {}
      some(:usr1) => shared.explain_self()
      some(:tstp) => warn("an export can't be suspended while it holds a slot")
      some(signal) => {
        passed_on.push_unique(signal)
        send(child, signal)
      }
    }

    if Clock.monotonic() < due { continue }

    // A failure to record doesn't stop the export, since the next record makes up for it.
    shared.record_progress() catch e {
      if not has_warned { warn("the export can't be charged for now: {e}") }
      has_warned = true
    }

    due = Clock.monotonic() + folder.record_interval
  }
}

fn send(child: exec.Child, signal: SignalKind) {
  if Exec.signal(child, signal, true) is :failed(reason) and reason is not :missing {
    warn("the export couldn't be signaled: {reason}")
  }
}

fn warn(message: LogLine) { Log.line("turns: {message}") }
