// Running an export in its slot.
import exec { Exec }
import sockets
import system
import tasks
import unix { SignalKind, Terminal }
import ./folder { SharedFolder, Turn }

// How long the processes that an export leaves behind have to finish. They keep its slot meanwhile.
const leftover_grace = 5s

// `:interrupted` is a death by a signal that was sent to this process, and passed on.
pub type Ending = exited(u8) | killed(signal_number: Int) | interrupted(SignalKind)

pub data NotStarted { program: Text, reason: system.FsError }

// Finds a mistyped program before it has waited for hours.
pub fn check_program(program: Str) {
  exec.check_exists(exec.any_program(program)) catch reason { fail NotStarted { program, reason } }
}

pub fn run(
  shared: SharedFolder,
  take turn: Turn,
  program: Str,
  arguments: [Text],
  signals: sockets.SignalQueue,
) -> Ending {
  ending = supervise(shared, start(turn, program, arguments), signals)
  shared.end_turn(turn) catch e { warn("the export's last moments couldn't be charged: {e}") }
  ending
}

// The export is a tree that's lent a lock on the slot. So if this process is killed, all of the
// export is killed too, and the slot isn't free until it has gone. The lock is its descriptor 3,
// since a higher one would close those that it inherits below it, such as a shell's <(command).
fn start(turn: Turn, program: Str, arguments: [Text]) -> exec.Child {
  slot_lock = match Exec.from_file(turn.lock.lent.handle, 0) {
    :ok(copy_of_lock) => copy_of_lock
    :failed(reason) => fail turn.lock.lent.error(reason)
  }

  options = exec.Start {
    input: if Terminal.is_terminal(:input) { :discard } else { :inherit },
    output: :inherit,
    error: :inherit,
    extra_fds: [slot_lock.id()],
    passes_inherited_fds: true,
    group: :tree(leftover_grace),
  }

  match exec.start(exec.any_program(program, arguments), options) {
    :started(child) => child
    :not_runnable => fail NotStarted { program, reason: :invalid }
    :failed(reason) => fail NotStarted { program, reason }
  }
}

fn supervise(shared: SharedFolder, child: exec.Child, signals: sockets.SignalQueue) -> Ending {
  // With this, a wait reports a stop only if it's for the terminal.
  Exec.defer_reaping(child, true)
  var due = Clock.monotonic() + folder.record_interval
  var passed_on = List<SignalKind>(), has_warned = false
  loop {
    pause = max(due - Clock.monotonic(), 0s)
    (status, received) = tasks.race(() => Exec.wait(child), () => signals.next(wait: pause))
    match status {
      :exited(code) => {
        if Exec.killed_leftovers(child) {
          warn("the export left processes behind, which were killed")
        }

        return :exited(u8(code))
      }
      :killed(number) => {
        signal =
          passed_on.first_where(signal => signal.number == number) else return :killed(number)
        return :interrupted(signal)
      }
      :stopped(_) => {
        warn("the export is being killed, since it asked for the terminal")
        send(child, :kill)
      }
      :timed_out | :canceled => {}
      :closed | :malformed => panic("only this loop waits for the export")
    }

    match received {
      none => {}
      some(:usr1) => shared.explain_self()
      some(:tstp) => warn("an export can't be suspended while it holds a slot")
      some(signal) => {
        passed_on.push_unique(signal)
        send(child, signal)
      }
    }

    if Clock.monotonic() < due { continue }

    // A failure to record doesn't stop the export, since the next record makes up for it.
    shared.record_progress() catch e {
      if not has_warned { warn("the export can't be charged for now: {e}") }
      has_warned = true
    }

    due = Clock.monotonic() + folder.record_interval
  }
}

fn send(child: exec.Child, signal: SignalKind) {
  if Exec.signal(child, signal, true) is :failed(reason) and reason is not :missing {
    warn("the export couldn't be signaled: {reason}")
  }
}

fn warn(message: LogLine) { Log.line("turns: {message}") }
