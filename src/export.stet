// Running an export in its slot.
import exec { Exec }
import system
import tasks
import unix { Terminal }
import ./folder { SharedFolder, Turn }

// How long the processes that an export leaves behind have to finish. They keep its slot meanwhile.
const leftover_grace = 5s

pub type Ending = exited(u8) | killed(signal_number: Int)

pub data NotStarted { program: Text, reason: system.FsError }

// Finds a mistyped program before it has waited for hours.
pub fn check_program(program: Str) {
  exec.check_exists(exec.any_program(program)) catch reason { fail NotStarted { program, reason } }
}

pub fn run(shared: SharedFolder, take turn: Turn, program: Str, arguments: [Text]) -> Ending {
  ending = supervise(shared, start(turn, program, arguments))
  shared.end_turn(turn) catch e { warn("the export's last moments couldn't be charged: {e}") }
  ending
}

// The export is a tree that shares the slot's lock. So if this process is killed, all of the
// export is killed too, and the slot isn't free until it has gone. The lock is its descriptor 3,
// since a higher one would close those that it inherits below it, such as a shell's <(command).
fn start(turn: Turn, program: Str, arguments: [Text]) -> exec.Child {
  slot_lock = match Exec.from_file(turn.slot_file.handle, 0) {
    :ok(copy_of_lock) => copy_of_lock
    :failed(reason) => fail turn.slot_file.error(reason)
  }

  options = exec.Start {
    input: if Terminal.is_terminal(:input) { :discard } else { :inherit },
    output: :inherit,
    error: :inherit,
    extra_fds: [slot_lock.id()],
    passes_inherited_fds: true,
    group: :tree(leftover_grace),
  }

  match exec.start(exec.any_program(program, arguments), options) {
    :started(child) => child
    :not_runnable => fail NotStarted { program, reason: :invalid }
    :failed(reason) => fail NotStarted { program, reason }
  }
}

// A failure to record doesn't stop the export, since the next record makes up for it.
fn supervise(shared: SharedFolder, child: exec.Child) -> Ending {
  var has_warned = false
  loop {
    match tasks.limit_waits(folder.record_interval, () => exec.wait_for_end(child)) {
      :exited(code) => return :exited(u8(code))
      :killed(number) => return :killed(number)
      :gone => panic("only this loop waits for the export")
      :timed_out => shared.record_progress() catch e {
        if not has_warned { warn("the export can't be charged for now: {e}") }
        has_warned = true
      }
    }
  }
}

fn warn(message: LogLine) { Log.line("turns: {message}") }
