// turns: shares a few export slots among divisions and titles, with no scheduler.
import cli
import error
import exec
import file_changes
import io
import sockets { Signals }
import system
import unix
import ./durable
import ./export
import ./folder { SharedFolder }
import ./job { Job }
import ./ledger { Ledger }
import ./limits
import ./shares
import ./slot_lock
import ./waiter

// Shares a few export slots among divisions and titles, by their fading history of use.
type Command =
  | agree(folder: cli.File, shares: cli.File)  // set up a shared folder, or change its shares
  | run(RunLine)                               // wait for a slot, and run the command in it
  | status(folder: cli.File)                   // print each title's use, and whose turn is next
  | why(folder: cli.File, pid: Int)            // explain where the `turns run` with this pid stands

data RunLine {
  folder: cli.File,
  job: cli.Rest,
  why: Bool,  // if the export has to wait, print why
}

Command is cli.Cli
RunLine is cli.Cli { folder as "FOLDER", job as "TITLE COMMAND" }

// The ledger is only changed from a view that was read after the folder was locked, so nobody's
// record is undone or made again.
claim before SharedFolder.commit(_, _, view, _) {
  last io.Folder.lock(_, _, is_shared) returned _
    and not is_shared
    and (after io.Folder.lock returned _ { SharedFolder.look called })
    and last SharedFolder.look returned seen
    and identical(view, seen)
}

// No other code saves, takes a slot or starts an export, so it can't get round those steps' claims.
claim never uses io.Folder.save except [SharedFolder.agree]
claim never uses durable.save except [SharedFolder.commit, SharedFolder.has_room_to_save]
claim never uses file_changes.with_uncommitted_file_in except [durable.save]
claim never uses slot_lock.acquire except [SharedFolder.reserve_slot]
claim never uses Ledger.start except [SharedFolder.reserve_slot]
claim never uses exec.start except [export.run]

// `run` exits as its export does, so its own failures have the codes that env and timeout use.
const run_failed: u8 = 125
const not_runnable: u8 = 126
const not_found: u8 = 127

fn agree(path: Path, shares_file: Path) {
  {
    shares.Proposal { agreement, former_names } = shares.parse(io.read_text(shares_file))
    if limits.fault(agreement) is some(fault) {
      fail error.other("{shares_file.display()}: {fault}")
    }

    SharedFolder.open_or_create(path).agree(agreement, former_names)
  } catch e {
    if e is shares.BadShares(_) | ledger.ContestedName(_) {
      fail error.other("{shares_file.display()}: {e}")
    }

    fail e
  }
}

fn run(line: RunLine) -> u8 {
  Job { title, program, arguments, explains } = job.parse(line.job.texts()) catch e {
    return cli.report(e)
  }

  shared = SharedFolder.open_to_edit(line.folder.path())
  shared.look().check_title(title)
  export.check_program(program)
  sockets.receive_signals([:term, :int, :hup, :quit, :tstp, :cont, :usr1], signals => {
    turn = match take waiter.wait_for_turn(shared, title, line.why or explains, signals) {
      :turn(granted) => granted
      :interrupted(signal) => return end_by(signal)
    }

    match export.run(shared, turn, program, arguments, signals) {
      :exited(code) => code
      :killed(signal_number) => u8(128 + signal_number)
      :interrupted(signal) => end_by(signal)
    }
  })
}

// A shell only stops its script at Ctrl-C if the command dies by that signal.
fn end_by(signal: unix.SignalKind) -> u8 {
  Signals.exit_with_signal(signal)
  signal.exit_code()
}

fn why(path: Path, pid: Int) {
  survey = SharedFolder.open_to_read(path).survey()
  print(survey.explain(pid) else fail error.other("no export here has pid {pid}"))
}

fn print(text: Str) { io.with_stdout(add => add(text)) }

fn perform(command: Command) -> u8 {
  match command {
    :agree(path, shares_file) => agree(path.path(), shares_file.path())
    :run(line) => return run(line)
    :status(path) => print(SharedFolder.open_to_read(path.path()).survey().status())
    :why(path, pid) => why(path.path(), pid)
  }

  0
}

fn main() -> u8 {
  command = cli.read<Command>("turns") catch e { return cli.report(e) }
  perform(command) catch e {
    match e {
      export.NotStarted(failure) => io.report(
        if failure.reason is :missing { not_found } else { not_runnable },
        "turns: can't run {failure.program}: {failure.reason}",
      )
      else => io.report(if command is :run(..) { run_failed } else { 1 }, "turns: {e}")
    }
  }
}
