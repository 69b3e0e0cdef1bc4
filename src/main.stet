// turns: shares a few export slots among divisions and titles, with no scheduler.
import cli
import error
import io
import system
import ./folder { SharedFolder }
import ./shares

// Shares a few export slots among divisions and titles, by their fading history of use.
type Command =
  | agree(folder: cli.File, shares: cli.File)  // set up a shared folder, or change its shares

Command is cli.Cli

fn agree(path: Path, shares_file: Path) {
  agreement = shares.parse(io.read_text(shares_file)) catch shares.BadShares(e) {
    fail error.other("{shares_file.display()}: {e}")
  }

  SharedFolder.open_or_create(path).agree(agreement)
}

fn main() -> u8 {
  command = cli.read<Command>("turns") catch e { return cli.report(e) }
  match command {
    :agree(path, shares_file) => agree(path.path(), shares_file.path()) catch e {
      return io.report(1, "turns: {e}")
    }
  }

  0
}
