// What follows the folder in a `turns run`.
import cli

pub data Job { title: Text, program: Text, arguments: List<Text>, explains: Bool }

// Options end at `--` or at the program, so all that comes after that is the export's own.
pub fn parse(words: [Text]) -> Job {
  var title: Text? = none, takes_options = true, explains = false
  for at, word in words {
    if takes_options and word.starts_with("-") {
      match word {
        "--" => takes_options = false
        "--why" => explains = true
        else => fail cli.invalid("turns run", "unknown option {word}")
      }
    } else if title is some(named) {
      return Job { title: named, program: word, arguments: words[at + 1..], explains }
    } else {
      title = word
    }
  }

  fail cli.invalid("turns run", "expected FOLDER TITLE -- COMMAND...")
}
