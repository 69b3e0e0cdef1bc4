// What `status` and `why` print. They rank with the same functions as the waiters do.
import time
import unicode
import ./ledger { Ledger, Ticket }
import ./ranking
import ./shares
import ./usage { Instant }

// `awake` and `silent` are the living waiters, oldest first.
pub data Survey {
  book: Ledger,
  now: Instant,
  held_count: Size,
  awake: List<Ticket> = [],
  silent: List<Ticket> = [],
}

fn seconds(micros: Int, places: Int = 1) -> Text { "{(F64(micros) / 1e6).to_fixed(places)}s" }

fn score(micros: Int) -> Text { seconds(micros, 3) }

fn label(ticket: Ticket) -> Text { "pid {ticket.pid} ({ticket.title})" }

fn Survey.slots_text(self) -> Text { "{@held_count} of {@book.agreement.slots} held" }

// Adds up these titles, for the columns from RUNNING to RECENT.
fn Survey.usage_cells(self, titles: [shares.Title]) -> List<Text> {
  running = titles.sum(title => @book.slots_held_by(title.name))
  waiting = @awake.count(ticket => titles.any(title => title.name == ticket.title))
  total = titles.sum(title => @book.account(title.name).total)
  recent = titles.sum(title => @book.account(title.name).recent)
  ["{running}", "{waiting}", seconds(total), seconds(recent)]
}

pub fn Survey.status(self) -> Text {
  all = ranking.standings(@book)
  ranked = ranking.rank(all, @awake)
  var rows: List<List<Text>> = [
    ["NAME", "SHARE", "RUNNING", "WAITING", "TOTAL", "RECENT", "SCORE", "TURN"],
  ]

  for division in @book.agreement.divisions {
    var row: List<Text> = [division.name, "{division.share}"]
    row.append(@usage_cells(division.titles))
    row.push(score(ranking.division_load(@book, division) / division.share))
    rows.push(row)

    for title in division.titles {
      row = ["  {title.name}", "{title.share}"]
      row.append(@usage_cells([title]))
      row.push(score(ranking.title_load(@book, title) / title.share))
      if ranked.find_where(one => one.title == title.name) is some(index) {
        row.push("{index + 1}")
      }

      rows.push(row)
    }
  }

  var text = "slots: {@slots_text()}\n"
  text.add("half-life: {time.format_duration(@book.agreement.half_life)}\n\n")
  text.add(unicode.format_table(rows, [
    :left,
    :right,
    :right,
    :right,
    :right,
    :right,
    :right,
    :right,
  ]))

  var notes = ""
  for run in @book.runs.sorted_by(run => run.slot) {
    length = seconds(@book.recorded.uptime - run.started)
    notes.add("slot {run.slot}: {label(run.ticket)}, charged {length} so far\n")
  }

  if ranking.next_turn(all, @awake) is some(next) { notes.add("next: {label(next)}\n") }
  for ticket in @silent { notes.add("suspended: {label(ticket)}\n") }
  if notes.is_empty() { text } else { "{text}\n{notes}" }
}
