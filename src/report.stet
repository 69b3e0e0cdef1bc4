// What `status` and `why` print. They rank with the same functions as the waiters do.
import time
import unicode
import ./ledger { Ledger, Ticket, slots_held_by }
import ./limits
import ./ranking { Rank, Standing }
import ./shares
import ./usage { Instant }

// `awake`, `silent` and `no_room` are the living waiters, oldest first.
pub data Survey {
  book: Ledger,
  now: Instant,
  held_count: Size,
  awake: List<Ticket> = [],
  silent: List<Ticket> = [],
  no_room: List<Ticket> = [],
}

fn seconds(micros: Int, places: Int = 1) -> Text { "{(F64(micros) / 1e6).to_fixed(places)}s" }

fn score(micros: Int) -> Text { seconds(micros, 3) }

fn label(ticket: Ticket) -> Text { "pid {ticket.pid} ({ticket.title})" }

fn Survey.slots_text(self) -> Text { "{@held_count} of {@book.agreement.slots} held" }

fn Survey.charge_text(self, run: ledger.Run) -> Text {
  "charged {seconds(@book.recorded.uptime - run.started)} so far"
}

pub fn Survey.status(self) -> Text {
  text = "{@settings()}\n{@usage_table()}"
  notes = @notes()
  if notes.is_empty() { text } else { "{text}\n{notes}" }
}

// The lines above the table.
fn Survey.settings(self) -> Text {
  var text = "slots: {@slots_text()}\n"
  text.add("half-life: {time.format_duration(@book.agreement.half_life)}\n")
  for division in @book.agreement.divisions {
    text.add(limits_line("division {division.name}", division.keep, division.at_most))
    for title in division.titles {
      text.add(limits_line("title {title.name}", title.keep, title.at_most))
    }
  }

  text
}

fn limits_line(owner: Str, keep: shares.Limit?, at_most: shares.Limit?) -> Text {
  var parts = List<Text>()
  if keep is some(count) { parts.push("keep {count}") }
  if at_most is some(count) { parts.push("at-most {count}") }
  if parts.is_empty() { "" } else { "{owner}: {parts.join(", ")}\n" }
}

fn Survey.usage_table(self) -> Text {
  all = ranking.standings(@book, @held_count)
  ranked = ranking.rank(all, @awake)
  title_scores = Map.of(all, one => (one.title.name, one.title.score))
  division_scores = Map.of(all, one => (one.division.name, one.division.score))
  var rows: List<List<Text>> = [
    ["NAME", "SHARE", "RUNNING", "WAITING", "TOTAL", "RECENT", "SCORE", "TURN"],
  ]

  for division in @book.agreement.divisions {
    // A division that has no titles has no standing, and no load.
    division_score = division_scores.get(division.name) else 0
    rows.push(@row(division.name, division.share, division.titles, division_score))
    for title in division.titles {
      var row = @row("  {title.name}", title.share, [title], title_scores[title.name])
      if @turn_cell(ranked, title.name) is some(turn) { row.push(turn) }
      rows.push(row)
    }
  }

  unicode.format_table(rows, [:left, :right, :right, :right, :right, :right, :right, :right])
}

// The columns up to SCORE, for a title or for a division of these titles.
fn Survey.row(self, name: Str, share: Int, titles: [shares.Title], own_score: Int) -> List<Text> {
  running = titles.sum(title => slots_held_by(@book.runs, title.name))
  waiting = @awake.count(ticket => titles.any(title => title.name == ticket.title))
  total = titles.sum(title => @book.account(title.name).total)
  recent = titles.sum(title => @book.account(title.name).recent)
  [name, "{share}", "{running}", "{waiting}", seconds(total), seconds(recent), score(own_score)]
}

// Returns none if the title isn't waiting.
fn Survey.turn_cell(self, ranked: [Standing], title: Str) -> Text? {
  if ranked.find_where(one => one.title.name == title) is some(index) { return "{index + 1}" }
  if @awake.any(ticket => ticket.title == title) { "held" } else { none }
}

// The lines below the table.
fn Survey.notes(self) -> Text {
  var notes = ""
  for run in @book.runs.sorted_by(run => run.slot) {
    notes.add("slot {run.slot}: {label(run.ticket)}, {@charge_text(run)}\n")
  }

  if ranking.next_turn(@book, @held_count, @awake) is some(next) {
    notes.add("next: {label(next)}\n")
  }

  for ticket in @silent { notes.add("suspended: {label(ticket)}\n") }
  for ticket in @no_room { notes.add("no room: {label(ticket)}\n") }
  notes
}

// Explains where the export with this pid stands. Several containers may each have that pid, and
// then each is explained. Returns none if there's no such export.
pub fn Survey.explain(self, pid: Int) -> Text? {
  var parts = List<Text>()
  for run in @book.runs.filter(run => run.ticket.pid == pid) {
    parts.push("{label(run.ticket)} is running in slot {run.slot}, {@charge_text(run)}.\n")
  }

  passed_over = "It keeps its place, but is passed over for now."
  for ticket in @silent.filter(ticket => ticket.pid == pid) {
    parts.push("{label(ticket)} is suspended. {passed_over}\n")
  }

  for ticket in @no_room.filter(ticket => ticket.pid == pid) {
    parts.push("{label(ticket)} is waiting for room on the disk. {passed_over}\n")
  }

  for ticket in @awake.filter(ticket => ticket.pid == pid) { parts.push(@explain_wait(ticket)) }
  if parts.is_empty() { none } else { parts.join("\n") }
}

fn Survey.explain_wait(self, ticket: Ticket) -> Text {
  (division, title) = @book.agreement.find_title(ticket.title)
    else return "{label(ticket)} is about to give up, since its title has no agreed share.\n"

  // A waiter may have joined since the clock was read.
  waited = "{label(ticket)} has waited {seconds(max(@now.uptime - ticket.arrived, 0))}"
  earlier = @awake.count(other => other.title == ticket.title and other < ticket)
  line = "line: {earlier.with_noun("earlier export", "earlier exports")} of {title.name} waiting"
  if @obstacle(division, title) is some(obstacle) {
    return "{waited}, and is held back by {obstacle}.\nslots: {@slots_text()}\n{line}\n"
  }

  ranked = ranking.rank(ranking.standings(@book, @held_count), @awake)
  own = ranked.first_where(one => one.title.name == title.name) else panic("its title is waiting")
  next = ranking.next_turn(@book, @held_count, @awake) else panic("this export is waiting")

  var divisions_ahead = List<Rank>(), titles_ahead = List<Rank>()
  for other in ranked.filter(other => other < own) {
    if other.division == own.division {
      titles_ahead.push(other.title)
    } else {
      divisions_ahead.push_unique(other.division)
    }
  }

  """
    {waited}, and {if next == ticket { "it" } else { label(next) }} is next.
    slots: {@slots_text()}
    division: {division.name} scores {score(own.division.score)} = {@working(division.titles, division.share)}
      {position(divisions_ahead, own.division, "the divisions that are waiting")}
    title: {title.name} scores {score(own.title.score)} = {@working([title], title.share)}
      {position(titles_ahead, own.title, "the titles that are waiting in {division.name}")}
    {line}

    """
}

// Says whose cap or kept slots hold this title back, if any do.
fn Survey.obstacle(self, division: shares.Division, title: shares.Title) -> Text? {
  match limits.access(@book.runs, @book.agreement, @held_count, division, title) {
    :title_kept | :division_kept | :spare => none
    :title_cap => "the cap on title {title.name}"
    :division_cap => "the cap on division {division.name}"
    :sisters_kept =>
      "what's kept for {@keepers([division])} under the cap on division {division.name}"
    :others_kept => "what's kept for {@keepers(@book.agreement.divisions)}"
  }
}

fn Survey.keepers(self, divisions: [shares.Division]) -> Text {
  divisions.flat_map(division => limits.keepers(@book.runs, division)).join(", ")
}

// Shows the sum behind a score.
fn Survey.working(self, titles: [shares.Title], share: Int) -> Text {
  recent = score(titles.sum(title => @book.account(title.name).recent))
  running = titles.sum(title => slots_held_by(@book.runs, title.name))
  "({recent} recent use + {running} running x {seconds(ranking.advance(@book))}) / share {share}"
}

fn position(ahead: [Rank], own: Rank, rivals: Str) -> Text {
  if ahead.is_empty() { return "first among {rivals}" }
  listed = ahead.map(rival => "{rival.name} ({lead(rival, own)})")
  "behind {listed.join(", ")}"
}

// Says what puts the rival ahead.
fn lead(rival: Rank, own: Rank) -> Text {
  if rival.score != own.score { return score(rival.score) }
  if rival.last_held == own.last_held { return "a tie, settled by name" }
  if rival.last_held == usage.never_held { return "a tie, settled by its never having had a slot" }
  "a tie, settled by its having gone longer without a slot"
}
