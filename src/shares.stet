// The agreed shares, and the file in which people write them.
import json { Json }
import system
import time

const max_slots = 1000      // Each slot is a file that waiters keep trying.
const max_share = 10_000    // This is enough for hundredths of a percent.
const max_name_bytes = 200  // A title has to fit in the name of a ticket's file.

pub type Slot = Int where 1 <= it <= max_slots
pub type Share = Int where 1 <= it <= max_share
pub type Limit = Int where 1 <= it <= max_slots
pub type HalfLife = time.Seconds where 1s <= it <= 8760h

pub data Title { name: Text, share: Share, keep: Limit? = none, at_most: Limit? = none }

pub data Division {
  name: Text,
  share: Share,
  keep: Limit? = none,
  at_most: Limit? = none,
  titles: List<Title> = [],
}

// `slots` is how many there are, and they're numbered from 1.
pub data Agreement { slots: Slot, half_life: HalfLife, divisions: List<Division> }

pub Agreement is Json

// A `formerly` line, which gives the history of `name` to `title`.
pub data FormerName { name: Text, title: Text, line_number: Int }

// What a file of shares says. Former names do their work as it's agreed, so they aren't saved.
pub data Proposal { agreement: Agreement, former_names: List<FormerName> }

// No two divisions have the same name, and no two titles do. A title that was listed twice would
// have two shares, and the ranking tells divisions apart by name.
pub spec fn has_distinct_names(divisions: [Division]) -> Bool {
  every at, one in divisions {
    every other_at, other in divisions {
      (one.name != other.name or at == other_at) and every place, title in one.titles {
        every other_place, other_title in other.titles {
          title.name != other_title.name or (at == other_at and place == other_place)
        }
      }
    }
  }
}

// Returns a name that two divisions have, or two titles.
pub fn Agreement.repeated_name(self) -> Text? {
  claim (result is none) == has_distinct_names(@divisions)

  var divisions = Set<Text>(), titles = Set<Text>()
  for at, division in @divisions {
    // The sets hold just the names so far, and none of those has been repeated.
    invariant has_distinct_names(@divisions[..at])
    invariant every name: Text {
      divisions.has(name) == any one in @divisions[..at] { one.name == name }
    }

    invariant every name: Text { titles.has(name) == is_title_in(@divisions[..at], name) }

    if divisions.has(division.name) { return division.name }
    divisions.add(division.name)
    for place, title in division.titles {
      invariant every name: Text {
        titles.has(name)
          == (is_title_in(@divisions[..at], name)
            or any one in division.titles[..place] { one.name == name })
      }

      invariant every index, one in division.titles[..place] {
        not is_title_in(@divisions[..at], one.name)
          and every other in division.titles[..index] { other.name != one.name }
      }

      if titles.has(title.name) { return title.name }
      titles.add(title.name)
    }
  }

  none
}

pub spec fn is_title_in(divisions: [Division], name: Text) -> Bool {
  any division in divisions {
    any title in division.titles { title.name == name }
  }
}

pub fn Agreement.find_title(self, name: Str) -> (Division, Title)? {
  for division in @divisions {
    if division.titles.first_where(title => title.name == name) is some(title) {
      return (division, title)
    }
  }

  none
}

pub fn Agreement.has_title(self, name: Str) -> Bool {
  @divisions.any(division => division.titles.any(title => title.name == name))
}

pub table Mistake    | message: Str {
  unknown_line       | "expected slots, half-life, division, title, keep, at-most or formerly"
  bad_slots          | "the slots have to be a whole number from 1 to 1000"
  bad_half_life      | "the half-life has to be from 1s to 365d, such as 90m or 2h"
  repeated_setting   | "this is set twice"
  bad_share          | "expected a name, and then a share from 1 to 10000"
  bad_name           | "a name can't have a slash or a control character, or be over 200 bytes"
  late_comment       | "a comment has to be on a line of its own"
  late_setting       | "keep, at-most or formerly belongs on a line of its own"
  repeated_name      | "this name is used twice"
  title_comes_first  | "a title has to come after its division"
  bad_limit          | "a limit has to be a whole number from 1 to 1000"
  limit_comes_first  | "a limit has to come after its division or title"
  no_former_name     | "expected the name that the title had"
  former_comes_first | "a former name has to come after its title"
  no_slots           | "there's no line for the slots, such as: slots 4"
  no_half_life       | "there's no line for the half-life, such as: half-life 2h"
  no_titles          | "there are no titles"
}

// `line_number` is none if the mistake is something that the file lacks.
pub data BadShares { mistake: Mistake, line_number: Int? = none }

BadShares is Shown {
  fn text(self) -> LogLine {
    message = system.unquoted_line(@mistake.message)
    if @line_number is some(number) { "line {number}: {message}" } else { message }
  }
}

// What has been read so far.
data Draft {
  slots: Slot? = none,
  half_life: HalfLife? = none,
  divisions: List<Division> = [],
  former_names: List<FormerName> = [],
}

pub fn parse(text: Str) -> Proposal {
  claim if succeeds { has_distinct_names(result.agreement.divisions) }

  var draft = Draft {}
  for index, line in text.trim_prefix("\u{feff}").lines() {
    words = line.words().list()
    if words.is_empty() or words[0].starts_with("#") { continue }
    line_number = index + 1
    draft.add_line(words, line_number) catch mistake { fail BadShares { mistake, line_number } }
  }

  slots = draft.slots else fail BadShares { mistake: :no_slots }
  half_life = draft.half_life else fail BadShares { mistake: :no_half_life }
  if draft.divisions.all(division => division.titles.is_empty()) {
    fail BadShares { mistake: :no_titles }
  }

  agreement = Agreement { slots, half_life, divisions: draft.divisions }
  Proposal { agreement, former_names: draft.former_names }
}

fn Draft.add_line(edit self, words: [Str], line_number: Int) {
  proved require has_distinct_names(@divisions)
  claim has_distinct_names(@divisions)

  match words {
    ["slots", ..] => {
      if @slots is not none { fail Mistake.repeated_setting }
      [_, count] = words else fail Mistake.bad_slots
      @slots = Slot.of(count.to_int() else fail Mistake.bad_slots) else fail Mistake.bad_slots
    }
    ["half-life", ..] => {
      if @half_life is not none { fail Mistake.repeated_setting }
      [_, length] = words else fail Mistake.bad_half_life
      duration = time.parse_duration(length) else fail Mistake.bad_half_life
      @half_life = HalfLife.of(duration) else fail Mistake.bad_half_life
    }
    ["division", ..] => {
      (name, share) = name_and_share(words[1..])
      if @divisions.any(division => division.name == name) { fail Mistake.repeated_name }
      @divisions.push(Division { name, share })
    }
    ["title", ..] => {
      (name, share) = name_and_share(words[1..])
      if @divisions.any(division => division.titles.any(title => title.name == name)) {
        fail Mistake.repeated_name
      }

      edit division = @divisions.last() else fail Mistake.title_comes_first
      division.titles.push(Title { name, share })
    }
    ["keep" | "at-most", ..] => {
      edit division = @divisions.last() else fail Mistake.limit_comes_first
      if edit division.titles.last() is some(title) {
        set_limit(words, edit title.keep, edit title.at_most)
      } else {
        set_limit(words, edit division.keep, edit division.at_most)
      }
    }
    ["formerly", ..] => {
      division = @divisions.last() else fail Mistake.former_comes_first
      title = division.titles.last() else fail Mistake.former_comes_first
      @former_names.push(FormerName {
        name: former_name(words[1..]),
        title: title.name,
        line_number,
      })
    }
    else => fail Mistake.unknown_line
  }
}

fn set_limit(words: [Str], edit keep: Limit?, edit at_most: Limit?) {
  [kind, count] = words else fail Mistake.bad_limit
  edit limit = if kind == "keep" { keep } else { at_most }
  if limit is not none { fail Mistake.repeated_setting }
  limit = Limit.of(count.to_int() else fail Mistake.bad_limit) else fail Mistake.bad_limit
}

// The last word is the share, so a name may have several.
fn name_and_share(words: [Str]) -> (Text, Share) {
  if has_comment(words.join(" ")) { fail Mistake.late_comment }
  if has_setting(words) { fail Mistake.late_setting }
  if words.size < 2 { fail Mistake.bad_share }
  number = words[words.size - 1].to_int() else fail Mistake.bad_share
  share = Share.of(number) else fail Mistake.bad_share
  name = words[..words.size - 1].join(" ")
  check_name(name)
  (name, share)
}

fn former_name(words: [Str]) -> Text {
  if words.is_empty() { fail Mistake.no_former_name }
  name = words.join(" ")
  if has_comment(name) { fail Mistake.late_comment }
  check_name(name)
  name
}

fn check_name(name: Str) {
  if name.size > max_name_bytes or name.chars.any(c => c == '/' or c.is_unsafe_to_print()) {
    fail Mistake.bad_name
  }
}

// A name may have these words, but after a number they'd seem to follow the share. A former name
// isn't held to this, so that a title that was agreed with such a name can be renamed.
fn has_setting(words: [Str]) -> Bool {
  any at in 1..words.size {
    is_whole_number(words[at - 1]) and words[at] is "keep" | "at-most" | "formerly"
  }
}

// It may have a sign, as a share may, and be of any size.
fn is_whole_number(word: Str) -> Bool {
  digits = word.strip_prefix("+") else word.trim_prefix("-")
  not digits.is_empty() and digits.bytes.all(byte => byte.is_digit())
}

// A name may have a #, but one that follows a number would seem to begin a comment after the share.
fn has_comment(text: Str) -> Bool {
  parts = text.split('#').list()
  parts[..parts.size - 1].any(part => part.words().last()?.to_int() is not none)
}
