// The shares that the scenes agree on. Nothing here is checked, so a scene can make bad ones.
import time

// `lines` are the limits and former names that go under it.
pub data Title { name: Text, share: Int, lines: List<Text> = [] }
pub data Division { name: Text, share: Int, lines: List<Text> = [], titles: List<Title> = [] }
pub data Shares { slots: Int = 1, half_life: Duration = 1h, divisions: List<Division> = [] }

pub fn Shares.text(self) -> Text {
  var lines: List<Text> = ["slots {@slots}", "half-life {time.format_duration(@half_life)}"]
  for division in @divisions {
    lines.extend(["division {division.name} {division.share}"] + division.lines)
    for title in division.titles {
      lines.extend(["title {title.name} {title.share}"] + title.lines)
    }
  }

  lines.join("\n")
}

pub fn Shares.division(take self, name: Str, share: Int = 1) -> Shares {
  @divisions.push(Division { name, share })
  self
}

// Adds titles to the last division.
pub fn Shares.titles(take self, names: [Text], share: Int = 1) -> Shares {
  edit division = @divisions.last() else panic("a division comes first")
  for name in names { division.titles.push(Title { name, share }) }
  self
}

// Adds titles that have equal shares. They're sisters, or else each is alone in a division of its
// own name.
pub fn Shares.peers(take self, names: [Text], are_sisters: Bool, share: Int = 1) -> Shares {
  if are_sisters { return @division("news").titles(names, share) }
  var shares = self
  for name in names { shares = shares.division(name, share).titles([name], share) }
  shares
}

// Adds a line under the title of this name, or under the division if there's no such title.
pub fn Shares.under(take self, name: Str, line: Str) -> Shares {
  for edit division in @divisions {
    if edit division.titles.first_where(title => title.name == name) is some(title) {
      title.lines.push(line)
      return self
    }
  }

  edit division = @divisions.first_where(one => one.name == name) else panic("it's listed")
  division.lines.push(line)
  self
}

// Drops a title, and puts another in its place.
pub fn Shares.replaced(take self, from: Str, to: Str) -> Shares {
  for edit division in @divisions {
    for edit title in division.titles {
      if title.name == from { title.name = to }
    }
  }

  self
}

pub fn Shares.renamed(take self, from: Str, to: Str) -> Shares {
  @replaced(from, to).under(to, "formerly {from}")
}

// The shares in README.md's example.
pub fn magazines(slots: Int) -> Shares {
  news = Shares { slots }.division("news", 3).titles(["daily"], 2).titles(["weekly"])
  news.division("home").titles(["gardens"])
}

// The same divisions and titles, with every share 1.
pub fn equal_magazines(slots: Int) -> Shares {
  news = Shares { slots }.division("news").titles(["daily", "weekly"])
  news.division("home").titles(["gardens"])
}

// Returns t1, t2 and so on.
pub fn numbered_titles(count: Size) -> List<Text> { List.filled_by(count, at => "t{at + 1}") }
