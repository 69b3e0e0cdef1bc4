// Moving a former name's history to the title that has taken its place.
part of ledger

pub table Contest | message: Str {
  still_a_title   | "this name's history can't be taken while it's still a title"
  two_heirs       | "this name's history already goes to another title"
}

// A `formerly` line that's refused. The parser can't tell, since it depends on who has a history.
pub data ContestedName { contest: Contest, line_number: Int }

ContestedName is Shown {
  fn text(self) -> LogLine {
    "line {@line_number}: {system.unquoted_line(@contest.message)}"
  }
}

spec fn has_history(accounts: Map<Text, Account>, name: Text) -> Bool {
  charged(accounts, name) > 0 or remembered(accounts, name) > 0 or last_held_of(accounts, name) > 0
}

// The line asks for a history that another title has a right to, by its own name or by a line.
spec fn is_contested(book: Ledger, former_names: [FormerName], former: FormerName) -> Bool {
  former.name != former.title
    and has_history(book.accounts, former.name)
    and (shares.is_title_in(book.agreement.divisions, former.name) or any other in former_names {
      other.name == former.name and other.title != other.name and other.title != former.title
    })
}

spec fn is_given(former_names: [FormerName], name: Text, title: Text) -> Bool {
  name != title and any former in former_names { former.name == name and former.title == title }
}

// A history goes to the title that has its name as a former one, and otherwise stays.
spec fn goes_to(former_names: [FormerName], name: Text, title: Text) -> Bool {
  is_given(former_names, name, title)
    or (name == title
      and every former in former_names { former.name != name or former.title == name })
}

// These two add up the histories that go to a title.
spec fn total_of(
  entries: [MapEntry<Text, Account>],
  former_names: [FormerName],
  title: Text,
) -> Int {
  entries.sum(past => if goes_to(former_names, past.key, title) { past.value.total } else { 0 })
}

spec fn recent_of(
  entries: [MapEntry<Text, Account>],
  former_names: [FormerName],
  title: Text,
) -> Int {
  entries.sum(past => if goes_to(former_names, past.key, title) { past.value.recent } else { 0 })
}

spec fn last_held_among(
  entries: [MapEntry<Text, Account>],
  former_names: [FormerName],
  title: Text,
) -> Int {
  past = entries.last() else return 0
  earlier = last_held_among(entries[..entries.size - 1], former_names, title)
  if goes_to(former_names, past.key, title) {
    max(earlier, past.value.last_held())
  } else {
    earlier
  }
}

// The title has no history of its own, and its only former name is this one.
spec fn is_only_renamed(book: Ledger, former_names: [FormerName], renamed: FormerName) -> Bool {
  not has_history(book.accounts, renamed.title)
    and every other in former_names { other.title != renamed.title or other.name == renamed.name }
}

// Adds each former name's account to its title's. The account is moved and not copied, so nothing
// is counted twice, however often the same shares are agreed. Put the new shares in force first.
pub fn Ledger.inherit(edit self, former_names: [FormerName]) {
  claim fails == any former in former_names { is_contested(old self, former_names, former) }
  claim if fails { identical(self, old self) }
  claim identical(self, Ledger { ..old self, accounts: @accounts })

  // Each name ends up with just the histories that go to it.
  claim if succeeds {
    every title: Text {
      charged(@accounts, title) == total_of((old @accounts).entry_list(), former_names, title)
        and remembered(@accounts, title)
          == recent_of((old @accounts).entry_list(), former_names, title)
    }
  }

  // It last held a slot when the latest of those did.
  claim if succeeds {
    every title: Text {
      last_held_of(@accounts, title)
        == last_held_among((old @accounts).entry_list(), former_names, title)
    }
  }

  // No use is lost, and none is counted twice.
  claim all_charged(@accounts) == all_charged(old @accounts)
  claim all_remembered(@accounts) == all_remembered(old @accounts)

  // A title that's only renamed has the use that its old name had, which its score comes from.
  claim if succeeds {
    every renamed in former_names {
      if is_only_renamed(old self, former_names, renamed) {
        charged(@accounts, renamed.title) == charged(old @accounts, renamed.name)
          and remembered(@accounts, renamed.title) == remembered(old @accounts, renamed.name)
      }
    }
  }

  heirs = @heirs(former_names)
  entries = @accounts.entry_list()
  var merged = Map<Text, Account>()
  for at, past in entries {
    invariant all_charged(merged) == entries[..at].sum(one => one.value.total)
    invariant all_remembered(merged) == entries[..at].sum(one => one.value.recent)
    invariant every title: Text {
      charged(merged, title) == total_of(entries[..at], former_names, title)
    }

    invariant every title: Text {
      remembered(merged, title) == recent_of(entries[..at], former_names, title)
    }

    invariant every title: Text {
      last_held_of(merged, title) == last_held_among(entries[..at], former_names, title)
    }

    edit account = merged.get_or_insert(heirs.get(past.key) else past.key, Account {})
    account.add(past.value)
  }

  prove every renamed in former_names {
    if is_only_renamed(self, former_names, renamed) {
      total_of(entries, former_names, renamed.title) == charged(@accounts, renamed.name)
        and recent_of(entries, former_names, renamed.title) == remembered(@accounts, renamed.name)
    }
  } by {
    one_history(self, former_names, renamed)
  }

  @accounts = merged
}

// Returns the title that each account moves to. Fails if two titles would both have a right to one.
fn Ledger.heirs(self, former_names: [FormerName]) -> Map<Text, Text> {
  claim fails == any former in former_names { is_contested(self, former_names, former) }
  claim if succeeds {
    every name: Text, title: Text {
      if has_history(@accounts, name) {
        goes_to(former_names, name, title) == ((result.get(name) else name) == title)
      }
    }
  }

  var heirs = Map<Text, Text>()
  for at, former in former_names {
    invariant every name: Text, title: Text {
      (heirs.get(name) == title)
        == (has_history(@accounts, name) and is_given(former_names[..at], name, title))
    }

    invariant every one in former_names[..at] {
      if one.name != one.title and has_history(@accounts, one.name) {
        heirs.get(one.name) == one.title
      }
    }

    prove has_history(@accounts, former.name) == (@account(former.name) != Account {})
    if former.name == former.title or @account(former.name) == Account {} { continue }
    line_number = former.line_number
    if @agreement.has_title(former.name) {
      fail ContestedName { contest: :still_a_title, line_number }
    }

    if heirs.get(former.name) is some(heir) and heir != former.title {
      fail ContestedName { contest: :two_heirs, line_number }
    }

    heirs[former.name] = former.title
  }

  heirs
}

// Only one history goes to a renamed title, so each sum has a single term.
proof fn one_history(book: Ledger, former_names: [FormerName], renamed: FormerName) {
  require former_names.has(renamed)
  claim if is_only_renamed(book, former_names, renamed) {
    total_of(book.accounts.entry_list(), former_names, renamed.title)
        == charged(book.accounts, renamed.name)
      and recent_of(book.accounts.entry_list(), former_names, renamed.title)
        == remembered(book.accounts, renamed.name)
  }

  if not is_only_renamed(book, former_names, renamed) { return }
}
