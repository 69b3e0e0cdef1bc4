// Which exports hold the slots, and what each title has been charged.
//
// All running exports are charged together, up to one recorded moment. So whoever records next
// charges only the time since then, whichever process that is.
part inheritance

import json { Json }
import system
import ./shares { Agreement, FormerName, Slot }
import ./usage { Account, Instant, Micros }

// One export. `arrived` is the machine's uptime when it joined.
pub data Ticket { arrived: Micros, pid: Int, title: Text }
pub data Run { slot: Slot, ticket: Ticket, started: Micros }

// A title that's dropped from the agreement keeps its account, in case it comes back or another
// inherits it. `passed_over` is a hint that only pace.stet reads.
pub type Ledger {
  pub readonly agreement: Agreement,
  pub readonly recorded: Instant,
  pub readonly runs: List<Run> = [],
  pub readonly accounts: Map<Text, Account> = Map(),
  pub readonly passed_over: Map<Text, Micros> = Map(),
}
  // No slot holds two exports.
  // allow(slow-guard): there's one run for each of a few slots
  claim every run in @runs { @runs.count(other => other.slot == run.slot) == 1 }

pub Ticket is Ordered
pub Ledger is Json { is_saved = true }

pub fn Ledger.new(agreement: Agreement, now: Instant) -> Ledger {
  proved require shares.has_distinct_names(agreement.divisions)

  Ledger { agreement, recorded: now }
}

pub fn Ledger.account(self, title: Str) -> Account { @accounts.get(title) else Account {} }

pub fn slots_held_by(runs: [Run], title: Str) -> Size {
  runs.count(run => run.ticket.title == title)
}

spec fn charged(accounts: Map<Text, Account>, title: Text) -> Int {
  if accounts.get(title) is some(account) { account.total } else { 0 }
}

spec fn remembered(accounts: Map<Text, Account>, title: Text) -> Int {
  if accounts.get(title) is some(account) { account.recent } else { 0 }
}

// `Account.last_held` as README.md defines it, apart from the code that works it out.
pub spec fn last_held_of(accounts: Map<Text, Account>, title: Text) -> Int {
  if accounts.get(title) is some(account) {
    max(account.saved_last_held, min(account.total, 1))
  } else {
    0
  }
}

// The titles that hold slots have become later than any title was, and the rest are as they were.
spec fn is_last_held_updated(
  accounts: Map<Text, Account>,
  before: Map<Text, Account>,
  runs: [Run],
) -> Bool {
  every title: Text {
    if runs.any(run => run.ticket.title == title) {
      every other: Text { last_held_of(accounts, title) > last_held_of(before, other) }
    } else {
      last_held_of(accounts, title) == last_held_of(before, title)
    }
  }
}

spec fn all_charged(accounts: Map<Text, Account>) -> Int {
  accounts.values().sum(account => account.total)
}

spec fn all_remembered(accounts: Map<Text, Account>) -> Int {
  accounts.values().sum(account => account.recent)
}

// Forgets the exports that were killed. `held` lists the slots that are locked, and `boot` names
// the machine's present run.
pub fn Ledger.drop_killed(edit self, boot: Str, held: [Slot]) {
  claim @runs == (old @runs).filter(run => boot == @recorded.boot and held.has(run.slot))
  claim identical(self, Ledger { ..old self, runs: @runs })

  is_same_boot = boot == @recorded.boot
  @runs.retain(run => is_same_boot and held.has(run.slot))
}

// Fades past use, and charges the exports that still hold their slots. `held` has to be found
// after `now` is read, so that those slots were held for all the time that's charged.
pub fn Ledger.record(edit self, now: Instant, held: [Slot]) {
  claim @runs == (old @runs).filter(run => now.boot == old @recorded.boot and held.has(run.slot))
  claim @agreement == old @agreement

  // Each export that's still running is charged from the last recorded moment to this one, and
  // nothing else is charged.
  claim every title: Text {
    charged(@accounts, title) - charged(old @accounts, title)
      == @runs.count(run => run.ticket.title == title) * (@recorded.uptime - old @recorded.uptime)
  }

  // All titles together never pay for more time than the held slots had, and nobody's recent use
  // grows by more than they pay.
  claim all_charged(@accounts) - all_charged(old @accounts)
    <= held.size * max(now.uptime - old @recorded.uptime, 0)
  claim every title: Text {
    remembered(@accounts, title) - remembered(old @accounts, title)
      <= charged(@accounts, title) - charged(old @accounts, title)
  }

  // The recorded moment never goes back over time that has been charged.
  claim @recorded.boot == now.boot
  claim if now.boot == old @recorded.boot {
    @recorded.uptime == max(now.uptime, old @recorded.uptime)
  }

  claim if now.boot != old @recorded.boot or now.uptime >= old @recorded.uptime {
    is_last_held_updated(@accounts, old @accounts, @runs)
  }

  @drop_killed(now.boot, held)
  proof pigeonhole(@runs, run => run.slot, held)
  if now.boot == @recorded.boot and now.uptime < @recorded.uptime { return }
  elapsed = now.since(@recorded)
  update_last_held(edit @accounts, @runs)
  fade(edit @accounts, elapsed, @agreement.half_life)
  charge(edit @accounts, @runs, elapsed, @agreement.half_life)
  @recorded = now
}

fn update_last_held(edit accounts: Map<Text, Account>, runs: [Run]) {
  claim is_last_held_updated(accounts, old accounts, runs)
  claim all_charged(accounts) == all_charged(old accounts)
  claim every title: Text {
    charged(accounts, title) == charged(old accounts, title)
      and remembered(accounts, title) == remembered(old accounts, title)
  }

  latest = latest_last_held(accounts)
  for at, run in runs {
    invariant every title: Text {
      last_held_of(accounts, title)
        == if runs[..at].any(one => one.ticket.title == title) {
          latest + 1
        } else {
          last_held_of(old accounts, title)
        }
    }

    edit account = accounts.get_or_insert(run.ticket.title, Account {})
    account.saved_last_held = latest + 1
  }
}

fn latest_last_held(accounts: Map<Text, Account>) -> usage.Tick {
  claim every title: Text { last_held_of(accounts, title) <= result }

  accounts.values().map(account => account.last_held()).max() else usage.never_held
}

fn fade(edit accounts: Map<Text, Account>, elapsed: Micros, half_life: shares.HalfLife) {
  claim every title: Text {
    last_held_of(accounts, title) == last_held_of(old accounts, title)
  }

  claim all_charged(accounts) == all_charged(old accounts)
  claim every title: Text {
    charged(accounts, title) == charged(old accounts, title)
      and remembered(accounts, title) <= remembered(old accounts, title)
  }

  for _, edit account in accounts {
    account.recent = usage.faded(account.recent, elapsed, half_life)
  }
}

fn charge(
  edit accounts: Map<Text, Account>,
  runs: [Run],
  elapsed: Micros,
  half_life: shares.HalfLife,
) {
  claim all_charged(accounts) == all_charged(old accounts) + runs.size * elapsed
  claim every title: Text {
    charged(accounts, title) - charged(old accounts, title)
      == runs.count(run => run.ticket.title == title) * elapsed
  }

  claim every title: Text {
    remembered(accounts, title) - remembered(old accounts, title)
      <= charged(accounts, title) - charged(old accounts, title)
  }

  claim every title: Text {
    if last_held_of(old accounts, title) > 0 or not runs.any(run => run.ticket.title == title) {
      last_held_of(accounts, title) == last_held_of(old accounts, title)
    }
  }

  recent = usage.faded_run(elapsed, half_life)
  for run in runs {
    edit account = accounts.get_or_insert(run.ticket.title, Account {})
    account.total += elapsed
    account.recent += recent
  }
}

// If the slots were cut, an export that's left in a higher one still counts against the new number.
pub fn Ledger.free_slot(self, held: [Slot]) -> Slot? {
  claim if result is some(slot) {
    slot <= @agreement.slots and not held.has(slot) and held.size < @agreement.slots
  }

  claim if result is none and held.size < @agreement.slots {
    every slot in 1..=@agreement.slots { held.has(slot) }
  }

  if held.size >= @agreement.slots { return none }
  for slot in 1..=@agreement.slots {
    if not held.has(slot) { return slot }
  }

  none
}

// The export is charged from the recorded moment, so record first.
pub fn Ledger.start(edit self, slot: Slot, ticket: Ticket) {
  require @runs.all(run => run.slot != slot)
  claim @runs == old @runs + [Run { slot, ticket, started: @recorded.uptime }]
  claim identical(self, Ledger { ..old self, runs: @runs, accounts: @accounts })

  // It has had a slot, even if it's killed before it's charged anything.
  claim is_last_held_updated(@accounts, old @accounts, @runs)
  claim every title: Text {
    charged(@accounts, title) == charged(old @accounts, title)
      and remembered(@accounts, title) == remembered(old @accounts, title)
  }

  @runs.push(Run { slot, ticket, started: @recorded.uptime })
  update_last_held(edit @accounts, @runs)
}

// Notes when each title's newest of these waiters arrived. They have to be oldest first.
pub fn Ledger.pass_over(edit self, tickets: [Ticket]) {
  claim identical(self, Ledger { ..old self, passed_over: @passed_over })

  @passed_over = Map.of(tickets, ticket => (ticket.title, ticket.arrived))
}

// The export has been charged up to the recorded moment, so record first.
pub fn Ledger.finish(edit self, ticket: Ticket) {
  claim @runs == (old @runs).filter(run => run.ticket != ticket)
  claim identical(self, Ledger { ..old self, runs: @runs })

  @runs.retain(run => run.ticket != ticket)
}

// Use has faded by the old half-life up to the recorded moment, so record first.
pub fn Ledger.agree(edit self, agreement: Agreement) {
  proved require shares.has_distinct_names(agreement.divisions)
  claim identical(self, Ledger { ..old self, agreement })

  @agreement = agreement
}
