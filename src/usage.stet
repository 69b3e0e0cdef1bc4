// The time, and how a title's use of the slots fades as it passes.
import json { Json }
import ./shares { HalfLife }

pub type Micros = Int where it >= 0

// A reading of the machine's clocks. Slot time is measured by `uptime`, which nobody can set. The
// date only says how long the machine was off.
pub data Instant { boot: Text, uptime: Micros, date: Moment }

// Puts the moments at which slots were held in order. It's a count and not a time, so a restart or
// a wrong date can't upset it.
pub type Tick = Int where it >= 0

pub const never_held: Tick = 0

// `total` is all the slot time that a title has been charged, and `recent` is what hasn't faded.
// Read `saved_last_held` through `last_held`.
pub data Account { total: Micros = 0, recent: Micros = 0, saved_last_held: Tick = never_held }

pub Instant is Json
pub Account is Json { saved_last_held as "held_at" }

// When the title last held a slot. Older ledgers don't have that, so all the titles that they
// charged share the first tick.
pub fn Account.last_held(self) -> Tick {
  if @total > 0 { max(@saved_last_held, 1) } else { @saved_last_held }
}

// Adds another history to this one.
pub fn Account.add(edit self, other: Account) {
  claim @total == old @total + other.total and @recent == old @recent + other.recent
  claim @last_held() == max((old self).last_held(), other.last_held())

  @total += other.total
  @recent += other.recent

  // The saved ticks are enough. `last_held` only raises one if its total is above 0, and the sum of
  // the totals is above 0 just when either of them is.
  @saved_last_held = max(@saved_last_held, other.saved_last_held)
}

pub fn Instant.since(self, earlier: Instant) -> Micros {
  if @boot == earlier.boot { return max(@uptime - earlier.uptime, 0) }

  // The date may be wrong, but the restart alone was `uptime` ago.
  max((@date - earlier.date).micros(), @uptime)
}

// Returns what's left of some use after `elapsed`.
pub fn faded(used: Micros, elapsed: Micros, half_life: HalfLife) -> Micros {
  claim result <= used
  claim if elapsed == 0 { result == used }

  if elapsed == 0 { return used }
  at_most(used, F64(used) * (-F64(elapsed) / mean_life(half_life)).exp())
}

// Returns what's left of a slot's last `elapsed`, whose start has faded more than its end. So it
// makes no difference how often an export is charged.
pub fn faded_run(elapsed: Micros, half_life: HalfLife) -> Micros {
  claim result <= elapsed

  life = mean_life(half_life)
  at_most(elapsed, -life * (-F64(elapsed) / life).expm1())
}

fn mean_life(half_life: HalfLife) -> F64 { F64(half_life.micros()) / F64(2).ln() }

// Rounds down, so that all use fades to nothing. Only a float's error could pass `limit`.
fn at_most(limit: Micros, amount: F64) -> Micros { amount.to_int_clamped(0, limit) }
