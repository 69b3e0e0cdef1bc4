// The line of waiting exports. Each has a file in waiting/, named for its ticket, which it keeps
// locked and in which it keeps writing the time. Joining doesn't lock the folder, so a thousand
// exports can arrive at once without holding up those that are running.
part of folder

const stamp_bytes = 20
pub const stamp_interval = 1s

// A waiter that's suspended keeps its lock, so only its silence shows that it can't take a slot.
const silence_limit = 5s

pub type Presence = awake | no_room | silent | gone

// A waiter's own hold on its ticket. Dropping it leaves a file that others will clear away.
pub type Place {
  pub readonly ticket: Ticket,
  file: io.File,
  stamped: Micros?,
  is_listed: Bool = true,  // false once `file` is known to have been cleared away
  pub readonly has_room: Bool = true,
  room_checked: Micros = 0,
  alarm: io.File? = none,
}

fn ticket_file(ticket: Ticket) -> Text { "waiting/{ticket.arrived}-{ticket.pid}-{ticket.title}" }

fn parse_ticket(name: Str) -> Ticket? {
  (arrived, some(rest)) = name.cut('-') else return none
  (pid, some(title)) = rest.cut('-') else return none
  Ticket { arrived: try Micros.of(try arrived.to_int()), pid: try pid.to_int(), title }
}

pub fn SharedFolder.join(self, title: Str) -> Place {
  @hold(Ticket { arrived: machine.uptime(), pid: Process.pid(), title })
}

fn SharedFolder.hold(self, take ticket: Ticket) -> Place {
  // A stamp shows that the waiter has its lock, and will never wait for it again.
  claim before stamp(_) { io.File.lock returned _ }

  file = @top.open_to_write(ticket_file(ticket), durable: false)
  stamped = {
    @open_up(file)
    file.lock()
    stamp(file)
  } catch e {
    @clear_away(ticket)
    fail e
  }

  Place { ticket, file, stamped }
}

fn stamp(file: io.File) -> Micros {
  now = machine.uptime()
  file.write_at(0, now.zero_pad(stamp_bytes))
  now
}

fn SharedFolder.stay_awake(self, edit place: Place) {
  if place.stamped is some(last) and machine.uptime() - last < stamp_interval.micros() / 2 {
    return
  }

  if place.is_listed and @top.exists(ticket_file(place.ticket)) {
    place.stamped = stamp(place.file)
  } else {
    // It may have been cleared away in the instant before its first stamp.
    place.is_listed = false
    place = @hold(copy place.ticket)
  }
}

// Has others pass this waiter over from now until its next `stay_awake`.
pub fn Place.fall_silent(edit self) {
  @file.write_at(0, " ".repeat(stamp_bytes)) catch io.Error { reason: :full, .. } {
    @note_room(false)
  }

  @stamped = none
  @alarm = none
}

// If the file can't be removed, no harm is done: it counts for nothing once it's unlocked.
pub fn SharedFolder.clear_away(self, ticket: Ticket) {
  @top.remove(ticket_file(ticket), durable: false) catch _ {}
}

// Returns every ticket that has a file, oldest first, whether or not its waiter is alive.
pub fn SharedFolder.tickets(self) -> List<Ticket> {
  claim if succeeds { result.is_sorted() }

  @top.list_names("waiting").filter_map(name => parse_ticket(name)).sorted()
}

pub fn SharedFolder.presence(self, ticket: Ticket) -> Presence {
  // So that being suspended here holds nobody up, it only tries the lock of a stamped ticket.
  claim before io.File.lock(_, _, _) { io.File.read_exact returned some(_) }

  file = @top.open(ticket_file(ticket)) catch e {
    if e.reason is :missing { return :gone }
    if e.reason is :denied { return :silent }  // Its owner hasn't opened it up yet.
    fail e
  }

  written = file.read_exact(0, stamp_bytes) else return :gone
  if not is_locked(file) { return :gone }
  stamped = written.to_int() else return :silent
  if stamped <= machine.uptime() - silence_limit.micros() { return :silent }
  if byte_lock.is_held(file) { :no_room } else { :awake }
}

// Owners lock exclusively and this tries a shared lock, so those who ask don't fool each other.
fn is_locked(file: io.File) -> Bool {
  file.lock(0s, shared: true) catch io.Error { reason: :busy, .. } { return true }
  file.unlock()
  false
}

// `fronts` has each title's oldest waiter that's awake, which is all that the ranking needs. `gone`
// has the dead tickets that were passed on the way to those, and `passed_over` the living ones.
pub data Line { fronts: List<Ticket> = [], gone: List<Ticket> = [], passed_over: List<Ticket> = [] }

spec fn is_covered(ticket: Ticket, fronts: [Ticket]) -> Bool {
  ranking.is_behind_a_front(ticket, fronts)
    or SharedFolder.presence(ticket: ticket) returned :no_room | :silent | :gone
}

pub fn SharedFolder.line(self) -> Line {
  // These are the fronts that `the_fronts_give_the_same_turn` asks for, of the waiters that weren't
  // found to be out of room, silent or gone.
  claim if succeeds {
    every front in result.fronts { SharedFolder.presence(ticket: front) returned :awake }
  }

  claim if succeeds {
    any SharedFolder.tickets(_) returned found {
      every ticket in found { is_covered(ticket, result.fronts) }
    }
  }

  // Only a ticket that was found to be gone is given to be cleared away.
  claim if succeeds {
    every ticket in result.gone { SharedFolder.presence(ticket: ticket) returned :gone }
  }

  var line = Line {}
  listed = @tickets()
  for at, ticket in listed {
    invariant every front in line.fronts { listed[..at].has(front) }
    invariant every passed in listed[..at] { is_covered(passed, line.fronts) }

    if line.fronts.any(front => front.title == ticket.title) { continue }
    match @presence(ticket) {
      :awake => line.fronts.push(ticket)
      :gone => line.gone.push(ticket)
      :no_room | :silent => line.passed_over.push(ticket)
    }
  }

  line
}

// Looks at every waiter, for a report. It changes nothing.
pub fn SharedFolder.survey(self) -> report.Survey {
  // It takes no lock that anyone could be waiting for.
  claim never uses io.File.lock except [SharedFolder.presence]
  claim io.Folder.lock never called and slot_lock.acquire never called

  // If anyone is waiting, a report ranks by the very ledger that `reserve_slot` would.
  claim if succeeds and not result.awake.is_empty() {
    last SharedFolder.look returned seen and identical(result.book, seen.book)
  }

  view = @look()
  var survey = report.Survey { book: view.book, now: view.now, held_count: view.held.size }
  for ticket in @tickets() {
    if view.book.runs.any(run => run.ticket == ticket) { continue }
    match @presence(ticket) {
      :awake => survey.awake.push(ticket)
      :no_room => survey.no_room.push(ticket)
      :silent => survey.silent.push(ticket)
      :gone => {}
    }
  }

  // Nobody records while nothing is running, but use still fades. Waiters rank by what was
  // recorded, though, and rounding the faded use could put them in another order.
  if view.book.runs.is_empty() and survey.awake.is_empty() {
    survey.book.record(view.now, view.held)
  }

  survey
}

// Has this process say where it stands, on standard error. A failure doesn't cost it its place.
pub fn SharedFolder.explain_self(self) {
  survey = @survey() catch e { return Log.line("turns: can't explain: {e}") }
  io.print_error((survey.explain(Process.pid()) else "turns: rejoining the line").trim_end())
}
