# Fair Turns Among Magazines

`turns` shares a few export slots among divisions and their titles, so that one magazine's thousand
exports don't keep the others waiting all afternoon. There's no scheduler. Each export joins a shared
folder, works out the same ranking from the files there, and takes a locked slot when it's next.
It's for one Linux machine.

## Try it

    stet build -o tmp/turns
    cd tmp

    cat > shares <<END
    slots 2
    half-life 1h

    division news 3
      title daily 2
      title weekly 1
    division home 1
      title gardens 1
    END
    ./turns agree exports shares

    for page in 1 2 3 4 5 6; do ./turns run exports daily -- sleep 2 & done
    sleep 1
    ./turns run --why exports gardens -- echo "gardens goes before daily's other four" &
    sleep 0.5
    ./turns status exports
    ./turns why exports $!
    wait

| Command | What it does |
|-|-|
| `turns agree FOLDER SHARES` | Sets up the folder, or changes its shares while exports run. Past use is kept. |
| `turns run FOLDER TITLE -- COMMAND...` | Waits for a slot, and runs the command in it. With `--why`, it says why if it has to wait. |
| `turns status FOLDER` | Prints each title's use and score, what's running, and who's next. |
| `turns why FOLDER PID` | Explains where one `turns run` stands. SIGUSR1 has it print that itself. |

`run` exits as its export does. Its own codes are 125 for a failure, 126 if the command can't be
run and 127 if it isn't found. The other commands fail with 1, and a wrong command line gives 2.

For several users, first make a folder that their group can write, with `mkdir -m 2770 FOLDER` and
`chgrp`. What `turns` puts there gets the folder's permissions.

## Who goes next

- A title's **load** is its recent slot time, which halves with each half-life, plus a sixtieth of
  the half-life for each slot that it holds now. That second part is never charged. It only stops
  one title from taking every slot that falls free at once.
- A division's load is the sum of its titles' loads. A **score** is a load divided by the share.
- The next slot goes to the waiting division with the lowest score, to its waiting title with the
  lowest score, and to that title's oldest export. A title that's held back by the limits below
  doesn't count as waiting.
- When scores tie, one that has never had a slot goes first, and then the one that has gone longest
  without holding one. A division goes by the latest of its titles. Names settle what that leaves,
  and `why` says what settled a tie that a waiter lost.

When a title last held a slot is part of its history, and outlasts a restart. In a folder that an
earlier `turns` saved, all titles with a total above 0 count as having last held one together.
That `turns` takes the ledger for damaged once this one has saved it, so let its exports finish
before you upgrade, and upgrade everyone who shares the folder.

Running exports are charged about once a second, and when they end. If `turns run` is killed, its
whole export is killed, and is charged through the last moment that was recorded. That's done by a
helper process called `stet-exec`, so don't kill that. Exports aren't confined, so the processes
that one had started would then run on after its slot was freed.

## Canceling

SIGINT, SIGTERM, SIGHUP and SIGQUIT take a waiter out of the line. It starts nothing, pays nothing
and ends by that signal. If it's stopped, by Ctrl-Z or SIGSTOP, that happens when it's continued, as
`kill %1` does. Under `nohup`, SIGHUP is ignored.

A waiter checks for signals a last time just after it has locked its slot. **From then on, canceling
comes too late,** even in the instant before the command starts, and even if SIGSTOP holds it there.
The export starts, is passed the signal and is charged. By then `status` shows it in a slot, so a
stopped waiter that `status` doesn't show there can always be canceled.

## Caps and kept slots

Shares only decide who gets a slot once it's free. Two more lines set limits on the nearest
`division` or `title` above them. N is from 1 to 1000, and a division holds all that its titles do.

    division news 3
      at-most 3
      title daily 2
        at-most 2
      title weekly 1
        keep 1

- `at-most N` is a cap: it starts no export while it holds N slots or more.
- `keep N`: while it holds fewer than N slots, the difference is kept empty for it, even if it isn't
  waiting. An empty slot isn't charged. A division has as many kept empty as its own line calls for,
  or as its titles' lines do together, whichever is more. Any of its titles may use those beyond the
  titles' own.

An export that can use a kept slot needs only a free slot, and room under both caps. Any other must
also leave enough free slots for all that's kept empty, and enough room under its division's cap for
what's kept for its sisters. A title that this stops is **held back**, and its exports keep their
places. `status` shows `held` as its turn, and `why` says whose cap or kept slots are in the way.
With no slot free, both judge as if one were.

An export that has a kept slot still goes by the usual ranking. So it can wait some seconds behind a
long line of very short exports that rank ahead of it, since those never fill the other slots.

`agree` refuses a keep above its own cap, titles that keep more than their division's cap, more
slots kept than there are, and limits under which a title couldn't start with nothing running. A
ledger that has such limits is damaged.

A limit belongs on a line of its own, so `agree` also refuses a `division` or `title` line in which
a whole number is followed by `keep`, `at-most` or `formerly`. A folder that already has such a name
still works.

New limits apply from the next start, and interrupt nothing. A `turns` from before there were limits
drops them when it saves the ledger, so let any of those finish before you agree on limits.

## Renaming a title, or folding one into another

A `formerly` line gives another name's history to the nearest `title` above it in its division.

    title weekend 1
      formerly weekly
      formerly Top 10

When the shares are agreed, that name's total and recent use are moved to the title and added to its
own. From then on they count in its score and its division's, and fade as usual. In a tie, it goes
by whichever of them held a slot last. It doesn't matter which division the name was in or when it
was dropped, and one with no history adds nothing. The line can stay, since agreeing again adds
nothing more. Removing it doesn't undo the move.

The name is the rest of the line, and is matched exactly, so check `status` afterward for a slip.
`turns run` only knows the present name, and the old one can't be dropped while it has exports.

`agree` refuses the line if the name is missing or isn't one that a title could have, or if it has
no title above it in its division. So that no second counts twice, it also refuses to take the
history of a name that's still a title, or to give one history to two titles.

## If the disk fills

An export that has joined the line outlasts a full disk or a quota. It says so once, keeps its place
and keeps trying. Meanwhile it's passed over, so that an export that has room gets the slot, and
`status` lists it as `no room`. Exports start again within 5 seconds of there being room. One that
can't join the line at all fails at once, with 125.

## Starting afresh

A damaged ledger is reported and never replaced. To start afresh, with no history, remove
ledger.json and agree again. While any export still holds a slot, even one beyond the new number,
`agree` refuses with 1 and writes no ledger. It works once they've ended or been killed.

**Nothing else in the folder may be removed while exports run.** Without a ledger, only the files in
slots/ show that they do, and without its file a slot could be given to two at once.

## How sure it is

**Proved of the ranking,** for any ledger and any waiters (src/fairness.stet):
- The next turn goes to the lowest-scoring division and title that are waiting and aren't held back,
  with ties settled as above, and to that title's oldest export. Someone gets it whenever an agreed
  title is waiting and isn't held back.
- It never goes to a title that has had a slot while a sister that could start has no history.
- It never goes to a title that's at its cap, or whose division is.
- It's the same export in whatever order the waiters are found, and whether all of them are ranked,
  as in `status` and `why`, or only each title's oldest, as when a slot is taken.
- Submitting more exports for a title that's already waiting never changes which title is next.
- If the title that would be next goes idle while a sister is waiting and isn't held back, the turn
  stays in their division.

These rely on no two titles or divisions having the same name, which is proved of all shares that
are agreed and every ledger that's read.

They say who gets one turn, and not how soon. That slot time comes out in the agreed proportions
over hours is only tested.

**Proved of the limits** (src/limits.stet and src/kept.stet):
- Limits are refused for just the four faults under "Caps and kept slots". No shares that are agreed
  have one, and nor does any ledger that's read.
- Exports that start under the present limits always leave room for all that's kept.
- So once the exports from before those limits have ended, a title that holds fewer slots than it
  keeps has a free slot and isn't held back. It may still wait for titles that rank ahead to start.

Leaving room is proved for one start or end at a time. Whole runs of starts, ends and new limits are
only tested.

**Proved of the ledger's arithmetic:**
- Each time that use is recorded, a title is charged exactly the time since the last record for each
  of its exports whose slot is still locked. It pays nothing for others, or for one that ran before
  a restart.
- No second is charged twice: until the machine restarts, the recorded moment never goes back, and
  no record charges more time than the held slots had. Recent use never grows by more than that.
- Each start and each record marks the titles that hold slots as later than all others, and leaves
  the others as they were.
- A slot is only offered if it wasn't found locked, and fewer than the agreed number were.

**Proved of former names** (src/inheritance.stet):
- Each title ends up with the total and recent use of its former names, once each, added to its own.
  It last held a slot when the latest of them all did. Those names are left with no history, and
  every other name keeps what it had.
- No use is lost or counted twice: the sums over all names stay the same.
- A title that had no history, and has one former name, gets exactly that name's total and recent
  use, which is what its score comes from.
- The move is refused just when a name that has a history is still another title, or is given to
  two. `agree` then leaves the ledger as it was.

Reading the `formerly` lines, and that a bad one changes nothing, are only tested. `agree` is proved
to check for dropped titles before it saves, but that the check finds every title that still has
exports is only tested.

**Proved of the order in which each `turns` works:**
- It only changes a ledger that it read after locking the folder, and only starts one afresh if it
  found none, and found every slot in slots/ free.
- It reads the clock before it looks at the slots, and looks at every slot that's agreed or in use.
- It only takes a slot for the export that's next, among the waiters that it found awake and not
  short of room after locking the folder. Once that export asks, it's only refused if no slot is
  free, a lock is busy or a file operation fails.
- A waiter only keeps a slot if it read all its signals after locking it, and no signal that it ever
  read canceled it. That it otherwise gives the slot back uncharged is only tested.
- A waiter that's in the line never gives up because a write reports a full disk. Trying whether
  there's room again never locks the folder or saves over the ledger.
- It saves an export's start before it locks the slot, so a killed export can't seem to be alive
  again. When it records an export's end, it saves before it unlocks the slot, unless saving fails.
- Gathering a report never locks the folder or a slot, and nobody tries a waiter's lock before that
  waiter has it. So a suspended `status` or `why` can't keep an export from joining.

These proofs stop at the system: they take its word for the time, the locks and the files' contents.
They're about one process at a time, and say nothing of one that panics. They show when it saves.
That what it saves has the charges, marks and moved histories above is only tested.

**Checked at run time:** the ledger never lists two exports in a slot. That's checked whenever it's
read, and whenever an export starts.

**Only tested:**
- That the locks keep processes apart and show who's alive, even if an export unlocks or closes the
  one that it's lent. One that removes its byte lock too, with fcntl, and whose `turns` is then
  killed, can overlap the next export for the moment that it takes to die.
- That every waiter is found, and is rightly judged to be awake, suspended or gone.
- That the waiter that's next does ask for its slot, even behind a thousand that are held back.
- That it asks promptly, so that short exports follow each other while others wait or are suspended.
  A slot can stay empty for up to a second after new shares, a kill or a Ctrl-Z.
- That an export's use is recorded each second, and when it ends.
- That every write reports a lack of room as a full disk, and that a waiter with no room is passed
  over, isn't charged, and runs just once when there's room.
- That an export gets its arguments and its caller's descriptors unchanged.
- Signals, and saving through kills, power cuts and a failing disk. `stet test --thorough` tries
  every single fault that the simulation has for three exports that share a slot.
- That a charge is added to recent use, which the ranking goes by, and the rate at which that fades.
- The rest of reading the shares, and what the reports print.

The tests run on a simulated machine, and with a thousand real waiters. The simulation leaves out
Ctrl-Z, the lock that an export inherits and a quota for one user, so the scripts in test/ try those
on real processes. They play a quota by failing those processes' system calls, and no real disk is
filled. slow/slots.py fills a thousand slots, and is run by hand. Sharing a folder between users is
only tested by checking the files' permissions.
