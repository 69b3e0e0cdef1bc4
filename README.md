# Fair Turns Among Magazines

`turns` shares a few export slots among divisions and their titles, so that one magazine's thousand
exports don't keep the others waiting all afternoon. You agree on a share for each, and then put
`turns run` in front of every export command. The command waits until a slot is free and its title
is the one that has lately used least for its share.

There's no scheduler to keep running. Each export joins a shared folder, works out the same ranking
from the files there, and takes a locked slot when it's next. It's for one Linux machine.

## Try it

Run this in a shell, from the top of the project. After the build, it takes about six seconds.

    stet build -o tmp/turns
    cd tmp

    cat > shares <<END
    slots 2
    half-life 1h

    division news 3
      title daily 2
      title weekly 1
    division home 1
      title gardens 1
    END
    ./turns agree exports shares

    for page in 1 2 3 4 5 6; do ./turns run exports daily -- sleep 2 & done
    sleep 1
    ./turns run exports gardens -- echo "gardens goes before daily's other four" &
    sleep 0.5
    ./turns status exports
    ./turns why exports $!
    wait

daily submits six exports, and two of them take the slots. gardens comes last, but it has used
nothing, so `status` and `why` both say that it's next, and it gets the first slot that falls free.

| Command | What it does |
|-|-|
| `turns agree FOLDER SHARES` | Sets up the folder, or changes its shares while exports run. Past use is kept. |
| `turns run FOLDER TITLE -- COMMAND...` | Waits for a slot, and runs the command in it. With `--why`, it says why if it has to wait. |
| `turns status FOLDER` | Prints each title's use and score, what's running, and who's next. |
| `turns why FOLDER PID` | Explains where one `turns run` stands. SIGUSR1 has it print that itself. |

`run` exits as its export does. Its own codes are 125 for a failure, 126 if the command can't be
run and 127 if it isn't found. The other commands fail with 1, and a wrong command line gives 2.

For several users, first make a folder that their group can write, with `mkdir -m 2770 FOLDER` and
`chgrp`. What `turns` puts there gets the folder's permissions. They have to trust each other, since
any of them may agree new shares, or submit under any title.

## The shares file

This file has every kind of line.

    # Agreed in January.
    slots 4
    half-life 2h

    division news 3
      at-most 3
      title daily 2
        at-most 2
      title weekend 1
        keep 1
        formerly weekly
        formerly Top 10
    division home 1
      title gardens 1

| Line | What it says | Range |
|-|-|-|
| `slots N` | N exports may run at once. | 1 to 1000 |
| `half-life TIME` | Past use counts half as much after this long, such as `90m` or `2h`. | 1s to 365d |
| `division NAME SHARE` | This division has that share among the divisions. | 1 to 10000 |
| `title NAME SHARE` | This title is in the division above it, and has that share among its sisters there. | 1 to 10000 |
| `at-most N` | The nearest division or title above starts no export while it holds N slots or more. | 1 to 1000 |
| `keep N` | While the nearest division or title above holds fewer than N slots, the rest of them are kept empty for it. | 1 to 1000 |
| `formerly NAME` | The nearest title above, in the same division, takes over that name's history. | |

The file needs `slots` and `half-life`, once each, and at least one title. Indents mean nothing, and
a line that starts with `#` is a comment. Comments, limits and former names belong on lines of their
own. So a `#` after a number is refused, and so is a `division` or `title` line in which a whole
number is followed by `keep`, `at-most` or `formerly`.

A name may have several words, and is matched exactly. It has at most 200 bytes, with no slash or
control character. No two divisions have the same name, and no two titles do, even in different
divisions. A division and a title may share one.

If `agree` refuses the file, it says why and the old shares stay. It also refuses to drop a title
that has exports waiting or running. New shares apply from the next start, and interrupt nothing.

### Caps and kept slots

Shares only decide who gets a slot once it's free, so a title may still have to wait for a long
export to end. `at-most` and `keep` are the limits that prevent that. A division holds all the slots
that its titles do.

A slot is kept even for a title that isn't waiting, and an empty slot isn't charged. A division has
as many kept empty as its own line calls for, or as its titles' lines do together, whichever is
more. Any of its titles may use those beyond the titles' own.

An export that can use a kept slot needs only a free slot, and room under both caps. Any other must
also leave enough free slots for all that's kept empty, and enough room under its division's cap for
what's kept for its sisters. A title that this stops is **held back**, and its exports keep their
places. `status` shows `held` as its turn, and `why` says whose cap or kept slots are in the way.
With no slot free, both judge as if one were.

An export that has a kept slot still goes by the usual ranking. So it can wait some seconds behind a
long line of very short exports that rank ahead of it, since those never fill the other slots.

`agree` refuses a keep above its own cap, titles that keep more than their division's cap, more
slots kept than there are, and limits under which a title couldn't start with nothing running.

### Renaming a title, or folding one into another

When a `formerly` line is agreed, that name's total and recent use are moved to the title and added
to its own. From then on they count in its score and its division's, and fade as usual. In a tie, it
goes by whichever of them held a slot last. It doesn't matter which division the name was in or when
it was dropped. The line can stay, since agreeing again adds nothing more, and removing it doesn't
undo the move. `turns run` only knows the present name.

The name is the rest of the line. `agree` refuses the line if the name is missing or isn't one that
a title could have, or if it has no title above it in its division. But a name with no history adds
nothing and gets no warning, whether it's mistyped or its history has already moved on. So check
`status` afterward.

So that no second counts twice, `agree` refuses to take the history of a name that's still a title,
or to give one history to two titles.

## Who goes next

- A title's **load** is its recent slot time, which halves with each half-life, plus a sixtieth of
  the half-life for each slot that it holds now. That second part is never charged. It only stops
  one title from taking every slot that falls free at once.
- A division's load is the sum of its titles' loads. A **score** is a load divided by the share.
- The next slot goes to the waiting division with the lowest score, to its waiting title with the
  lowest score, and to that title's oldest export. A title that's held back doesn't count as
  waiting.
- When scores tie, one that has never had a slot goes first, and then the one that has gone longest
  without holding one, even across a restart. A division goes by the latest of its titles. Names
  settle what that leaves, and `why` says what settled a tie that a waiter lost.

Running exports are charged about once a second, and when they end. If `turns run` is killed, its
whole export is killed, and is charged through the last moment that was recorded. So one that's
killed in its first second may pay nothing.

## Canceling

SIGINT, SIGTERM, SIGHUP and SIGQUIT take a waiter out of the line. It starts nothing, pays nothing
and ends by that signal. If it's stopped, by Ctrl-Z or SIGSTOP, that happens when it's continued, as
`kill %1` does. Under `nohup`, SIGHUP is ignored.

A waiter checks for signals a last time just after it has locked its slot. **From then on, canceling
comes too late,** even in the instant before the command starts, and even if SIGSTOP holds it there.
The export starts, is passed the signal and is charged. By then `status` shows it in a slot, so a
stopped waiter that `status` doesn't show there can always be canceled.

## If the disk fills

An export that has joined the line outlasts a full disk or a quota. It says so once, keeps its place
and keeps trying. Meanwhile it's passed over, so that an export that has room gets the slot, and
`status` lists it as `no room`. Exports start again within 5 seconds of there being room. One that
can't join the line at all fails at once, with 125.

## If the ledger is damaged

The shares and the history are in the folder's ledger.json. That's damaged if it doesn't parse,
lists a title or a division twice, or has limits that `agree` would refuse. A damaged ledger is
reported and never replaced. **It ends every waiter,** with 125, so their exports have to be
submitted again. So does losing a file in slots/, which makes `status` fail too.

To start afresh, with no history, remove ledger.json and agree again. While any export still holds a
slot, even one beyond the new number, `agree` refuses with 1 and writes no ledger. It works once
they've ended or been killed.

**Nothing else in the folder may be removed while exports run.** Without a ledger, only the files in
slots/ show that they do, and without its file a slot could be given to two at once.

## Where it falls short

- **A long half-life hides the shares at first.** Until some use has built up, the load for a held
  slot outweighs it. Two busy titles with shares of 9 and 1 split two slots evenly for about 20
  minutes with a half-life of 7d, and for about 18 hours with 365d.
- **Many titles fill many slots slowly.** In one trial, 1000 exports of 5s took twice as long on 200
  slots under 100 titles as under one. On 16 slots they took less than a tenth longer.
- **A slot can stay empty for up to a second** after new shares, a kill or a Ctrl-Z, since waiters
  have to look for it.
- **The terminal can kill an export, even one that asks nothing.** One that asks a question there is
  killed, and ends with 137. So is one that sets a terminal mode, or prints after `stty tostop`.
- **The terminal can also stop one.** If another part of a background pipeline asks a question, as
  in `turns run … | asker &`, the whole job stops. It keeps its slot and is charged until it's
  continued or killed.
- **Exports aren't confined.** A helper process called `stet-exec` kills an export whose `turns` has
  died, so don't kill that. The processes that the export had started would run on after its slot
  was freed.

## Upgrading

Let an earlier `turns` finish its exports, and then upgrade everyone who shares the folder together.
It would take a ledger that this one has saved for damaged, or else drop the limits when it saves.

Old folders still work, even with a name that would now be refused, such as `weekly 1 keep`. If the
ledger doesn't say when its titles last held a slot, all those with a total above 0 count as having
last held one together.

## What's proved, and what's only tested

`stet prove --thorough` checks the proofs, which cover every input. They take the system's word for
the time, the locks and the files' contents. They're about one process at a time, and say nothing of
one that panics. `stet test --thorough --scripts` runs the tests, on a simulated machine and with a
thousand real waiters.

**Turns go by the rules above.** It's proved that the next turn goes to the export that "Who goes
next" describes, and that someone gets it whenever an agreed title is waiting and isn't held back.
Everyone picks the same export from the same ledger and waiters, in whatever order they find them. A
title that's already waiting gains nothing by submitting more. If the title that's next goes idle,
the turn stays in its division while a sister could start, and a sister with no history goes before
one that has had a slot. No shares or ledger that's accepted lists a title twice.

That's all about one turn. It's only tested that slot time comes out in the agreed proportions over
hours, that every waiter is found and rightly judged to be awake, suspended or gone, and that the
one that's next asks for its slot promptly.

**Slots and limits are kept to.** It's proved that a slot is only taken for the export that's next,
and only if it was found free and fewer than the agreed number were held. When that export asks,
it's only refused if no slot is free, a lock is busy or a file operation fails. No turn goes beyond
a cap, and limits are refused for just the four faults above. Each start under the present limits
leaves room for all that's kept, and so does each end. So once older exports have ended, a title
that holds fewer slots than it keeps has a free one, and isn't held back.

Whole runs of starts, ends and new limits are only tested. It's also only tested that the locks keep
processes apart and show who's alive, even if an export unlocks or closes the one that it's lent.
That the ledger never lists two exports in a slot is checked whenever it's read, and at every start.

**No second is charged twice.** It's proved that each record charges a title exactly the time since
the last record for each of its exports whose slot is still locked, and nothing else. Until the
machine restarts, the recorded moment never goes back. Recent use never grows by more than the
charge, and the titles that hold slots become the last to have held one. A ledger is only changed
after it has been read under the folder's lock, so nobody's record is undone. A start is saved
before its slot is locked, so a killed export can't seem alive again, and an end is saved before the
slot is unlocked, unless saving fails.

It's only tested that use is recorded each second and at the end, that a charge is added to recent
use, how fast that fades, and that the saved file has what was worked out.

**A rename loses no history.** It's proved that each title ends up with its own use plus that of its
former names, once each, and last held a slot when the latest of them did. Those names are left
with nothing, and every other name keeps what it had. The move is refused just when a name that has
a history is still another title, or is given to two, and then the ledger isn't saved. `agree`
checks for dropped titles before it saves, and only starts afresh if it found no ledger and found
every slot free.

It's only tested that the shares file is read rightly, and that the check finds every dropped title
that still has exports.

**A canceled waiter doesn't run, and a full disk doesn't end one.** It's proved that a waiter only
keeps a slot if it read all its signals after locking it, and none that it ever read canceled it. A
waiter that's in the line never gives up because a write reports a full disk, and trying for room
never locks the folder or saves over the ledger. `status` and `why` never lock the folder or a slot,
or try a waiter's lock before that waiter has it, so a suspended one can't keep an export from
joining.

It's only tested that a canceled waiter gives its slot back uncharged, that every write reports a
lack of room as a full disk, and that a waiter with no room is passed over and later runs just once.

**The rest is only tested.** That includes what the reports print, the arguments, descriptors and
signals that an export gets, and saving through kills, power cuts and a failing disk. The simulation
tries every single fault that it has on three exports that share a slot.

No test uses a real restart, a real full disk or a second user. The scripts in test/ play a quota by
failing real processes' system calls, and sharing between users is only tested by checking the
files' permissions. slow/slots.py fills a thousand slots, and is run by hand.
