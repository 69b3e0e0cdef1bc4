# Notes

## Open questions
None.

## Rules that must always hold
1. No more exports start than there are slots, no slot holds two, and none starts beyond its title's
   cap or its division's.
2. Everyone who reads the same files picks the same next export. Of the titles that aren't held
   back, it's from the division that has used least for its share, the title that has used least
   for its share, and its oldest export. A tie goes to the one that has gone longer without a slot,
   and only then by name. So of two sisters that could start, one that has never had a slot goes
   before one that has. An export that has a kept slot goes by this ranking too.
3. Submitting more exports never increases a title's share, and no title gets two shares, however
   the ledger was written.
4. An idle title's share goes to its own division first, as far as the limits let its sisters start.
5. A running export is charged as it goes, and a killed one through its last recorded moment.
6. No second of slot time is charged twice, or counts for two titles. So `agree` refuses
   `formerly NAME` if NAME has any history, and is still a title in the same shares or is under two
   titles.
7. No slot stays empty while the limits allow it to a waiter that's awake and has room on the disk,
   even if those ahead of it were killed or suspended, or can't save.
8. A spell with no room on the disk loses no export that's in the line, and each still runs just
   once.
9. Once the exports that began before the limits have ended, a title that holds fewer slots than it
   keeps never waits for an export to end.
10. A title that's only renamed, with `formerly`, has the score that it would have had under its old
    name, and counts as having held a slot when that did.
11. Shares that are refused change nobody's history.
12. A waiter that's canceled while it's suspended never starts its export, and pays nothing.
13. Starting afresh never forgets an export that's running.

## Other rules

### Shares and names
- Without `keep`, a title isn't owed a slot that it isn't asking for. A free slot goes to whoever is
  waiting, so a title that submits one export at a time can get less than its share.
- A slot is kept for a title or a division, and not for an export. So it stays empty even if their
  waiters are suspended or have no room, or the division has no titles.
- With fewer slots, none starts until there's room under the new number.
- Any spaces between the words of a name count as one. A name may have a `#` that doesn't follow a
  number. So a remark on a `formerly` line is taken as part of the name, unless that ends in one.
- A number that's refused before `keep`, `at-most` or `formerly` may have a sign, and be of any
  size. A `formerly` line may still give such a name, so that a title that has one can be renamed.
- If the limits have several faults, `agree` reports one: a bad line, or else a keep above a cap, or
  else too many kept, or else a title that couldn't start.
- A title's history follows its name, even to another division, or if it's dropped and comes back,
  until a `formerly` line moves it. To reuse a former name, agree the rename first, and then add the
  new title and remove the line.
- A `formerly` line that's repeated under one title counts once, and one that gives the title's own
  name adds nothing.

### Charges and reports
- An export is charged for the time that it holds its slot, whether it works, sleeps or fails.
- Setting the date changes no charge. Use also fades while the machine is off, going by the date.
- A title has had a slot once its start is in the ledger, even if it's never charged. A waiter that
  backs out at the last moment takes its start off again, unless it can't save. A killed export held
  its slot until its last recorded moment. Two titles that hold slots now are level in a tie.
- Waiters rank by the use that was last recorded, so while any is waiting, `status` and `why` show
  that. With nothing waiting or running, `status` fades it to the present.
- If several limits hold an export back, `why` gives the first of: its title's cap, its division's
  cap, what's kept for its sisters under that cap, and all that's kept empty. For other exports, it
  leaves held-back titles out of those that are ahead.
- If a ledger lists a title or a division twice, the message gives that name.

### Waiting
- An unknown title or a missing program is refused at once, without waiting.
- A waiter looks for a slot every 25 ms if it's next, and less often further back, down to once a
  second. So at most about 40 exports of a title start in a second.
- It also looks as often as it would if the running exports had ended, and as often as one that's
  next if its title or division has limits and holds a slot. Where more than 8 titles or divisions
  may be next in one of those ways, they look less often, by 25 ms for each further 8. In the first
  way, a title whose export began in the last second only counts others like it.
- Ctrl-Z suspends a waiter, which is passed over and keeps its place. So is any waiter that has been
  silent for 5 seconds.
- Ctrl-Z takes up to half a second if the folder is busy, and a SIGCONT just before or after it
  cancels it. One that comes in the very instant that the waiter stops has to be sent again.

### Running
- The `--` in `turns run` can be left out, unless the title or the program starts with a dash. All
  that follows the program is the export's own.
- An export has its caller's streams and descriptors, but if the input is a terminal, it gets an
  empty one.
- It isn't started quite as a shell would start it. A script with no `#!` line fails with 126,
  variables that start with `STET_` are removed, and under `nohup` the export itself doesn't ignore
  SIGHUP, though it does outlive the terminal.
- It also gets one of its slot's locks, at the first descriptor from 3 that its caller isn't using.
  The lock can't go past descriptor 19, or past one such as /dev/null or a folder, so it replaces
  that one, with a warning.
- Closing or unlocking that lock doesn't free the slot or stop the charge. But an export that
  removes its byte lock too, with fcntl, and whose `turns` is then killed, can overlap the next
  export for the moment that it takes to die.
- An export that's passed a signal keeps its slot until it ends. So one that's stopped keeps its
  slot and is charged, even after SIGTERM to its `turns`. Ctrl-Z doesn't suspend an export that
  holds a slot.
- Processes that an export leaves behind keep its slot for up to 5 seconds, and are then killed,
  though it keeps its own exit code. That gets a warning, as does a kill for using the terminal.
  Under a wrapper that the terminal can't stop, such as `timeout`, a question just waits, and keeps
  the slot.
- A `turns` that's frozen by SIGSTOP keeps its locks: its slot, or the folder if it was changing the
  ledger. Others wait for those until it's continued or killed. An export that ends meanwhile waits
  10 seconds for the folder, and is then charged as if it had been killed.
- While a message from `turns` is held up by a full pipe, it records nothing and passes no signal
  on. Its next record makes up for that.

### A full or failing disk
- If the ledger can't be saved, a running export goes on with a warning, and the next record makes
  up for it. One that ends before then is charged as if it had been killed, so an export whose user
  runs out of quota can be free.
- A waiter that has no room isn't charged. Its one warning, on standard error, covers however many
  spells it waits through. `status` lists it after any suspended ones, and `why` says that it has no
  room. If it can't write to its ticket either, it may show as suspended.
- Such a waiter tries every 2 seconds to save a copy of the ledger, as .trial, and removes it. When
  one first runs short, all the others try too, so a slot can stay empty for about 2 seconds. One
  that's killed as it tries leaves a hidden file, whose name later tries use again.
- Exports may start out of order in the 5 seconds after there's room again.
- A waiter that can't save its start for any reason but a lack of room fails at once, and doesn't
  run.
