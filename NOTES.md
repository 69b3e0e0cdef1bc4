# Notes

## Open questions
None.

## Rules that must always hold
1. No more exports start than there are slots, and no slot holds two.
2. Everyone who reads the same files picks the same next export. Of the titles that aren't held
   back, it's from the division that has used least for its share, the title that has used least
   for its share, and its oldest export. A tie goes to the one that has gone longer without a slot,
   and only then by name. An export that has a kept slot goes by this ranking too.
3. Submitting more exports never increases a title's share.
4. An idle title's share goes to its own division first, as far as the limits let its sisters start.
5. A running export is charged as it goes, and a killed one through its last recorded moment.
6. No second of slot time is charged twice, or counts for two titles.
7. No slot stays empty for an export that was killed or suspended while it waited.
8. A spell with no room on the disk loses no export that's in the line, and each still runs just
   once.
9. No slot stays empty for a waiter that can't save, while another can.
10. No title gets two shares, however the ledger was written.
11. No export starts beyond its title's cap or its division's.
12. Once the exports that began before the limits have ended, a title that holds fewer slots than it
    keeps never waits for an export to end.
13. No slot stays empty while the limits allow it to a waiter that's awake and has room on the disk.
14. A title that's only renamed, with `formerly`, has the score that it would have had under its old
    name, and counts as having held a slot when that did.
15. Shares that are refused change nobody's history.
16. Of two sisters that could start, one that has never had a slot goes before one that has.
17. A waiter that's canceled while it's suspended never starts its export, and pays nothing.
18. Starting afresh never forgets an export that's running.
19. `agree` refuses `formerly NAME` if NAME has any history, and is still a title in the same shares
    or is under two titles.

## Other rules
- The people who share a folder trust each other. Anyone who may write it may agree new shares, or
  submit under any title.
- Without `keep`, a title isn't owed a slot that it isn't asking for. A free slot goes to whoever is
  waiting, and no export is interrupted, so a title that submits one export at a time can get less
  than its share.
- A slot is kept for a title or a division, and not for an export. So it stays empty even if their
  waiters are suspended or have no room, or the division has no titles.
- In the shares, a line that starts with `#` is a comment, and indents mean nothing. A name may have
  several words, and is matched exactly. No two divisions have the same name, and no two titles do,
  even in different divisions.
- A name may have a `#`, but not after a number, so a comment at the end of a line is refused. But
  `formerly` has no number, so a remark there is taken as part of the name, unless the name ends in
  a number.
- A number that's refused before `keep`, `at-most` or `formerly` may have a sign, and be of any
  size. A `formerly` line may still give such a name, so that a title that has one can be renamed.
- There are 1 to 1000 slots, a share is from 1 to 10000, the half-life is from 1s to 365d, and a
  name has at most 200 bytes, with no slash or control character.
- If the limits have several faults, `agree` reports one: a bad line, or else a keep above a cap, or
  else too many kept, or else a title that couldn't start.
- If several limits hold an export back, `why` gives the first of: its title's cap, its division's
  cap, what's kept for its sisters under that cap, and all that's kept empty. For other exports, it
  leaves held-back titles out of those that are ahead.
- A title has had a slot once its start is in the ledger, even if it's never charged. A waiter that
  backs out at the last moment takes its start off again, unless it can't save. A killed export held
  its slot until its last recorded moment. Two titles that hold slots now are level in a tie.
- A title's history follows its name, even to another division, or if it's dropped and comes back,
  until a `formerly` line moves it. The old name then has none, so agreeing the same shares again
  adds nothing, and removing the line gives nothing back.
- To reuse a former name, agree the rename first, and then add the new title and remove the line.
- A `formerly` line that's repeated under one title counts once, and one that gives the title's own
  name adds nothing. As in a title's name, any spaces between words count as one.
- New shares are refused if they drop a title that has exports waiting or running.
- With fewer slots, running exports finish, and none starts until there's room under the new number.
- The `--` in `turns run` can be left out, unless the title or the program starts with a dash. All
  that follows the program is the export's own.
- An unknown title or a missing program is refused at once, without waiting.
- A waiter looks for a slot every 25 ms if it's next, and less often further back, down to once a
  second. So a free slot can stay empty for up to a second after new shares, a kill or a Ctrl-Z, but
  not at every turn. At most about 40 exports of a title start in a second.
- A waiter also looks as often as it would if the running exports had ended. But if more than 8
  titles hold slots, that's slowed by 25 ms for each further 8. For a title whose export began in
  the last second, only others like it count.
- A title or a division that has limits may be next whenever one of its own exports ends, so it
  looks as often as one that's next. But if more than 8 of those have exports running, they look
  less often, by 25 ms for each further 8, down to once a second.
- An export is charged for the time that it holds its slot, whether it works, sleeps or fails.
- Waiters rank by the use that was last recorded, so while any is waiting, `status` and `why` show
  that. With nothing waiting or running, `status` fades it to the present.
- Setting the date changes no charge. Use also fades while the machine is off, going by the date.
- An export that's passed a signal keeps its slot until it ends.
- Ctrl-Z suspends a waiter, which is passed over and keeps its place. So is any waiter that has been
  silent for 5 seconds. Ctrl-Z doesn't suspend an export that holds a slot.
- Ctrl-Z takes up to half a second if the folder is busy, and a SIGCONT just before or after it
  cancels it. One that comes in the very instant that the waiter stops has to be sent again.
- A `turns` that's frozen by SIGSTOP keeps its locks: its slot, or the folder if it was changing the
  ledger. Others wait for those until it's continued or killed. An export that ends meanwhile waits
  10 seconds for the folder, and is then charged as if it had been killed.
- While a message from `turns` is held up by a full pipe, it records nothing and passes no signal
  on. Its next record makes up for that.
- An export has its caller's streams and descriptors, but if the input is a terminal, it gets an
  empty one.
- It also gets one of its slot's locks, at the first descriptor from 3 that its caller isn't using.
  Closing or unlocking that doesn't free the slot or stop the charge. The lock can't go past
  descriptor 19, or past one such as /dev/null or a folder, so it replaces that one, with a warning.
- An export that asks a question on the terminal is killed. Processes that an export leaves behind
  keep its slot for up to 5 seconds, and are then killed, though it keeps its own exit code. Both
  get a warning. But under a wrapper that the terminal can't stop, such as `timeout`, a question
  just waits, and keeps the slot.
- If the ledger can't be saved, a running export goes on with a warning, and the next record makes
  up for it. One that ends before then is charged as if it had been killed.
- Once an export has joined the line, a full disk or a quota never makes it give up, whichever write
  fails. It keeps its place and keeps trying, and isn't charged. It says so on standard error, just
  once however many spells it waits through.
- A waiter that has no room is passed over, as a suspended one is. `status` lists it as `no room`,
  after any suspended ones, and `why` says so too. If it can't write to its ticket either, it may
  show as suspended.
- Such a waiter tries every 2 seconds to save a copy of the ledger, as .trial, and removes it. When
  one first runs short, all the others try too, so a slot can stay empty for about 2 seconds. One
  that's killed as it tries leaves a hidden file, whose name later tries use again.
- Within 5 seconds of there being room, exports start again. They may be out of order until then.
- An export that can't join the line fails at once. So does a waiter that can't save its start for
  any reason but a lack of room. Neither runs.
- A ledger in which two titles or two divisions have the same name is damaged, and the message gives
  that name. A division and a title may share one.
