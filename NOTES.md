# Notes

## Open questions
- **Is the folder shared between machines?** Taken as no. All exports that share a folder run on one
  machine, whose locks and clock they rely on.
- **Do the people who share it trust each other?** Taken as yes. Anyone who may write the folder may
  agree new shares, or submit under any title.
- **Is a title owed a slot that it isn't asking for?** Taken as no. A free slot goes to whoever is
  waiting, and no export is ever interrupted to make room. So a title that submits one export at a
  time can get less than its share.
- **Should waiters outlast a full disk?** Taken as no. Each fails when its turn comes and its start
  can't be saved, so a short spell can empty a long line. They could instead warn and keep waiting.
- **Has an export failed if processes that it left behind were killed?** Taken as no. It keeps its
  own exit code, though their work is unfinished. It could instead exit with 125.
- **Should a ledger.json that's been edited by hand be checked like the shares?** Taken as no. A
  title that's listed twice there gets both shares. It could instead be reported as damaged.
- **Will exports be running during an upgrade from before slots had byte locks?** Taken as no. One
  that is can keep every free slot empty until it ends. Waiters could instead try the next slot.
- **Does an export have to be confined?** Taken as no, so it can outlast its slot in two ways. If
  its `stet-exec` helper is killed, as by `kill -9 $(pidof turns)`, the processes that it started
  run on. And if it removes both of the locks that it's lent, and its `turns` is killed, it can
  overlap the next export as it dies. Ruling those out would take a control group for each export.

## Rules that must always hold
1. No more exports start than there are slots, and no slot holds two.
2. Everyone who reads the same files picks the same next export: from the division that has used
   least for its share, the title that has used least for its share, and its oldest export.
3. Submitting more exports never increases a title's share.
4. An idle title's share goes to its own division first.
5. A running export is charged as it goes, and a killed one through its last recorded moment.
6. No second of slot time is charged twice.
7. No slot stays empty for an export that was killed or suspended while it waited.

## Other rules
- In the shares, a line that starts with `#` is a comment, and indents mean nothing. A name may have
  several words, and is matched exactly. No two divisions have the same name, and no two titles do,
  even in different divisions.
- A name may have a `#`, but not after a number, so a comment at the end of a line is refused.
- There are 1 to 1000 slots, a share is from 1 to 10000, the half-life is from 1s to 365d, and a
  name has at most 200 bytes, with no slash or control character.
- A title's history follows its name, even to another division, or if it's dropped and comes back.
- New shares are refused if they drop a title that has exports waiting or running.
- With fewer slots, running exports finish, and none starts until there's room under the new number.
- The `--` in `turns run` can be left out, unless the title or the program starts with a dash. All
  that follows the program is the export's own.
- An unknown title or a missing program is refused at once, without waiting.
- A waiter looks for a slot every 25 ms if it's next, and less often further back, down to once a
  second. So a free slot can stay empty for up to a second when the order has just changed, and at
  most about 40 exports of a title start in a second.
- An export is charged for the time that it holds its slot, whether it works, sleeps or fails.
- Waiters rank by the use that was last recorded, so while any is waiting, `status` and `why` show
  that. With nothing waiting or running, `status` fades it to the present.
- Setting the date changes no charge. Use also fades while the machine is off, going by the date.
- SIGINT, SIGTERM, SIGHUP and SIGQUIT take a waiter out of the line. Once its export runs, they're
  passed on to it, and it keeps its slot until it ends. Under `nohup`, SIGHUP is ignored.
- Ctrl-Z suspends a waiter, which is passed over and keeps its place. So is any waiter that has been
  silent for 5 seconds. Ctrl-Z doesn't suspend an export that holds a slot.
- Ctrl-Z takes up to half a second if the folder is busy, and a SIGCONT just before or after it
  cancels it. One that comes in the very instant that the waiter stops has to be sent again.
- A `turns` that's frozen by SIGSTOP keeps its locks: its slot, or the folder if it was changing the
  ledger. Others wait for those until it's continued or killed. An export that ends meanwhile waits
  10 seconds for the folder, and is then charged as if it had been killed.
- While a message from `turns` is held up by a full pipe, it records nothing and passes no signal
  on. Its next record makes up for that.
- An export has its caller's streams and descriptors, but if the input is a terminal, it gets an
  empty one.
- It also gets one of its slot's locks, at the first descriptor from 3 that its caller isn't using.
  Closing or unlocking that doesn't free the slot or stop the charge. The lock can't go past
  descriptor 19, or past one such as /dev/null or a folder, so it replaces that one, with a warning.
- An export that asks a question on the terminal is killed. Processes that an export leaves behind
  keep its slot for up to 5 seconds, and are then killed. Both get a warning. But under a wrapper
  that the terminal can't stop, such as `timeout`, a question just waits, and keeps the slot.
- An export that was started by a `turns` from before slots had byte locks counts as killed, so it's
  charged no further. Nothing else starts in its slot, and waiters may stall until it ends.
- If the ledger can't be saved, a running export goes on with a warning, and the next record makes
  up for it. A waiter that can't record its start fails without running.
- A damaged ledger is reported and never replaced. To start afresh, remove ledger.json and agree
  again.
