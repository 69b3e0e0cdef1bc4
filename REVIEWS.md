# Reviews

## 2027-01-08, at abf0cf7

Tried on the built program: odd names, half-lives and line ends; arguments, descriptors and limits
passed to an export; signals to a waiter and to its group; nested and piped `turns run`; links; a
ledger that's cut short or removed while in use; chains of `formerly`; 10,000 titles; and long lines
of short exports. 650 exports through random kills and 55 renames kept to their slots and caps, and
those that weren't killed all succeeded. No restart, real full disk or second user was tried.

### Bugs

**1. While other titles wait, the slot stands empty for up to a second after each of a title's short
exports. 28 seconds of work took 208.**

    shares() {
      printf 'slots %s\nhalf-life 1h\ndivision news 1\ntitle pages 1\n' $1
      seq -f 'title t%g 1' 40
    }
    shares 40 > s; turns agree f s
    for i in $(seq 40); do turns run f t$i sleep 30 & done; wait  # 30s of history for each sister
    shares 1 > s; turns agree f s
    turns run f pages sleep 3 & sleep 1                           # holds the slot as the line forms
    for i in $(seq 200); do turns run f pages sleep 0.1 & done
    for i in $(seq 40); do turns run f t$i sleep 0.1 & done
    time wait

Right: a little over 30s. pages has used least throughout, so each of its exports is next when the
last one ends, and NOTES.md's rule 13 says that no slot stays empty for it. With no sisters waiting,
the same 200 take 26s. NOTES.md allows a second "when the order has just changed", but here it's
lost at every turn, to one magazine's page exports, which is the case that SPEC.md opens with.

Seen: 208s, and 61s with only 10 sisters waiting. `status` shows `slots: 0 of 1 held` and
`next: pid … (pages)`. The order and the charges are right. With 40 exports of pages, which take 5s
alone, one slot took 40s, two took 22s and four took 9s.

**2. Suspended waiters slow the title that's next just as much.** There's one slot, and pages has
used more than 40 sisters. Each sister has one waiter, suspended by SIGTSTP. pages has 40 exports of
`sleep 0.1`.

Right: about 5s. No slot stays empty for a suspended export (rule 7), and a waiter that's next looks
every 25 ms. pages is the only title that's awake, so the order never changes.

Seen: 40s, with the slot in use for 4s of that. With 10 suspended sisters, it took 12s.

### For the owner to decide

All of these were seen. Most follow from what README.md or NOTES.md says.

- **A long half-life hides the shares for a while.** With two slots, shares of 9 and 1, and both
  titles always waiting, the first 20s went 33:4 with a half-life of 10s, 26:10 with 1h, and 18:17
  with 7d. By README.md's formula, the even split lasts about 20 minutes at 7d and 18 hours at 365d.
- **A slip in `formerly` is silent.** `formerly weekly # note` is agreed and moves nothing. So is
  `formerly weekly` once that history has moved on to weekend, and weekend is the one being renamed.
  The title then starts from 0, as in the ticket's complaint.
- **A limit on its title's line renames the title.** `title weekly 1 keep 1` is agreed as a title
  called "weekly 1 keep", with no limit, and weekly is dropped.
- **Starting afresh forgets running exports.** After removing ledger.json and agreeing again, as
  NOTES.md advises for a damaged one, they go uncharged, and a title with `at-most 1` ran two at
  once. Removing slots/1 and agreeing again likewise put two exports in the only slot.
- **A damaged ledger ends the waiters,** with 125, so their exports have to be submitted again.
- **An export that's killed in its first second can be free.** Five whose `turns` was killed at
  0.85s were charged nothing.
- **An export that's stopped keeps its slot,** and is charged, even after SIGTERM to its `turns`.
- **`3>/dev/null` is replaced by the slot's lock,** with a warning, so an export's `echo >&3` fails.
- **Killing `stet-exec` frees the slot** while the export's child runs on.
