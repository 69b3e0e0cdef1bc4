# Reviews

## 2027-01-08, at abf0cf7

Tried on the built program: odd names, half-lives and line ends; arguments, descriptors and limits
passed to an export; signals to a waiter and to its group; nested and piped `turns run`; links; a
ledger that's cut short or removed while in use; chains of `formerly`; 10,000 titles; and long lines
of short exports. 650 exports through random kills and 55 renames kept to their slots and caps, and
those that weren't killed all succeeded. No restart, real full disk or second user was tried.

### Bugs

**1. While other titles wait, the slot stands empty for up to a second after each of a title's short
exports. 28 seconds of work took 208.**

    shares() {
      printf 'slots %s\nhalf-life 1h\ndivision news 1\ntitle pages 1\n' $1
      seq -f 'title t%g 1' 40
    }
    shares 40 > s; turns agree f s
    for i in $(seq 40); do turns run f t$i sleep 30 & done; wait  # 30s of history for each sister
    shares 1 > s; turns agree f s
    turns run f pages sleep 3 & sleep 1                           # holds the slot as the line forms
    for i in $(seq 200); do turns run f pages sleep 0.1 & done
    for i in $(seq 40); do turns run f t$i sleep 0.1 & done
    time wait

Right: a little over 30s. pages has used least throughout, so each of its exports is next when the
last one ends, and NOTES.md's rule 13 says that no slot stays empty for it. With no sisters waiting,
the same 200 take 26s. NOTES.md allows a second "when the order has just changed", but here it's
lost at every turn, to one magazine's page exports, which is the case that SPEC.md opens with.

Seen: 208s, and 61s with only 10 sisters waiting. `status` shows `slots: 0 of 1 held` and
`next: pid … (pages)`. The order and the charges are right. With 40 exports of pages, which take 5s
alone, one slot took 40s, two took 22s and four took 9s.

**2. Suspended waiters slow the title that's next just as much.** There's one slot, and pages has
used more than 40 sisters. Each sister has one waiter, suspended by SIGTSTP. pages has 40 exports of
`sleep 0.1`.

Right: about 5s. No slot stays empty for a suspended export (rule 7), and a waiter that's next looks
every 25 ms. pages is the only title that's awake, so the order never changes.

Seen: 40s, with the slot in use for 4s of that. With 10 suspended sisters, it took 12s.

### For the owner to decide

All of these were seen. Most follow from what README.md or NOTES.md says.

- **A long half-life hides the shares for a while.** With two slots, shares of 9 and 1, and both
  titles always waiting, the first 20s went 33:4 with a half-life of 10s, 26:10 with 1h, and 18:17
  with 7d. By README.md's formula, the even split lasts about 20 minutes at 7d and 18 hours at 365d.
- **A slip in `formerly` is silent.** `formerly weekly # note` is agreed and moves nothing. So is
  `formerly weekly` once that history has moved on to weekend, and weekend is the one being renamed.
  The title then starts from 0, as in the ticket's complaint.
- **A limit on its title's line renames the title.** `title weekly 1 keep 1` is agreed as a title
  called "weekly 1 keep", with no limit, and weekly is dropped.
- **Starting afresh forgets running exports.** After removing ledger.json and agreeing again, as
  NOTES.md advises for a damaged one, they go uncharged, and a title with `at-most 1` ran two at
  once. Removing slots/1 and agreeing again likewise put two exports in the only slot.
- **A damaged ledger ends the waiters,** with 125, so their exports have to be submitted again.
- **An export that's killed in its first second can be free.** Five whose `turns` was killed at
  0.85s were charged nothing.
- **An export that's stopped keeps its slot,** and is charged, even after SIGTERM to its `turns`.
- **`3>/dev/null` is replaced by the slot's lock,** with a warning, so an export's `echo >&3` fails.
- **Killing `stet-exec` frees the slot** while the export's child runs on.

## 2027-01-08, a second review, at 5e2970b

Tried on the built program: who gets turns over many half-lives; a real terminal, with Ctrl-Z,
Ctrl-C, `kill %1`, pipelines and a hangup; what an export inherits, such as closed streams, ignored
signals, variables and make's job pipe; replacing the program, and moving the folder, under a waiter;
a quota that fills during an export, played as in test/quota.py; and up to 1000 slots, 1000 titles
or 2000 exports at once. A restart was played by editing the ledger's boot and date and leaving old
tickets, and it lost no total and charged nothing more. No real restart, real full disk or second
user was tried.

### Bugs

**1. A title that has never had a slot can wait for as long as its sisters have exports, if its name
sorts late and a round of turns takes many half-lives.**

    printf 'slots 1\nhalf-life 1s\ndivision news 1\n' > s
    printf 'title %s 1\n' daily gardens weekly >> s; turns agree f s
    for i in $(seq 6); do for t in daily gardens weekly; do
      turns run f $t sh -c "echo $t >> order; sleep 25" & sleep 0.05
    done; done; wait; cat order

Right: weekly gets the third turn, and a third of them all. The shares are equal, and it has used
nothing. Use that only halves is still more than none, so rule 2 puts weekly first. And against
rule 3, each further export that daily and gardens submit gets them another turn ahead of it.

Seen: daily and gardens took all of the first 12 turns, and weekly only ran once they had none left.
It doesn't need so short a half-life, or exports that are so long beside it. With one slot:

| Half-life | Titles | Each share | Each export | Order |
|-|-|-|-|-|
| 1m | a to l | 100 | 150s | a to i, and then a and b again. j, k and l had no turn in the 27 minutes watched. |
| 10s | 3, as above | 3333 | 130s | weekly had none of the first 6 turns. |
| 1s | a to l | 1 | 3s | a to h five times over, until they had none left, before i to l had one. |
| 1h | a to l | 1 | 3s | Right: all 12 had a turn in each round. |

In the first of these, `status` gave c the next turn with a TOTAL of 150.0s, ahead of j, k and l with
0.0s, and `why` told k that it was `behind c (a tie, settled by name)`. README.md does say that names
break ties, but no owner would want a third of the share to get none of the slot.

**2. A suspended waiter that's canceled starts its export, which can wipe out the last good output.**

    printf 'slots 1\nhalf-life 1h\ndivision news 1\ntitle daily 1\ntitle weekly 1\n' > s
    turns agree f s; echo 'last good export' > page
    turns run f daily sleep 1 & sleep 0.3
    turns run f weekly sh -c 'exec > page; sleep 5; echo new' & waiter=$!
    sleep 0.3; kill -TSTP $waiter; sleep 1    # Ctrl-Z, and meanwhile the slot falls free
    kill -TERM $waiter; kill -CONT $waiter    # what `kill %1` sends
    sleep 0.5; cat page f/ledger.json

Right: the export never starts, page is untouched and weekly has no account. NOTES.md says that
SIGTERM and SIGHUP take a waiter out of the line, and they do if it isn't suspended (20 of 20).

Seen: it takes the slot, starts the export, and only then passes the signal on. weekly was charged a
few milliseconds in all 40 runs. How far the export gets is a race. page was emptied in only 1 of
those 40, and in 2 of 23 others. But one batch of 48 like it, with SIGTERM or SIGHUP, changed the
file 41 times, and in 6 of those a `cp` ran to its end and `turns` exited with 0. The same batch
later changed it 4 times. In an interactive bash, Ctrl-Z and then `kill %1` emptied the file, and so
did Ctrl-Z and then closing the terminal, each at the first try. Nothing says that the export ran.

### For the owner to decide

All of these were seen.

- **A background pipeline that asks a question blocks a slot.** In `turns run … | asker &`, the
  terminal stops the whole job, `turns` included. An export of 1s kept the only slot until the job
  was killed, and was charged 12.6s. NOTES.md only warns of this for SIGSTOP.
- **An export can be killed for the terminal without asking anything.** After `stty tostop`, a
  foreground `turns run f daily echo hello` ends with 137. So does an export that sets a terminal
  mode through its output, as `stty -echo <&1` does.
- **A title that's out of quota exports for free.** With one slot, an export that ran for 8s while
  its user couldn't save was charged nothing, though a waiter with room was there. It does warn.
- **Many titles fill many slots slowly.** 1000 exports of 5s on 200 slots took 31s under one title,
  and 61s under 100 titles, with fewer than half of the slots held. On 16 slots, 100 titles cost
  under a tenth more. This may be the last review's first bug again.
- **Losing a file in slots/ ends the waiters,** as a damaged ledger does, and `status` fails too.
- **An export isn't started quite as a shell would start it.** A script with no `#!` line fails as
  "the path or the operation is invalid". Under `nohup`, the export itself doesn't ignore SIGHUP,
  though it does outlive the terminal. Variables that start with `STET_` are removed.
