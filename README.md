# clauses

A law firm keeps its clause library at several offices, and any of them may miss an edit. This
program simulates that library. Each office has a version on every entry, and on every **gap**
between entries, so a majority can show that a clause is absent without keeping deletion markers.

    stet build
    tmp/main examples/retirement.txt

In that script Tokyo is down while `indemnity` is deleted, and later London is down. Paris's gap
outvotes Tokyo's entry:

    > show
      london  down  (v0) arbitration:v1 (v4) notice:v3 (v0)
      paris   up    (v0) arbitration:v1 (v4) notice:v3 (v0)
      tokyo   up    (v0) arbitration:v1 (v0) indemnity:v2 (v0) notice:v3 (v0)
    > lookup indemnity
    indemnity is absent at v4
                         london  paris   tokyo
      indemnity  absent  -       gap v4  entry v2

Gaps are in parentheses, and `-` is an office whose reply wasn't among the first majority. The other
example leaves a deletion half done. Here it runs on a bad network:

    tmp/main examples/half-done.txt --seed 7 --loss 40 --repeats 20

`--loss` and `--repeats` are percentages of messages, from 0 to 99. Messages always arrive in a
random order, and the same seed gives the same run.

## Scripts

A script is the named file, or standard input. It has a command on each line, and a line that starts
with `#` is a comment.

| Command | What it does |
|-|-|
| `offices NAME...` | Names the offices, as the first command. The default is `london paris tokyo`. |
| `add NAME WORDING` | Adds a clause, or replaces its wording. |
| `delete NAME` | Retires a clause. |
| `lookup NAME` | Asks a majority for a clause. |
| `list` | Asks a majority for the live names. |
| `show` | Prints each office's own directory. |
| `down OFFICE` | Loses the office's messages. |
| `slow OFFICE` | Holds its messages back until its link changes. |
| `read-only OFFICE` | Loses just the writes that are sent to it. |
| `up OFFICE` | Mends its link. |

It exits with 0 if the script ran, even if outages left something unanswered, with 1 for a mistake
in the script, 2 for a bad option or an unreadable file, and 3 if output was lost.

## How it works

- **A reader** (src/reader.stet) asks a majority for the gap at a name, with the entries at its
  ends, and the highest version wins (src/poll.stet). A listing repeats that from entry to entry.
- **The editor** (src/editor.stet) makes one edit at a time, and uses the edit's number as its
  version. To delete, it searches each way for the nearest live clause, passing over *ghosts*, which
  are entries that a newer gap outvotes. It then writes one gap between those two neighbors. An edit
  is complete when a majority has confirmed it.
- **An office** (src/office.stet) replaces all that it has inside such a gap, ghosts included, and
  stores the two neighbors in case it missed them. It drops any write that's older than its latest.

A directory is a sorted list, so an edit's cost grows with the library. Adding 100,000 clauses and
deleting them again, in the worst order, takes about a minute and a half.

## What's proved

These hold for any number of offices and overlapping reads, however the network loses, repeats,
delays or reorders messages. They assume that it never makes one up, which is proved of the simulated
network, and that no node loses what it has stored.

- After a completed deletion, a lookup reports the clause absent until it's added again.
- After a completed addition, a lookup gives that wording until the same name is edited. A deletion's
  gap never covers a live clause.
- A listing that overlaps no edit gives exactly the live names, in order.
- A read that overlaps edits gives, for each name, what was true before or after one of them.
- An office that stores a deletion keeps no entry inside its gap, which covers the deleted name.
- No read is answered, and no edit completes, without a majority.

src/history.stet says what a right answer is, `Cluster.deliver` and `Simulation.ask` claim it, and
src/proofs/ has the reasons.

## What's only tested

- That edits and reads finish whenever a majority can be reached, and that the program doesn't panic.
  The proofs only say that an answer is right if there is one.
- That the simulated network fails as it's told to.
- Reading scripts, passing their commands to the simulation, and printing the results.

The tests also compare answers with a plain map, with the editor and three readers at work together
on a hostile network, and over 20,000 edits through the built program.
