# clauses

A law firm keeps a copy of its clause library at each of several offices, and any office may miss an
edit. A retired clause must never come back just because one office still has it. This program
simulates such a library. You give it a script of edits, lookups and outages, and it prints a
transcript with the votes behind each answer.

## The idea

An **edit** adds or deletes a clause. Edits are numbered from 1, and that number is the edit's
**version**. Each office keeps a sorted **directory** with an **entry** for each clause that it
holds. Every entry has a version, and so does every **gap** around the entries. A deletion leaves no
marker. It writes one newer gap, which runs between the nearest live clauses on either side.

A lookup needs replies from a **majority**, which is more than half of the offices, and the highest
version wins. An office that missed a deletion still has the old entry, but the newer gap outvotes
it. Such a leftover entry is called a **ghost**.

An edit is **complete** once a majority has confirmed it. Until then it's **in progress**, and other
edits, comparisons and repairs are **refused**.

## An example

This script is examples/ghost.txt:

    # Tokyo misses a deletion, and later has a vote on that clause.
    add indemnity The client bears all losses.
    down tokyo
    delete indemnity
    up tokyo
    down london
    show
    lookup indemnity

Build the program, and run it on that script:

    stet build
    tmp/main examples/ghost.txt

It prints each command after a `>`, followed by that command's report:

    > add indemnity The client bears all losses.
    v1 (add indemnity) is complete: london and tokyo confirmed the entry
    > down tokyo
    > delete indemnity
    v2 (delete indemnity) is complete: london and paris confirmed a gap from the start to the end
    the votes before it wrote:
                       london    paris     tokyo
      (start)          gap v0    gap v0    -
      indemnity  live  entry v1  entry v1  -
      (end)            gap v0    gap v0    -
    > up tokyo
    > down london
    > show
      london  down  (v2)
      paris   up    (v2)
      tokyo   up    (v0) indemnity:v1 (v0)
    > lookup indemnity
    indemnity is absent at v2
                         london  paris   tokyo
      indemnity  absent  -       gap v2  entry v1

    messages: 26 delivered, 0 repeated, 5 lost, 0 still held

`show` puts gaps in parentheses, so London and Paris each have one gap at v2, while Tokyo has a
ghost. In the lookup, Paris's gap at v2 outvotes Tokyo's entry at v1. A `-` marks an office whose
reply wasn't among the first majority. The last line is the summary of the network's messages.

There are longer scripts in examples/, each beside its transcript. retirement.txt sweeps a ghost
away, half-done.txt leaves a deletion in progress for a while, and repair.txt repairs an office.

## Running it

The program reads the named file, or else standard input. Options make the network worse:

    tmp/main examples/half-done.txt --seed 7 --loss 40 --repeats 20

`--loss` and `--repeats` are percentages of messages, from 0 to 99. Messages always arrive in a
random order, and the same seed gives the same run.

| Exit code | Meaning |
|-|-|
| 0 | The script ran, even if outages left something unanswered. |
| 1 | The script has a mistake, so none of it was run. |
| 2 | An option is wrong, or the file can't be read. |
| 3 | Some output was lost. |
| 141 | The output was piped into a program that stopped reading, such as `head`. |

## Writing a script

A script has one command on each line, and a line that starts with `#` is a comment.

| Command | What it does |
|-|-|
| `offices NAME...` | Names the offices, as the first command. The default is `london paris tokyo`. |
| `add NAME WORDING` | Adds a clause, or replaces its wording. |
| `delete NAME` | Retires a clause. |
| `lookup NAME` | Asks a majority for a clause. |
| `list` | Asks a majority for the live names. |
| `show` | Prints each office's own directory. |
| `compare [OFFICE]` | Says how the office, or each office, differs from the majority. |
| `repair [OFFICE]` | Does that, and then brings it up to date. |
| `repair OFFICE from OTHER` | Gives it a copy of a different office, unless it has something newer. |
| `down OFFICE` | Makes the office's link to the network lose its messages. |
| `slow OFFICE` | Holds its messages back until its link changes. |
| `read-only OFFICE` | Loses just the writes that are sent to it. |
| `up OFFICE` | Mends its link. |

An outage destroys nothing that's stored. Without a majority, `lookup`, `list`, `compare` and
`repair [OFFICE]` say "no answer". No read, comparison or repair that fails is tried again later.

Spaces and tabs separate words, and a byte order mark at the start is skipped. A line ends with LF
or CR LF. Any other line break is a mistake, even in a comment or at the very end: a CR on its own,
U+000B, U+000C, U+0085, U+2028 or U+2029.

Names are compared byte by byte, so case matters and `Z` comes before `a`. The name of a clause or
an office is a mistake unless it follows these rules:

- Each character is a Unicode letter, mark, number, punctuation or symbol, and isn't default
  ignorable. That rules out no-break and zero-width spaces. The error gives the first character that
  breaks this rule, as in `U+00A0`.
- It's in Unicode's composed form, NFC, so `é` has to be one character.
- An office's name has no `#`, though a clause's name may.

Wordings and comments may have no-break spaces, invisible characters and separate accents.

## Comparing and repairing

No office is repaired unasked. One that comes back from an outage stays behind, and keeps its ghosts
until it's repaired or stores a later gap that covers them. There are two kinds of repair, and each
is all or nothing.

### From a majority

`compare tokyo` checks Tokyo against the library that a majority gives, and changes nothing.
`repair tokyo` gives the same report, and then repairs Tokyo if it's behind. If the example above
ended with that command, its report would be:

    > repair tokyo
    tokyo is behind v2: 0 missing, 0 outdated, 1 retired
                          tokyo     majority
      indemnity  retired  entry v1  gap v2
    tokyo is repaired to v2

Here v2 is the latest completed edit. The table has a row for each clause that differs:

- A `missing` clause is live, but the office has no entry for it.
- An `outdated` one is live, but the office's entry has an older version, even if it has the same
  wording.
- A `retired` one is absent, but the office has an entry for it.

With no rows, the report is `tokyo is up to date at v2`, or `tokyo is behind v2: only gaps differ`.
An office that's `down` or `slow` "didn't reply". One that's `read-only` can be compared, but stays
behind, and "didn't confirm the repair".

### From a peer

`repair tokyo from paris` gives Tokyo a copy of Paris's entries, wordings and gaps. It needs no
majority, and takes at most six messages if none is lost or repeated. Paris may itself be behind, so
this doesn't say that Tokyo is up to date. Tokyo never takes a copy that has an older version of any
name, since that could undo a completed edit. The report is the first of these that applies:

| Report | When |
|-|-|
| `paris didn't reply` | Paris is `down` or `slow`. |
| `tokyo didn't reply` | Tokyo is `down` or `slow`. |
| `tokyo already matches paris` | They held the same. |
| `tokyo has something newer than paris` | Tokyo has a newer version of some name, live or absent. |
| `tokyo didn't confirm the repair` | Tokyo is `read-only`. |
| `tokyo now matches paris` | The copy was made. |

## Limits

- **Names that look alike may be different,** so deleting one says "already absent" and leaves the
  other live. That goes for a Latin and a Cyrillic `e`, for curly and straight apostrophes, and for
  `ﬁ` and `fi`. A name may also have symbols that are drawn blank, such as U+2800 and U+1D159.
- A name is one word, so `add late fee Pay.` adds or replaces `late`.
- Only a whole line is a comment. `add fee Pay. # note` puts `# note` in the wording.
- The last line needs no line ending, so a script that's cut short is run as it stands.
  `delete fee-late`, cut after `fee`, retires `fee`.
- While an edit is in progress, lookups may give the old answer or the new one, in any order. So one
  may say that a clause is absent, and the next that it's live.
- Two offices aren't merged. If each has something newer than the other, neither can be repaired
  from the other. Repair them from a majority, or from a third office that has it all.
- An edit's cost grows with the library, since a directory is a sorted list. Adding 100,000 clauses
  and deleting them again, in the worst order, takes about a minute.
- A command's cost grows with the square of the number of offices, which shows above some 10,000.
- Deletions get slow and their tables long while many offices are `read-only`.
- Lookups may get slow next to a very long wording.
- A run has to fit in memory, and can't count beyond 2^56 edits, reads or messages.

## What's proved

`stet prove` shows that all of the following hold for any number of offices and overlapping reads,
however the network loses, repeats, delays or reorders messages, including those of repairs. The
proofs assume that nothing stored is lost, and that the network never makes a message up, which is
proved of the simulated one.

**Answers are right.** src/history.stet defines a right answer from the list of edits alone, and
`Cluster.deliver` and `Simulation.ask` claim it.

- After a completed deletion, a lookup reports the clause absent until it's added again.
- After a completed addition, a lookup gives that wording until the same name is edited.
- A deletion's gap covers the deleted name and no live clause. An office that stores it is left with
  no entry inside it.
- A live clause has the version of its latest addition. An absent name has that of the latest
  deletion whose gap took it in, or 0 if none has.
- A listing that overlaps no edit gives exactly the live names, in order.
- A read that overlaps edits gives, for each name, what was true before or after one of them.
- No read is answered, and no edit completes, without replies from a majority.

**A majority is enough.** The claims are in src/finishing.stet and `Simulation.settle`.

- Whatever the network has done so far, an edit, a lookup or a listing finishes if any majority
  answers its requests from then on, and no new edit begins. No late or repeated message sets it
  back, and no number of ghosts stops it.
- A command only says "no answer" if no majority can be read from. An edit is only left in progress
  if no majority is `up`, and even then it first goes as far as the links allow.

**Repairs do what they say, and no harm.** The claims are `is_true_checkup_report` and
`is_true_peer_repair_report` in src/transcript.stet, and those of `Cluster.deliver`.

- No message lowers any office's version of a name.
- Comparisons and repairs take no version. They only change the directory of an office that their
  report says "is repaired" or "now matches".
- An office that's reported up to date, or that `repair` reports repaired, has the same wording and
  version for every name as an office that missed no edit. One that's reported to match another
  holds exactly the same directory.
- Unless they're refused or have no answer, `compare [OFFICE]` and `repair [OFFICE]` report on the
  named office, or else on each in order. An office "didn't reply" just when it's `down` or `slow`,
  and `repair` leaves one that's `up` up to date.
- A comparison finds exactly the missing, outdated and retired clauses, in order and with both
  versions, and its first line counts them.
- Unless it's refused, a repair from a peer gives the report that the table above calls for.

**A script is run as it's written.** src/grammar.stet defines what a script means.

- Every valid script is accepted, and no other. That includes the rules above on line breaks and on
  names, taking Stet's tables of Unicode 17.0 as given. So no comment becomes an office.
- Each line is read as the command that it spells, with its name unchanged.
- Unless output is lost, the commands are run once each and in order, each on the library that the
  one before it left, and each is followed by its own report.
- The program never panics, within the limits above on memory and counts.

**These parts of a transcript are true.** src/transcript.stet defines what each report has to say.

- The first line of a lookup's or a listing's report states a right answer, or else "no answer".
- An edit, a comparison or a repair is refused just when an edit is in progress. It then sends
  nothing and takes no version.
- An edit's report gives its number and name, and calls it complete only if it is. The offices that
  it then names are a majority, and all stored it.
- An edit only completes in the command that makes it or that changes a link, which then says so.
- The network counts each message as it delivers, repeats or loses it, and nothing else that it does
  changes those counts. The summary states them as the last command left them, with the number of
  messages that are held. None is still on its way.

**The network honors outages.** The claims are in src/network.stet.

- It carries no message to or from an office that's `down` or `slow`, and no write to one that's
  `read-only`.
- A slow link keeps what it holds, and lets it all go when the link changes.

## What's only tested

`stet test --scripts` checks the following, which no proof covers.

- **The network** loses and repeats messages at the given rates, and no message bypasses it. A read
  says "no answer" whenever a majority can't be reached. A message gets through in the end, but
  losses are random, so no proof says that a command returns.
- **A run's counts** add up to the requests and replies that its commands call for. A comparison or
  a repair sends each request just once when nothing is lost.
- **Comparisons and repairs** only say that an office differs in its gaps when it does. `compare`
  never says "is repaired", and mending a link doesn't finish a repair that failed.
- **The rest of a transcript** is right. That means the tables of votes and of differences, `show`,
  the ends of a deletion's gap, "already absent", what follows "no answer:" or "in progress:", and
  the closing reminder of an edit in progress.
- **Names** have no space or control character, and are printed exactly as typed on every line. Both
  are tried on every character of Unicode.
- **The command** reads its options, writes its lines out with control characters replaced, and
  gives the right errors and exit codes. That includes which mistake is reported, and on what line.
- **Speed and memory** hold up in outages. A slow office's backlog doesn't grow with retries, or
  slow other commands down. Refusals stay quick behind a deletion that has passed 50,000 ghosts.
  Passing ghosts takes about as much memory between long wordings as between short ones.

## Finding your way in the code

NOTES.md has the rules that any change has to keep.

- **A script** is parsed by src/script.stet, and played by src/session.stet on src/simulation.stet,
  which joins the nodes below to the network. src/report.stet words the results.
- **A reader** (src/reader.stet) asks a majority for the gap at a name, with the entries at its
  ends (src/poll.stet). A listing repeats that from entry to entry.
- **The editor** (src/editor.stet) makes one edit at a time. To delete, it searches each way for the
  nearest live clause, passing over ghosts, and then writes the gap between those two neighbors.
- **An office** (src/office.stet) replaces all that it has inside such a gap, and stores the two
  neighbors in case it missed them. It drops any write that's older than its latest.
- **A checkup** (src/checkup.stet) is a comparison with a majority, and any repair that follows. It
  uses a library that's put together from the replies to one listing (src/snapshot.stet), so no
  single office needs every edit. **A peer repair** (src/peer_repair.stet) uses one other office's
  directory. Either is sent in one write, which the office declines if it has stored a later edit,
  or has a newer version of some name.
- **The reasons** why the claims hold are in src/proofs/.

src/main.tests runs whole commands. src/session.tests plays generated scripts with up to seven
offices, and checks each transcript against a plain map and against `show`. src/cluster.tests runs
the editor, three readers and repairs together on a hostile network. The scripts in test/ run the
built program on large inputs, such as 20,000 edits with outages, and both repairs of an office that
missed 100,000.
