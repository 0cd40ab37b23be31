# clauses

A law firm keeps its clause library at several offices, and any of them may miss an edit. This
program simulates that library. Each office has a version on every entry, and on every **gap**
between entries, so a majority can show that a clause is absent without keeping deletion markers.

    stet build
    tmp/main examples/retirement.txt

In that script Tokyo is down while `indemnity` is deleted, and later London is down. Paris's gap
outvotes Tokyo's entry:

    > show
      london  down  (v0) arbitration:v1 (v4) notice:v3 (v0)
      paris   up    (v0) arbitration:v1 (v4) notice:v3 (v0)
      tokyo   up    (v0) arbitration:v1 (v0) indemnity:v2 (v0) notice:v3 (v0)
    > lookup indemnity
    indemnity is absent at v4
                         london  paris   tokyo
      indemnity  absent  -       gap v4  entry v2

Gaps are in parentheses, and `-` is an office whose reply wasn't among the first majority. The other
example leaves a deletion half done. Here it runs on a bad network:

    tmp/main examples/half-done.txt --seed 7 --loss 40 --repeats 20

`--loss` and `--repeats` are percentages of messages, from 0 to 99. Messages always arrive in a
random order, and the same seed gives the same run.

## Comparing and repairing

An office that comes back from an outage stays behind until it's repaired. This is from
examples/repair.txt:

    > repair tokyo
    tokyo is behind v6: 1 missing, 1 outdated, 1 retired
                           tokyo     majority
      fee        outdated  entry v1  entry v4
      indemnity  retired   entry v2  gap v5
      notice     missing   gap v0    entry v6
    tokyo is repaired to v6

Here v6 is the latest completed edit. `compare` gives the same report without the last line, and
changes nothing. A clause has a row if it's:

- `missing`: live, but the office has no entry for it.
- `outdated`: live, but the office's entry has an older version, even with the same wording.
- `retired`: absent, but the office has an entry for it.

With no rows, the report is `tokyo is up to date at v6`, or `tokyo is behind v6: only gaps differ`.
An office that's `down` or `slow` "didn't reply". One that's `read-only` can be compared, but stays
behind, and "didn't confirm the repair". Both commands are refused while an edit is in progress, and
say "no answer" without a majority. Nothing that failed is tried again later.

`repair tokyo from paris` needs no majority, and takes at most six messages if none is lost or
repeated. It gives Tokyo a copy of Paris's entries, wordings and gaps, all or nothing. Paris may
itself be behind, so this doesn't say that Tokyo is up to date. It too is refused while an edit is
in progress. Otherwise the report is the first of these that applies:

| Report | When |
|-|-|
| `paris didn't reply` | Paris is `down` or `slow`. |
| `tokyo didn't reply` | Tokyo is. |
| `tokyo already matches paris` | They held the same. |
| `tokyo has something newer than paris` | Tokyo has a newer version of some name, live or absent. |
| `tokyo didn't confirm the repair` | Tokyo is `read-only`. |
| `tokyo now matches paris` | The copy was made. |

**An office never takes a copy that has an older version of any name, live or absent,** since that
could undo a completed edit. If each office has something that the other lacks, neither can be
repaired from the other, and they aren't merged. Use `repair tokyo`, or a third office that has it
all.

## Scripts

A script is the named file, or standard input. It has a command on each line, and a line that starts
with `#` is a comment. Spaces and tabs separate words, and a byte order mark at the start is skipped.

A line ends with LF or CR LF. Any other line break is a mistake, even in a comment or at the very
end: a CR on its own, U+000B, U+000C, U+0085, U+2028 or U+2029.

| Command | What it does |
|-|-|
| `offices NAME...` | Names the offices, as the first command. The default is `london paris tokyo`. |
| `add NAME WORDING` | Adds a clause, or replaces its wording. |
| `delete NAME` | Retires a clause. |
| `lookup NAME` | Asks a majority for a clause. |
| `list` | Asks a majority for the live names. |
| `show` | Prints each office's own directory. |
| `compare [OFFICE]` | Says how the office, or each office, differs from the majority. |
| `repair [OFFICE]` | Does that, and then brings it up to date. |
| `repair OFFICE from OTHER` | Gives it a copy of a different office, unless it has something newer. |
| `down OFFICE` | Loses the office's messages. |
| `slow OFFICE` | Holds its messages back until its link changes. |
| `read-only OFFICE` | Loses just the writes that are sent to it. |
| `up OFFICE` | Mends its link. |

The name of a clause or an office is a mistake in the script unless:

- Each character is a Unicode letter, mark, number, punctuation or symbol, and isn't default
  ignorable. That rules out no-break and zero-width spaces. The error gives the first that breaks
  this, as in `U+00A0`.
- It's in Unicode's composed form, NFC, so `é` has to be one character.

An office's name can't contain `#` either. A clause's name and its wording can.

Names are compared byte by byte. **Letters that look alike, such as a Latin and a Cyrillic `e`,
still make different names,** so deleting one leaves the other live. **Symbols that are drawn blank,
such as U+2800 and U+1D159, are allowed too,** so `delete fee` with one after the name says "already
absent", and leaves `fee` live. Wordings and comments may have no-break spaces, invisible characters
and separate accents.

It exits with 0 if the script ran, even if outages left something unanswered, with 1 for a mistake
in the script, 2 for a bad option or an unreadable file, and 3 if output was lost. If it's piped
into a program that stops reading, such as `head`, it exits with 141.

## Limits

- Only a whole line is a comment. `add fee Pay. # note` puts `# note` in the wording.
- The last line needs no line ending, so a script that's cut short is run as it stands.
  `delete fee-late`, cut after `fee`, retires `fee`.
- A name is one word, so `add late fee Pay.` adds or replaces `late`.
- Curly and straight apostrophes make different names, and so do `ﬁ` and `fi`.
- Deletions get slow and their tables long while many offices are `read-only`, and lookups may get
  slow next to a very long wording.

## How it works

- **A reader** (src/reader.stet) asks a majority for the gap at a name, with the entries at its
  ends, and the highest version wins (src/poll.stet). A listing repeats that from entry to entry.
- **The editor** (src/editor.stet) makes one edit at a time, and uses the edit's number as its
  version. To delete, it searches each way for the nearest live clause, passing over *ghosts*, which
  are entries that a newer gap outvotes. It then writes one gap between those two neighbors. An edit
  is complete when a majority has confirmed it.
- **An office** (src/office.stet) replaces all that it has inside such a gap, ghosts included, and
  stores the two neighbors in case it missed them. It drops any write that's older than its latest.
- **A comparison** (src/checkup.stet) puts the whole library together from the replies to one
  listing (src/snapshot.stet), so no single office needs every edit. It then asks the office for its
  directory. **A repair** sends it that library in one write, or else the directory of one other
  office. It takes that unless it has stored a later edit, or has a newer version of some name.

A directory is a sorted list, so an edit's cost grows with the library. Adding 100,000 clauses and
deleting them again, in the worst order, takes about a minute and a half. The cost of a command
also grows with the square of the number of offices, which shows above some 10,000 of them.

## What's proved

These hold for any number of offices and overlapping reads, however the network loses, repeats,
delays or reorders messages. They assume that it never makes one up, which is proved of the
simulated network, and that no node loses what it has stored.

**Answers.** src/history.stet says what a right one is, from the list of edits alone.
`Cluster.deliver` and `Simulation.ask` claim it, and src/proofs/ has the reasons.

- After a completed deletion, a lookup reports the clause absent until it's added again.
- After a completed addition, a lookup gives that wording until the same name is edited. A
  deletion's gap never covers a live clause.
- A lookup's version is exact. A live clause has that of its latest addition. An absent name has
  that of the latest deletion whose gap took it in, or 0 if none has.
- A listing that overlaps no edit gives exactly the live names, in order.
- A read that overlaps edits gives, for each name, what was true before or after one of them. So
  while a deletion is in progress, one lookup may say absent and the next live.
- An office that stores a deletion keeps no entry inside its gap, which covers the deleted name.
- No read is answered, and no edit completes, without replies from a majority.

**Comparisons and repairs.** See `is_true_checkup_report` in src/transcript.stet, and `Cluster.deliver`.

- An office that's reported up to date, or that `repair` reports repaired, has the same wording and
  version for every name as an office that missed no edit.
- A comparison finds exactly the missing, outdated and retired clauses, in order, with the office's
  version and the library's. Its first line counts them. Printing the table is only tested.
- All of the answers above stay right in runs with repairs, however late or often those arrive. No
  message lowers any office's version of a name.
- Neither `compare` nor `repair` takes a version. While an edit is in progress, both are refused and
  send nothing.
- An office only changes in these commands if the report says "is repaired" or "now matches".
- With a majority to read from and no edit in progress, `compare [OFFICE]` and `repair [OFFICE]`
  report on the named office, or else on each in order. An office "didn't reply" just when it's
  `down` or `slow`, and `repair` leaves one that's `up` up to date.

**Repairs from one other office.** See `is_true_peer_repair_report` in src/transcript.stet.

- An office that's reported to match another holds exactly the same entries, wordings and gaps, with
  the same versions. After any other report, it holds what it did before.
- No other office changes.
- The report is the one that the table above gives. So if the other office replies, one that's `up`
  ends up matching it, with or without a majority, unless it has something newer.
- What's said above of answers, versions and an edit in progress holds for these repairs too.

**Finishing.** See src/finishing.stet and `Simulation.settle`.

- Whatever the network has done so far, an edit, a lookup or a listing finishes once any majority
  answers its requests. That includes a deletion's search for its neighbors, however many ghosts it
  meets. No late or repeated message sets it back.
- The simulation only says "no answer" if no majority can be read from, and only leaves an edit in
  progress if no majority is `up`. Even then, the edit first goes as far as the links allow.

**Scripts and transcripts.** src/grammar.stet says what a script means, and src/transcript.stet what
has to be said of each command.

- Each line is read as the command that it spells, with its name unchanged. Every valid script is
  accepted, and no other. That includes the rules above on names and on line breaks, taking Stet's
  tables of Unicode 17.0 as given.
- No `offices` line with a `#` in any of its words is accepted, so no comment becomes an office.
- A valid script that has been read is played. Its commands are run once each and in order, each on
  the library that the one before it left, and each is followed by its own report.
- The first line of a lookup's or a listing's report states a right answer, or else "no answer".
- An edit is refused just when another is in progress. Otherwise its report gives its number and
  name, and calls it complete only if it is. The offices that it then names are a majority, and all
  stored it.
- An edit only completes in the command that makes it or that changes a link, which then says so.

**Outages.** The network carries no message to or from an office that's `down` or `slow`, and no
write to one that's `read-only`. A slow link keeps what it holds, and lets it all go when the link
changes. That no message bypasses the network is only tested, and so is that a read says "no answer"
whenever a majority can't be reached.

**The summary.** The network counts each message as it delivers, repeats or loses it, and nothing
else that it does changes those counts. The last line of a transcript states them as the last
command left them, with the number of messages that are held. None is still on its way.

**Panics.** The program never panics, unless it runs out of memory or counts 2^56 edits, reads or
messages.

## What's only tested

- That the simulated network loses and repeats messages at the given rates, and that a message gets
  through in the end. Losses are random, so no proof says that a command returns.
- That a whole run's counts add up to the requests and replies that its commands call for.
- That a comparison or a repair sends each request just once when nothing is lost, and that mending
  a link doesn't finish a repair that failed.
- That an office is only said to differ in its gaps when it does.
- That `compare` never says that an office "is repaired".
- The rest of a transcript: the tables of votes and of differences, `show`, the ends of a deletion's
  gap, "already absent", what follows "no answer:" or "in progress:", and the closing reminder of an
  edit in progress.
- Writing the lines out, replacing control characters, the options, the error messages and the exit
  codes.
- That the rules on names leave out every space and control character, and that a name is printed
  exactly as typed on every line. Both are tried on every character of Unicode.
- Which mistake in a script is reported, and its line number.
- That a slow office's backlog doesn't grow with retries, or slow other commands down.
- That refused commands stay quick behind a deletion that has passed 50,000 ghosts. The compiler
  also rejects any automatic copy of an edit in progress.
- That passing ghosts takes about as much memory between long wordings as between short ones.

src/session.tests plays generated scripts with up to seven offices, and checks each transcript
against a plain map and against `show`. Other tests run the editor, three readers and repairs
together on a hostile network. Through the built program, they check every answer and its version
over 20,000 edits, and repair an office that missed 100,000, from a majority and from one other.
