# Reviews

## 2027-01-07, at 820430f

**One bug found, of speed.** I saw no wrong answer, lost data or panic.

### Bug: refusing edits takes minutes behind a half-done deletion
**Input.** A library of the size that README.md speaks of is being retired. Tokyo misses the first
half of the deletions and comes back `read-only`, and then London goes down. This prints the script:

    n = 100_000
    names = [f"c{i:06}" for i in range(n)]
    for c in names: print("add", c, "The client bears all losses.")
    print("down tokyo")
    for i, c in enumerate(reversed(names)):
        if i == n // 2: print("read-only tokyo\ndown london")
        print("delete", c)

**The right answer** is a transcript in a second or so. `delete c049999` stays in progress, and the
49,999 deletions after it are refused. NOTES.md says that a refused edit is just dropped, so it
should cost no more than any other refusal. These variants of the script each take under 1 s:

- `up tokyo` in place of `read-only tokyo`, so that every deletion is carried out.
- Tokyo left down, which gives as many refusals.
- `compare` in place of each refused `delete`, which prints the same `refused:` lines.

**What it did.** It ended as it should, but took **9 min 19 s**. With `n` at 10,000 it took 2 to
4 s, at 20,000 it took 7 to 16 s, and at 40,000 about 70 s. A refused `add` is slow in the same way.
This isn't point 5 of the review below: there are just three offices, and a refusal prints one line.

### What I tried
- 12,000 random scripts with 1 to 7 offices, half of them with up to 90% of messages lost, and with
  wide, right-to-left and keyword-like names. I checked what the last review doesn't list: each
  command's message counts when nothing is lost or repeated, "already absent", a deletion's votes
  and confirmations, what follows "in progress:" and "no answer:", the closing reminder, and the
  alignment of tables.
- Which error comes first, UTF-16, NUL, names that aren't NFC, and the limits of each option.
- A script reached through a link or a pipe, one that arrives split inside a character or a CR LF,
  one that's cut short, and output that's appended to its own script.
- Size: releasing 100,000 held writes, repairing 200 offices, sweeping 50,000 ghosts in one deletion
  and a million lookups each take under 2 s. 1,000 or 2,000 repeated repairs take about 4 s.

As the issue asked, I didn't check README.md's "What's proved" again.

### For the owner to decide
I saw each of these. None breaks a rule in README.md or NOTES.md.

1. **A script that's cut short can retire the wrong clause.** The last line needs no line ending, so
   `delete fee-late`, cut after `fee`, retires `fee` and exits with 0. Should that get a warning?
2. **A name of two words is taken without warning.** `add late fee Pay.` makes a clause `late`, or
   replaces its wording with `fee Pay.`
3. **Curly and straight apostrophes make different names.** After `add client’s x`,
   `delete client's` says "already absent" and leaves the clause live. This is point 1 below, but a
   word processor makes the change unasked.
4. **Long wordings make reads of their neighbors costly.** Listing past 20,000 ghosts between two
   10 KB wordings takes 800 MB of memory, against 35 MB with short wordings. 20,000 lookups next to
   a 1 MB wording take 16 s.

## 2027-01-07, at c73567c

**No bug found.**

### What I tried
- 20,000 random scripts against a model of my own, with 1 to 9 offices, every kind of outage, and
  up to 85% of messages lost or repeated. It checked each answer and version, the votes of each
  read, each deletion's neighbors, each comparison's table, and every office's directory after
  every command. They had 127,000 repairs from one other office that weren't refused, with all five
  reports among them. None lowered a version or changed another office.
- The 24 given cases, which all pass.
- Odd scripts: empty, not UTF-8, CR LF, a stray CR, two byte order marks, control characters in a
  wording, offices called `from` and `#`, wrong forms of `repair`, and the program's own output.
- Bad options, a folder as the script, a full disk, and closed input and output.
- Size: repairing 50,000 clauses takes 2 s, and 1,000 offices or a 20 MB wording under 1 s.
  Repairing 400 clauses with 99% of messages lost or repeated takes 7 s at most.

### For the owner to decide
I saw each of these. None breaks a rule in README.md or NOTES.md, but each could hurt a user.

1. **A retirement can miss a name that looks the same.** After `add fee Pay.`, deleting `fee` with
   U+2800 after it, or with a Cyrillic `е`, says "already absent" and leaves `fee` live. So does
   `delete fine` after adding it with the ligature `ﬁ`, which text pasted from a PDF often has.
   README.md gives this limit. Should such names be refused?
2. **"Didn't confirm the repair" also means "has something newer", where the ticket says to copy.**
   This is NOTES.md's open question. Refusing is what keeps retired clauses retired, but the report
   reads like a fault that another try would cure. It needs no outage: `add fee x` and
   `repair tokyo from paris` give it with `--loss 30 --seed 2`, since Paris lost the addition.
   Without `--loss` they give `tokyo already matches paris`. The ticket says that the report doesn't
   depend on losses, which is true only of the repair's own messages.
3. **A comment after a command becomes part of it.** `offices london paris tokyo # the three main
   ones` makes eight offices, so `add` then completes with Paris and Tokyo both down.
   `add fee Pay. # note` puts `# note` in the wording. Only whole lines are comments. Should a name
   that starts with `#` be refused?
4. **While a deletion is in progress, a clause can be absent and then live again.** Run
   `add fee Pay.`, `read-only paris`, `read-only tokyo`, `delete fee`, `down paris`, `lookup fee`,
   `read-only paris`, `down london`, `lookup fee`. The first lookup says absent at v2, and the second
   live at v1. The spec only speaks of completed deletions, and NOTES.md allows it.
5. **Deletions get slow while many offices are `read-only`.** Each one searches and prints the ghosts
   that those offices keep. With 10 of 21 offices `read-only`, deleting 4,000 clauses in order takes
   33 s and prints over 500 MB. With 4 of 9, deleting 2,000 takes 0.2 s. README.md doesn't give this
   cost. The one that it does give is as it says or better: adding 100,000 clauses in reverse order
   and deleting them took 42 s.
