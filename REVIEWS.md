# Reviews

## 2027-01-07, at c73567c

**No bug found.**

### What I tried
- 20,000 random scripts against a model of my own, with 1 to 9 offices, every kind of outage, and
  up to 85% of messages lost or repeated. It checked each answer and version, the votes of each
  read, each deletion's neighbors, each comparison's table, and every office's directory after
  every command. They had 127,000 repairs from one other office that weren't refused, with all five
  reports among them. None lowered a version or changed another office.
- The 24 given cases, which all pass.
- Odd scripts: empty, not UTF-8, CR LF, a stray CR, two byte order marks, control characters in a
  wording, offices called `from` and `#`, wrong forms of `repair`, and the program's own output.
- Bad options, a folder as the script, a full disk, and closed input and output.
- Size: repairing 50,000 clauses takes 2 s, and 1,000 offices or a 20 MB wording under 1 s.
  Repairing 400 clauses with 99% of messages lost or repeated takes 7 s at most.

### For the owner to decide
I saw each of these. None breaks a rule in README.md or NOTES.md, but each could hurt a user.

1. **A retirement can miss a name that looks the same.** After `add fee Pay.`, deleting `fee` with
   U+2800 after it, or with a Cyrillic `е`, says "already absent" and leaves `fee` live. So does
   `delete fine` after adding it with the ligature `ﬁ`, which text pasted from a PDF often has.
   README.md gives this limit. Should such names be refused?
2. **"Didn't confirm the repair" also means "has something newer", where the ticket says to copy.**
   This is NOTES.md's open question. Refusing is what keeps retired clauses retired, but the report
   reads like a fault that another try would cure. It needs no outage: `add fee x` and
   `repair tokyo from paris` give it with `--loss 30 --seed 2`, since Paris lost the addition.
   Without `--loss` they give `tokyo already matches paris`. The ticket says that the report doesn't
   depend on losses, which is true only of the repair's own messages.
3. **A comment after a command becomes part of it.** `offices london paris tokyo # the three main
   ones` makes eight offices, so `add` then completes with Paris and Tokyo both down.
   `add fee Pay. # note` puts `# note` in the wording. Only whole lines are comments. Should a name
   that starts with `#` be refused?
4. **While a deletion is in progress, a clause can be absent and then live again.** Run
   `add fee Pay.`, `read-only paris`, `read-only tokyo`, `delete fee`, `down paris`, `lookup fee`,
   `read-only paris`, `down london`, `lookup fee`. The first lookup says absent at v2, and the second
   live at v1. The spec only speaks of completed deletions, and NOTES.md allows it.
5. **Deletions get slow while many offices are `read-only`.** Each one searches and prints the ghosts
   that those offices keep. With 10 of 21 offices `read-only`, deleting 4,000 clauses in order takes
   33 s and prints over 500 MB. With 4 of 9, deleting 2,000 takes 0.2 s. README.md doesn't give this
   cost. The one that it does give is as it says or better: adding 100,000 clauses in reverse order
   and deleting them took 42 s.
