# Notes

## Open questions about the spec
- **Should a name be refused if it has a symbol that's drawn blank?** Unicode calls U+2800, the
  blank Braille pattern, a symbol, and neither a space nor ignorable. So it's accepted, and
  `delete fee` with one after the name says "already absent". U+1D159 is another.

## Rules that must always hold
1. Once a clause's deletion is complete, no lookup finds it until it's added again, whichever
   offices missed the deletion.
2. Deleting a clause never hides another, and never brings back its older wording.
3. A listing with no edit in progress gives exactly the live names, in order.
4. An office that stores a deletion keeps nothing under the deleted name.
5. Nothing is answered, and no edit is complete, without a majority of the offices.
6. While a majority can be reached, every edit, lookup and listing finishes.
7. A lookup gives a live clause the version of its latest addition. It gives an absent name that of
   the latest deletion whose gap took it in, or 0 if none has.
8. Each command acts on exactly the name that the script gives, and all that the transcript says of
   it is true: the answer, the votes, and the offices that confirmed.
9. No accepted name has a space of any kind, a control character or an ignorable one, and each
   prints exactly as typed.
10. No command is silently read as part of the line before it.
11. The summary's counts are true.

## Other rules
- A name is one word. Names are compared byte by byte, so case matters and `Z` comes before `a`.
- A name that README.md's rules don't allow is refused, and never repaired. That error comes ahead
  of a wrong number of words or an unknown office. The names in `offices` are checked from the left.
- A line ends with LF or CR LF. Any other line break is refused, ahead of any other mistake on its
  line. Only spaces and tabs separate words.
- A clause may be called `(end)` or `>`.
- A wording can't be empty, and its words are joined by single spaces.
- Deleting a name that's absent still takes a version and writes a gap, and says "already absent".
- While an edit is in progress, a lookup may give the old answer or the new, in any order.
- The editor never gives up on an edit. It stays in progress until a majority has stored it, and
  other edits are refused meanwhile.
- A refused edit is dropped, not queued, and takes no version.
- An edit in progress carries on as soon as the links allow. If it never completes, the end of the
  transcript says so.
- A read that can't reach a majority says "no answer", and isn't tried again later.
- With an even number of offices, half of them isn't a majority.
- An outage destroys nothing that's stored, at an office or at the editor.
- An office that comes back isn't brought up to date. Its ghosts stay until it stores a later gap
  that covers them.
- A slow link holds one copy of each message, however often it's sent. The other copies aren't
  counted as held or as lost.
- The summary counts requests and replies. "Repeated" is the extra copies that the network made,
  each of which is then counted again as delivered or lost.
- The whole script is checked first, so one with a mistake runs no command. The error has the
  number of the first bad line, unless the script isn't UTF-8.
- Control characters and direction marks in a wording are always printed as U+FFFD.
