# Notes

## Open questions about the spec
None.

## Rules that must always hold
1. Once a clause's deletion is complete, no lookup finds it until it's added again, whichever
   offices missed the deletion.
2. Deleting a clause never hides another, and never brings back its older wording.
3. A listing with no edit in progress gives exactly the live names, in order.
4. An office that stores a deletion keeps nothing under the deleted name.
5. Nothing is answered, and no edit is complete, without a majority of the offices. A repair from
   one other office needs none.
6. While a majority can be reached, every edit, lookup and listing finishes.
7. A lookup gives a live clause the version of its latest addition. It gives an absent name that of
   the latest deletion whose gap took it in, or 0 if none has.
8. Each command acts on exactly the name that the script gives, and all that the transcript says of
   it is true: the answer, the votes, and the offices that confirmed.
9. No accepted name has a space of any kind, a control character or an ignorable one, and each
   prints exactly as typed.
10. No command is silently read as part of the line before it.
11. The summary's counts are true.
12. An office that's reported repaired or up to date holds exactly what an office that missed no
    edit would.
13. No repair changes a lookup's or a listing's answer, or lowers any office's version of a name,
    however messages are lost, repeated or delayed.
14. A comparison names exactly the clauses on which the office differs.
15. An office that's reported to match another holds exactly what that one does.
16. A repair changes no office but the one that's being repaired.
17. No word of a `#` comment ever becomes an office.
18. A refusal costs the same however much work the edit in progress has done.
19. A repair from another office says "has something newer" exactly when both replied and the copy
    would lower a version, and then no office changes.

## Other rules
- Names are compared byte by byte, so case matters and `Z` comes before `a`.
- A name that README.md's rules don't allow is refused, and never repaired. That error comes ahead
  of a wrong number of words or an unknown office. The names in `offices` are checked from the left,
  and so are the two around `from`. An unknown office comes ahead of the same office twice.
- In `offices`, each name is held to those rules before it's refused for a `#`. In other commands,
  an office's name with a `#` is just unknown.
- A line ends with LF or CR LF. Any other line break is refused, ahead of any other mistake on its
  line. Only spaces and tabs separate words.
- A clause may be called `(end)` or `>`.
- A wording can't be empty, and its words are joined by single spaces.
- Deleting a name that's absent still takes a version and writes a gap, and says "already absent".
- While an edit is in progress, a lookup may give the old answer or the new, in any order.
- The editor never gives up on an edit. It stays in progress until a majority has stored it, and
  other edits are refused meanwhile.
- A refused edit is dropped, not queued, and takes no version.
- An edit in progress carries on as soon as the links allow. If it never completes, the end of the
  transcript says so.
- A read that can't reach a majority says "no answer", and isn't tried again later.
- With an even number of offices, half of them isn't a majority.
- An outage destroys nothing that's stored, at an office or at the editor.
- No office is repaired unasked. One that comes back keeps its ghosts until it's repaired, or stores
  a later gap that covers them.
- Passing ghosts takes about as much memory between long wordings as between short ones.
- A repair is all or nothing. It isn't an edit, and takes no version.
- While an edit is in progress, `compare` and `repair` give one `refused:` line, and send nothing.
- Without `from`, each sends what one `list` would. If no majority can be read, it gives the one
  `no answer:` line that `list` would, and stops there. Otherwise it sends one request to each office
  that it takes, and `repair` sends one write to each that replied and is behind.
- `repair OFFICE from OTHER` sends one request to OTHER, and if that's answered, one to OFFICE. If
  that's answered too and they differ, it sends OFFICE one write, even one that it won't take.
- Each of those requests and writes gets one reply if it arrives, and without `--loss` none is sent
  twice.
- A comparison's counts have no thousands separators.
- A comparison or a repair that fails isn't tried again later. A slow office answers the request
  when its link is mended, and that reply is counted but ignored.
- A slow link holds one copy of each message, however often it's sent. The other copies aren't
  counted as held or as lost.
- The summary counts requests and replies. "Repeated" is the extra copies that the network made,
  each of which is then counted again as delivered or lost.
- The whole script is checked first, so one with a mistake runs no command. The error has the
  number of the first bad line, unless the script isn't UTF-8.
- Control characters and direction marks in a wording are always printed as U+FFFD.
