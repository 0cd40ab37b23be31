# Notes

## Rules that must always hold
1. Once a clause's deletion is complete, no lookup finds it until it's added again, whichever
   offices missed the deletion.
2. Deleting a clause never hides another, and never brings back its older wording.
3. A listing with no edit in progress gives exactly the live names, in order.
4. An office that stores a deletion keeps nothing under the deleted name.
5. Nothing is answered, and no edit is complete, without a majority of the offices. A repair from a
   peer needs none.
6. While a majority can be reached, every edit, lookup and listing finishes.
7. A lookup gives a live clause the version of its latest addition. It gives an absent name that of
   the latest deletion whose gap took it in, or 0 if none has.
8. A script is never misread. Each command acts on exactly the name that it gives, none is silently
   read as part of the line before it, and no word of a `#` comment becomes an office.
9. No accepted name has a space of any kind, a control character or an ignorable one, and each
   prints exactly as typed.
10. All that a transcript says is true: the answers, the votes, the offices that confirmed, and the
    summary's counts.
11. A comparison names exactly the clauses on which the office differs. An office that's reported
    repaired or up to date holds exactly what an office that missed no edit would.
12. No repair changes a lookup's or a listing's answer, or lowers any office's version of a name,
    however messages are lost, repeated or delayed.
13. A repair changes no office but the one that's being repaired. If that's reported to match a
    peer, it holds exactly what the peer does. It "has something newer" exactly when both replied
    and the copy would lower a version, and then it doesn't change either.
14. A refusal costs the same however much work the edit in progress has done.

## Other rules
- A script's error has the number of its first bad line, unless the script isn't UTF-8.
- Within a line, a stray line break is reported first. Then comes a name that README.md's rules on
  characters and NFC don't allow, then a wrong number of words, an unknown office, and the same
  office twice. The two names around `from` are checked from the left.
- The names in `offices` are checked from the left too, each for its characters and NFC, then for a
  `#`, and then for a repeat. In other commands, an office's name with a `#` is just unknown.
- A clause may be called `(end)` or `>`.
- A wording can't be empty, and its words are joined by single spaces. Its control characters and
  direction marks are always printed as U+FFFD.
- Deleting a name that's already absent still takes a version and writes a gap.
- The editor never gives up on an edit in progress, which carries on as soon as the links allow. If
  it never completes, the end of the transcript says so. A command that's refused meanwhile gets one
  `refused:` line, and is dropped, not queued.
- A comparison's counts have no thousands separators.
- `compare [OFFICE]` and `repair [OFFICE]` send what one `list` would. If no majority can be read,
  they give the one `no answer:` line that `list` would, and stop there. Otherwise they send one
  request to each office that they take, and `repair` sends one write to each that replied and is
  behind.
- `repair OFFICE from OTHER` sends one request to OTHER, and if that's answered, one to OFFICE. If
  that's answered too and they differ, it sends OFFICE one write, even one that it won't take.
- Each of those requests and writes gets one reply if it arrives. A slow office answers when its
  link is mended, and that reply is counted but ignored.
- A slow link holds one copy of each message, however often it's sent. The other copies aren't
  counted as held or as lost.
- In the summary, "repeated" is the extra copies that the network made, each of which is then
  counted again as delivered or lost.
