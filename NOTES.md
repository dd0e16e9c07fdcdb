# Notes

## Open questions about the spec
- **Is there a calendar?** The spec speaks of dates and of whole-numbered years. Years are plain integers here, with a year 0 and negative years, and no earliest or latest.
- **Does "before" allow the same year?** Here it doesn't: it means at least one year earlier. "No later than" allows the same year.
- **How do stories arrive?** The spec gives no format. The world is one plain text file that a story can be appended to, and the editor can also type claims in.
- **Can the editor overrule a contradiction?** Not directly, since the canon has to stay satisfiable. They retract a claim of the chain first, or keep the new claim as a legend.
- **Should a doubtful sentence keep the whole file from opening?** Here it does, like any line that can't be read, even if it's already marked. The message names the line, and quotes around the name mend it.
- **Should a writer be able to mark their own claims?** Here a story that arrives with `[canon]` on a line enters the canon without the editor seeing it. The alternative is to keep decisions in a file that only the editor writes.
- **Is a text editor's stale save allowed to wipe out decisions?** Here it is, and the screen only says that the file has changed. A separate file of decisions would stop that too. Having each story arrive as a file of its own would also end the ways to lose appended words that README.md lists.
- **When is an event "new"?** Here it's when no other claim names it. So a story that misspells Adaeze the same way twice gets no warning, and its claims fit any canon. The alternative is to warn until the canon names the event.
- **Is "#EndSARS returns in 2071" a heading?** Here any line that begins with `#` is, so that claim never reaches the queue. The alternative is to ask for a space after the `#`.
- **Are short years abbreviations?** Here they aren't: "in the 70s" is 70 to 79, and "between 2060 and 70" is 70 to 2060.
- **Should the keys pause when another editor decides the claim on the screen?** Here the next claim comes up within a second, and a key that's pressed just then decides that one. `u` undoes it.

## Rules that must always hold
1. All the claims in the canon can be true together, in whole-numbered years.
2. When I'm told of a contradiction, the claims listed really can't all be true. A claim that could be true is never refused.
3. The range that I'm shown is exactly what the canon allows: every year in it is possible, and none outside it is.
4. Legends never constrain dates, and nor do waiting or rejected claims.
5. Retracting a claim gives back all the freedom that it alone had removed, and no more.
6. A decision that the screen shows as made is saved, and saving never loses anyone's words. (README.md says where a writer who takes no lock is still at risk.)

## Other rules
- "At most 5 years before" means 1 to 5 years before. "The 2100s" is a decade, and not a century. A range may be written high to low.
- A written number has to fit in 64 bits.
- A sentence with words that would change its meaning if they were taken for part of a name is refused. Those are negations with any apostrophe or none, hedges such as "or" and "probably", a length of time or a date inside a name, a name that's only a date, such as "the mid-2030s", and a word such as "about" or "within" just before the relation. The lists of such words can't be complete, so an event that no other claim names is pointed out as new.
- So is one with a comma or another stop inside its relation, as in "turns twenty, five years after the flood", and one that a `#` heading or a `//` note has run into.
- A capital letter marks most such words as part of a name, as in "the Thirty Years War". It doesn't for a negation or the sentence's first word, or if the relation has capitals too.
- Accents count in a name. Invisible characters, such as a byte-order mark or a soft hyphen, count nowhere. An event is shown as it was first spelled in the file.
- A claim's number is its position among the file's claims, so inserting one above it by hand renumbers it. The cursor stays on its claim or event all the same, unless that's reworded or leaves the list.
- A claim that's in the canon is shown beside what the rest of the canon allows.
- If several chains contradict a claim, one is shown. Retracting a link of it brings up the next.
- A file with a line that can't be read, or whose `[canon]` claims conflict, isn't opened, and the message names the lines. Marks in an appended story are believed otherwise.
- The file is checked for changes every second. While it's broken or missing, the last good world stays on the screen and nothing can be changed. The screen has room for six rows of the reason, and `--timeline` prints all of it.
- A key that meets someone else's newer change to the file does nothing, and says so. Words that were appended during a save count as such a change, and nothing else is saved until they're back in the file.
- Undo covers this session's decisions. It forgets all of them when someone else changes the file, and those about a claim when that's reworded.
- Saving ends every line with LF, and drops a byte-order mark from the start of the file.
- The timeline lists dated events by earliest year, then undated ones in an order that the canon allows, and then those that only legends name. Waiting and rejected claims are left out.
