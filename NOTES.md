# Notes

## Open questions about the spec
- Should `n` always fill in the story that the cursor is on? It has always filled in the file's last story, but the ticket on look-alike titles says that `n` on a claim of either such story adds to that one. So for now it takes the cursor's story just when another title differs from that one's only in spacing.
- Should Enter on a withdrawn story show its first claim? The same ticket's case 7 expects #5 for Makoko Rising, but #8 is then a problem, and Enter shows the first problem. I kept that rule.

## Rules that must always hold
1. All the claims in the canon can be true together, in whole-numbered years.
2. When I'm told of a contradiction, the claims listed really can't all be true. A claim that could be true is never refused.
3. The range that I'm shown is exactly what the canon allows: every year in it is possible, and none outside it is.
4. Legends never constrain dates, and nor do waiting or rejected claims.
5. Retracting a claim gives back all the freedom that it alone had removed, and no more.
6. A decision that the screen shows as made is saved, and saving never loses anyone's words. (README.md says where a writer who takes no lock is still at risk.)
7. A sentence that can't be read never becomes canon or a legend, never affects a date, and is never lost.
8. Every line that isn't blank, a note or a heading is listed as a claim, or the file is refused.
9. Every decision that's added or lost from outside while the program runs is reported, and stays so until I dismiss the warning or quit.
10. A story with waiting claims has ✓ just when they can all be read and be true together with the canon.
11. A decision on a story, or its undo, changes all its intended claims or none, and no others, on screen and in the file.
12. A rename, or its undo, changes all its intended claims or none, and nothing else, on screen and in the file.
13. Giving an event a name that no other event has changes no range and no verdict.
14. `x` in a chain retracts the claim that I picked, or nothing.
15. Every claim that's submitted or typed is listed under its own story, or refused with a reason. (README.md says where a story that's appended in pieces, or after an unfinished note, is still at risk.)

## Other rules
- Years are plain integers, with a year 0 and negative years, and no earliest or latest.
- "Before" means at least one year earlier. "No later than" allows the same year.
- A contradiction can't be overruled. The editor retracts a claim of the chain first, or keeps the new claim as a legend.
- "At most 5 years before" means 1 to 5 years before. "The 2100s" is a decade, and not a century. A range may be written high to low.
- "Between" is refused if its first year is written with four or more digits, even after a minus sign, and its second with one or two and no minus sign. So is a decade of one or two digits. "Between 90 and 2080" and "the 170s" are taken as they stand.
- A written number has to fit in 64 bits.
- A sentence with words that would change its meaning if they were taken for part of a name is refused. Those are negations with any apostrophe or none, hedges such as "or" and "probably", a length of time or a date inside a name, a name that's only a date, such as "the mid-2030s", and a word such as "about" or "within" just before the relation. The lists of such words can't be complete, so new events are pointed out.
- So is one with a comma or another stop inside its relation, as in "turns twenty, five years after the flood", and one that a `#` heading or a `//` note has run into.
- A capital letter marks most such words as part of a name, as in "the Thirty Years War". It doesn't for a negation or the sentence's first word, or if the relation has capitals too.
- An event is new until the canon names it, leaving out the claim on the screen. Waiting, rejected and legend claims don't count. The typing form goes by the same rule.
- Accents count in a name. Invisible characters, such as a byte-order mark or a soft hyphen, count nowhere. An event is shown as it was first spelled in the file.
- A claim's number is its place among the file's claims, so inserting one above it by hand renumbers it. The cursor stays on its claim or event all the same, unless that's reworded or leaves the list.
- A claim that's in the canon is shown beside what the rest of the canon allows.
- If several chains contradict a claim, one is shown. Retracting a link of it brings up the next, with the highlight on the same row.
- Through outside changes, a chain's highlight keeps its claim and the focus, even behind a box or if another claim's chain comes up. The claim is known by its words and its story, and is followed if that's retitled. If it can't be told from a copy in the same story, it counts as removed.
- If the highlighted claim is reworded or leaves the chain, the focus goes back to the list. `x` then does nothing and says why, until I press another key outside a box or move the cursor. Tab picks afresh.
- A sentence that can't be read, on a line that's unmarked, `[waiting]` or `[rejected]`, is listed, numbered and found like any claim, and names no event. It can be rejected, retracted and reworded, but the typing form only saves a sentence that can be read. It has room for twelve rows of the reading or the reason.
- A story that's left as it's filled in keeps exactly that title, even if the file has since lost it. In a typed title, spaces at the ends and invisible characters don't count. It may mean a heading with no claims, though among look-alikes a story with claims comes first.
- A file isn't opened if it has a `[canon]` or `[legend]` line that can't be read, an unknown mark, `[canon]` claims that conflict, or a claim that may hide a heading. The message names the lines.
- A claim may hide a heading if it has a `#` that stands alone, or is inside a word or at its end. Quotes around the `#` rule that out, unless the line has a quotation mark that isn't closed. Notes and headings aren't searched.
- The file's marks are believed, whoever wrote them. When it changes, its decided claims are compared with the last good world's, by wording and mark, counting repeats. So a changed mark, or a decided claim in other words, is one decision lost and one added, and moving a line or retitling its story is neither.
- The Esc that dismisses the warning about such decisions leaves any other message on the screen. A change that leaves the decisions alone is said to have been read again, unless the warning's counts have grown since the last key.
- The file is checked for changes every second. While it's broken or missing, the last good world stays on the screen and nothing can be changed. The screen has room for six rows of the reason, and `--timeline` prints all of it.
- A key that meets someone else's newer change to the file does nothing, and says so, beside any warning about decisions. Words that were appended during a save count as such a change, and nothing else is saved until they're back in the file.
- The keys don't pause when someone else decides the claim on the screen. The next claim comes up within a second, and a key that's pressed just then decides that one.
- Undo covers this session's decisions and renames. It forgets all of them when someone else changes the file, and a whole step when any of its claims is reworded.
- Enter on words that are unchanged, or differ only in spacing or invisible characters, just closes the box, even if they can't be read or the file has changed.
- Undoing a step on a story brings up that story. If a later step was forgotten, an undo may contradict the canon. It's then refused whole, and stays the next to be undone.
- The rename box opens with the name as the file first writes it, with any quotes. A blank name closes it, and so does one that differs only in spacing or invisible characters. It keeps to its event through outside changes, and says so if no claim names that any more.
- A rename drops the spaces around what's typed. Punctuation after the old name stays, and so do the line's mark and spacing. It only adds a space where the old name's quote touched a word, and `[waiting]` where an unmarked line would then be misread, as one that begins with `#` or `[` would.
- A rename is refused if any claim, whatever its status, would become unreadable or say something else. So two events can't become one while a claim names both, or if the canon would then conflict. The box has room for ten rows of the reason.
- A claim that already has the new name, letter for letter, isn't counted as changed, and isn't part of the step. When two events become one, the other's claims keep their spellings.
- Undoing a rename stays on the same screen, and leaves alone any claim that was typed since. If a later step was forgotten, its statuses and its other names stay. If the old names would then contradict the canon or spoil a claim, the undo is refused whole, and stays the next to be undone.
- My own rename is never counted as decisions lost or added. To another editor who has the file open, it's an outside change like any other.
- Stories with waiting claims are listed first, and each group is ordered by first claim. The cursor goes with its story when that changes group, or is moved or retitled in the file. Find looks in the titles.
- In a story's trial, a clash is measured against the canon plus the claims that passed before it. It's said to miss "the canon" only if no link of its chain is waiting.
- In a story's details, a chain of more than 200 links scrolls in a box of its own, which a further Tab reaches.
- A key on a story that has nothing to act on says so, and leaves nothing to undo. `x` withdraws the story even while its details have the focus.
- For `--report`, a part of a title is compared as Find compares it, except that spaces at its ends count. A missing or broken file exits with 1, as it does for `--timeline`.
- In a box, each line break counts as a space, though a field of one row draws any but CR and LF as `?`. Such a field never gets a CR or LF that ends a paste, since the terminal library drops it.
- Saving ends every line with LF, and drops a byte-order mark from the start of the file.
- The timeline lists dated events by earliest year, then undated ones in an order that the canon allows, and then those that only legends name. Waiting and rejected claims are left out.
