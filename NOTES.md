# Notes

## Rules that must always hold
README.md lists the known limits of rules 5 and 7.

1. All the claims in the canon can be true together, in whole-numbered years.
2. When I'm told of a contradiction, the claims listed really can't all be true. A claim that could be true is never refused.
3. The range that I'm shown is exactly what the canon allows: every year in it is possible, and none outside it is.
4. Only the claims that are in the canon now constrain dates. Legends, waiting claims and rejected ones never do, and retracting a claim gives back all the freedom that it alone had removed, and no more.
5. A decision that the screen shows as made is saved, and saving never loses anyone's words.
6. A sentence that can't be read never becomes canon or a legend, never affects a date, and is never lost.
7. Every claim that's typed, and every line that isn't blank, a note or a heading, is listed as a claim under its own story, or else it or the file is refused with a reason.
8. Every decision that's added or lost from outside while the program runs is reported, and stays so until I dismiss the warning or quit.
9. A story with waiting claims has ✓ just when they can all be read and be true together with the canon.
10. A decision on a story, a rename, or the undo of either changes all its intended claims or none, and nothing else, on screen and in the file.
11. Giving an event a name that no other event has changes no range and no verdict.
12. `x` in a chain retracts the claim that I picked, or nothing.

## Other rules

### Years and sentences
- Years are plain integers, with a year 0 and negative years, and no earliest or latest. A written number has to fit in 64 bits.
- "Before" means at least one year earlier, so "at most 5 years before" means 1 to 5 years before. "No later than" allows the same year. "The 2100s" is a decade, and not a century. A range may be written high to low.
- "Between" is refused if its first year is written with four or more digits, even after a minus sign, and its second with one or two and no minus sign. So is a decade of one or two digits. "Between 90 and 2080" and "the 170s" are taken as they stand.
- The words that get a sentence refused are negations with any apostrophe or none, hedges such as "or", a length of time or a date inside a name, a name that's only a date, such as "the mid-2030s", and a word such as "about" or "within" just before the relation.
- A capital letter marks most such words as part of a name, as in "the Thirty Years War". It doesn't for a negation or the sentence's first word, or if the relation has capitals too.
- A sentence is also refused if it has a comma or another stop inside its relation, as in "turns twenty, five years after the flood", or if a `#` heading or a `//` note has run into it.
- A sentence that can't be read has a number, can be found and retracted, and names no event. A box only saves a sentence that can be read.
- Accents count in a name. Invisible characters, such as a byte-order mark or a soft hyphen, count nowhere. An event is shown as it was first spelled in the file.

### Reviewing a claim
- A claim's number is its place among the file's claims, so inserting one above it by hand renumbers it. The cursor stays on its claim or event all the same, unless that's reworded or leaves the list.
- A claim that's in the canon is shown beside what the rest of the canon allows.
- The box in which a claim is typed points out new events by the same rule as a claim's details.
- A contradiction can't be overruled. If several chains contradict a claim, one is shown. Retracting a link of it brings up the next, with the highlight on the same row.
- Through outside changes, a chain's highlight keeps its claim and the focus, even behind a box or if another claim's chain comes up. The claim is known by its words and its story, and is followed if that's retitled. If it can't be told from a copy in the same story, it counts as removed.
- If the highlighted claim is reworded or leaves the chain, the focus goes back to the list. `x` then does nothing and says why, until I press another key outside a box or move the cursor. Tab picks afresh.

### Stories
- Stories with waiting claims are listed first, and each group is ordered by first claim. The cursor goes with its story when that changes group, or is moved or retitled in the file. Find looks in the titles.
- In a story's trial, a clash is said to miss "the canon" only if no link of its chain is waiting.
- In a story's details, a chain of more than 200 links scrolls in a box of its own, which a further Tab reaches.
- A key on a story that has nothing to act on says so, and leaves nothing to undo. `x` withdraws the story even while its details have the focus.
- For `--report`, a part of a title is compared as Find compares it, except that spaces at its ends count. A missing or broken file exits with 1, as it does for `--timeline`.

### Boxes
- Enter on a claim's words or an event's name that's unchanged, or differs only in spacing or invisible characters, just closes the box, even if the words can't be read or the file has changed.
- A story that's left as `n` filled it in keeps exactly that title, even if the file has since lost it. In a typed title, spaces at the ends don't count. It may mean a heading with no claims, though among look-alikes a story with claims comes first.
- Each line break in a box counts as a space, though a field of one row draws any but CR and LF as `?`.
- A claim's box has room for twelve rows of its reading or of the reason that it's refused, and the rename box for ten.

### Renaming
- The rename box opens with the name as the file first writes it, with any quotes. It keeps to its event through outside changes, and says so if no claim names that any more.
- A rename drops the spaces around what's typed. Punctuation after the old name stays, and so do the line's mark and spacing. It only adds a space where the old name's quote touched a word, and `[waiting]` where an unmarked line would then be misread, as one that begins with `#` or `[` would.
- A claim that already has the new name, letter for letter, isn't counted as changed, and isn't part of the step. When two events become one, the other's claims keep their spellings.
- My own rename is never counted as decisions lost or added, though it is for another editor who has the file open.

### Undo
- Undo covers this session's steps. It forgets a whole step when any of its claims is reworded.
- Undoing a decision brings up its claim or its story. Undoing a rename stays on the same screen, and leaves alone any claim that was typed since, and the statuses and other names that a forgotten step gave.
- If a later step was forgotten, an undo may contradict the canon or spoil a claim. It's then refused whole, and stays the next to be undone.

### The file
- The message that refuses a file names the lines at fault.
- A claim may hide a heading if it has a `#` that stands alone, or is inside a word or at its end. Quotes around the `#` rule that out, unless the line has a quotation mark that isn't closed. Notes and headings aren't searched.
- The file is checked for changes every second. While it's broken or missing, the last good world stays on the screen and nothing can be changed. The screen has room for six rows of the reason, and `--timeline` prints all of it.
- When the file changes, its decided claims are compared with the last good world's, by wording and mark, counting repeats. So a changed mark, or a decided claim in other words, is one decision lost and one added, and moving a line or retitling its story is neither.
- The Esc that dismisses the warning about such decisions leaves any other message on the screen. A change that leaves the decisions alone is said to have been read again, unless the warning's counts have grown since the last key.
- A key that meets someone else's newer change to the file does nothing, and says so, beside any warning about decisions. Words that were appended during a save count as such a change, and nothing else is saved until they're back in the file.
