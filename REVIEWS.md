# Reviews

## 2027-01-07, at 1b16716
I read the code and drove the built program in a terminal. I tried renames to odd names (quotes, `#`, `[`, accents, emoji, pasted lines), odd spaces and line endings, links, tiny screens, a file that's cut short or replaced while in use, the same story twice, the program's output appended to its own file, a failing disk, and 14 worlds of 20,000 claims.

In 150 sessions of random keys, with about 1,800 renames and merges, nothing panicked, and undoing everything gave back each file byte for byte. Two editors and a writer who appended 200 lines, all at once, lost no line. I saw no wrong range or chain.

### Bugs, worst first
**1. Typing a claim can split its story in two, and a story that contradicts itself then gets ✓.**
- Input: this file, which has two spaces after the comma. Press `n`, leave the story as it's filled in, type `The flood is in 2080`, and press Enter and `4`. A no-break space in the title does the same.

      # Salt Water,  by Ngozi Eze
      The flood is in 2071

- Right: one story, with two waiting claims and ✗. The form showed that story's exact title, and a story is all the claims under one title (README.md, and rule 10 in NOTES.md).
- Seen: the claim is saved under a new heading with one plain space, and nothing says so. There are two stories, each with ✓, whose titles look the same in the no-break case. `--report salt` says that several stories match. With the exact title, it leaves the new claim out and gives the writer ✓.

**2. A rename that's said to have failed can be in the file, with no undo.** The last programmer suspected this.
- Input: on a copy of examples/lagos.txt, rename The Great Flood to `The Deluge`, while the disk fails at the save's last step. `strace -f -e trace=fsync -e inject=fsync:error=EIO:when=2 tmp/main FILE` does that.
- Right: either every claim keeps its old words, on screen and in the file (TICKET.md, case 8), or the rename counts as made and `u` undoes it. "My own rename never counts as decisions lost or added."
- Seen: the box says "That wasn't done, as it couldn't be saved", but all seven claims are renamed in the file. Within a second the timeline has The Deluge, and the message is "The file has changed. Decisions lost: 6. Decisions added: 6." Then `u` says "There's no decision to undo."

**3. A story with other line breaks is swallowed by its heading.**
- Input: append this to the sample while it's open. It's the same with U+2028, a word processor's soft line break, in place of each `\r`.

      printf '# Rain, by Bisi\rThe Great Flood is in 2072\rThe war is in 2090\n' >> FILE

- Right: the two claims are listed, or the file is refused (rule 8 in NOTES.md).
- Seen: "The file has changed, and was read again", and the queue still has 8 claims. A whole file with CR endings that begins with a heading opens as "No claims are waiting."

**4. Renaming doubles the stop at the end of a name.**
- Input: `[canon] Eko Transit Ltd. is in 2071`. On the timeline, press `e`, which offers `Eko Transit Ltd`. Make that `Eko Transit Ltd.` and press Enter.
- Right: nothing changes, since the claim already has that name, letter for letter (NOTES.md).
- Seen: "Renamed: 1 claim changed", and the claim reads `Eko Transit Ltd.. is in 2071`.

### For the owner to decide
I saw each of these. All but the last two are as README.md or NOTES.md describes.
- Should undo outlast an appended story? Merge two events, let a writer append a story, and `u` says "There's no decision to undo." Nothing then records which claims named which event. Only NOTES.md warns of this.
- Should a stop that a rename brought in leave with that name? Rename an event to `Omiyale!` and then to `The Deluge`, and its claims read `The Deluge! is in 2071`. Typing `Omiyale` counts as unchanged, so the box can't remove the `!`.
- Should a rename and its undo keep CR LF endings and a byte-order mark? Every save drops them, so such a file isn't "exactly as it was" after `u`.
- Are the lists of doubtful words enough? `Tunde allegedly dies before the flood` and `Tunde is unlikely to be born before the flood` are read as plain orderings of new events. `Tunde turns twenty five years after the flood` is read as "Tunde turns", 25 years after.
- Should keys pause after an outside decision? If someone else decides the claim on the screen, `r` a second later rejects the next one.
- Are the known risks of appending acceptable? A writer who has had the file open since before a save, and writes after the program quits, loses those words. A story that's appended after a note with no newline is credited to the story above it.
- Should lost waiting claims be reported? If a text editor saves an older copy over a newly appended story, the only message is "The file has changed, and was read again."
- Is about 6 s to open a file acceptable? It took that long for 10,000 events that each have a range of years and form a chain, in shuffled order. README.md gives 1 to 2 s for long chains out of order.
