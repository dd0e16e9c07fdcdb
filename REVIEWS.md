# Reviews

## 2027-01-07, at 1b16716
I read the code and drove the built program in a terminal. I tried renames to odd names (quotes, `#`, `[`, accents, emoji, pasted lines), odd spaces and line endings, links, tiny screens, a file that's cut short or replaced while in use, the same story twice, the program's output appended to its own file, a failing disk, and 14 worlds of 20,000 claims.

In 150 sessions of random keys, with about 1,800 renames and merges, nothing panicked, and undoing everything gave back each file byte for byte. Two editors and a writer who appended 200 lines, all at once, lost no line. I saw no wrong range or chain.

### Bugs, worst first
**1. Typing a claim can split its story in two, and a story that contradicts itself then gets ✓.**
- Input: this file, which has two spaces after the comma. Press `n`, leave the story as it's filled in, type `The flood is in 2080`, and press Enter and `4`. A no-break space in the title does the same.

      # Salt Water,  by Ngozi Eze
      The flood is in 2071

- Right: one story, with two waiting claims and ✗. The form showed that story's exact title, and a story is all the claims under one title (README.md, and rule 10 in NOTES.md).
- Seen: the claim is saved under a new heading with one plain space, and nothing says so. There are two stories, each with ✓, whose titles look the same in the no-break case. `--report salt` says that several stories match. With the exact title, it leaves the new claim out and gives the writer ✓.

**2. A rename that's said to have failed can be in the file, with no undo.** The last programmer suspected this.
- Input: on a copy of examples/lagos.txt, rename The Great Flood to `The Deluge`, while the disk fails at the save's last step. `strace -f -e trace=fsync -e inject=fsync:error=EIO:when=2 tmp/main FILE` does that.
- Right: either every claim keeps its old words, on screen and in the file (TICKET.md, case 8), or the rename counts as made and `u` undoes it. "My own rename never counts as decisions lost or added."
- Seen: the box says "That wasn't done, as it couldn't be saved", but all seven claims are renamed in the file. Within a second the timeline has The Deluge, and the message is "The file has changed. Decisions lost: 6. Decisions added: 6." Then `u` says "There's no decision to undo."

**3. A story with other line breaks is swallowed by its heading.**
- Input: append this to the sample while it's open. It's the same with U+2028, a word processor's soft line break, in place of each `\r`.

      printf '# Rain, by Bisi\rThe Great Flood is in 2072\rThe war is in 2090\n' >> FILE

- Right: the two claims are listed, or the file is refused (rule 8 in NOTES.md).
- Seen: "The file has changed, and was read again", and the queue still has 8 claims. A whole file with CR endings that begins with a heading opens as "No claims are waiting."

**4. Renaming doubles the stop at the end of a name.**
- Input: `[canon] Eko Transit Ltd. is in 2071`. On the timeline, press `e`, which offers `Eko Transit Ltd`. Make that `Eko Transit Ltd.` and press Enter.
- Right: nothing changes, since the claim already has that name, letter for letter (NOTES.md).
- Seen: "Renamed: 1 claim changed", and the claim reads `Eko Transit Ltd.. is in 2071`.

### For the owner to decide
I saw each of these. All but the last two are as README.md or NOTES.md describes.
- Should undo outlast an appended story? Merge two events, let a writer append a story, and `u` says "There's no decision to undo." Nothing then records which claims named which event. Only NOTES.md warns of this.
- Should a stop that a rename brought in leave with that name? Rename an event to `Omiyale!` and then to `The Deluge`, and its claims read `The Deluge! is in 2071`. Typing `Omiyale` counts as unchanged, so the box can't remove the `!`.
- Should a rename and its undo keep CR LF endings and a byte-order mark? Every save drops them, so such a file isn't "exactly as it was" after `u`.
- Are the lists of doubtful words enough? `Tunde allegedly dies before the flood` and `Tunde is unlikely to be born before the flood` are read as plain orderings of new events. `Tunde turns twenty five years after the flood` is read as "Tunde turns", 25 years after.
- Should keys pause after an outside decision? If someone else decides the claim on the screen, `r` a second later rejects the next one.
- Are the known risks of appending acceptable? A writer who has had the file open since before a save, and writes after the program quits, loses those words. A story that's appended after a note with no newline is credited to the story above it.
- Should lost waiting claims be reported? If a text editor saves an older copy over a newly appended story, the only message is "The file has changed, and was read again."
- Is about 6 s to open a file acceptable? It took that long for 10,000 events that each have a range of years and form a chain, in shuffled order. README.md gives 1 to 2 s for long chains out of order.

## 2027-01-07, at abc2324
I read the code, and drove the built program in a terminal, looking where the last review didn't. I tried the cursor in a contradiction's chain, the typing form, pastes, hard links, the file's owner and mode, signals while appended words wait to be put back, a file that goes and comes back, pipes, control characters, long names at 80 by 24, about 55 odd sentences and huge numbers, and 13 stories of up to 20,000 claims.

In 120 random worlds, I compared the timeline's years, each report's misses, and the stories' narrowed dates, new events and shut-out claims with a model of my own. They all agreed. Nothing panicked. The code hasn't changed since the review above, so its four bugs stand.

### Bugs, worst first
**1. After an outside change, `x` in a chain retracts a claim that the editor didn't pick.**
- Input: open this file in two terminals. In the first, press Tab and Down, to highlight #2 in #4's chain. In the second, admit #5. Once the first has read the change, press `x` there.

      [canon] The flood is in the 2070s
      [canon] Tunde is born 5 years after the flood
      [canon] The war is in 2075
      Tunde is born in 2090
      The flood is before the war

- Right: #2 is retracted, as it's still in the chain. "The cursor stays on its claim or event all the same, unless that's reworded or leaves the list" (NOTES.md).
- Seen: "#5 is back in the queue", which takes back the other editor's decision. #2 stays in the canon.
- A renumbering does it too. In the sample, press `2`, go to #8, and press Tab to highlight #3 in its chain. Insert a waiting claim above #1 by hand, wait a second, and press `x`. The seawall's canon claim stays, and the rejected claim returns to the queue instead.

**2. Pressing Enter on a claim's unchanged words throws away an undo.**
- Input: in the sample, admit #11. Press `4`, go to Makoko Rising, and withdraw it with `x`. Press Enter to see #5, then `e` and Enter with nothing typed, and then `u`.
- Right: #5 to #7 are canon again, and #8 is rejected again. A step is only forgotten when one of its claims "is reworded" (NOTES.md), and here the file is the same, byte for byte.
- Seen: "Undone: #11 is back in the queue", and then "There's no decision to undo." The story's four decisions are gone, and nothing warned of that.

**3. With a hard-linked backup, an appended story is doubled, or gets into the wrong file.**
- Input: open a copy of the sample as world.txt, run `ln world.txt backup.txt` (as `cp -l` does), and admit #11. Restore it with `mv backup.txt world.txt`, wait a second, and append this.

      printf '# Rain, by Bisi\nThe war is in 2090\n' >> world.txt

- Right: the file has the story once, as it was written.
- Seen: the program writes a second copy of it into the file, and only says "The file has changed, and was read again."
- If the backup isn't restored, a draft that's appended to backup.txt is copied into world.txt, though the save has made them separate files.

**4. A rewording is refused for a change that wasn't to its claim.**
- Input: in the sample, press `e` on #11 and type a word. Add a note or a blank line at the top of the file, wait a second, and press Enter.
- Right: it's saved. The claim has the same words, number, status and story.
- Seen: "That claim has changed in the file since you began", at every Enter. The editor has to cancel and type it again.

### For the owner to decide
I saw each of these.
- Should the warning about lost decisions wait to be dismissed? Any key clears it, as NOTES.md says, even a letter typed in a form. So while a claim is being typed, it shows for one keystroke. If two keys arrive together and the first meets the change, it's never drawn at all, though rule 9 says that every loss is reported.
- Should `n` be safe while a writer is appending? A writer with the file open sends `# Rain` and `The war is in 2090`. The editor types a claim for a new story, Sun, and the writer sends `The war is in 2095`. That's credited to Sun, and both stories get ✓, though Rain contradicts itself. README.md only says that lines may land below another writer's.
- Should `##` start a story? It does, as README.md allows. With `## Chapter 1` under each of two titles, the titles vanish, and both writers' claims make one story called "Chapter 1", which one key decides.
- Should `twenty–five years`, with an en dash, be refused? It's read as 5 to 20 years, since a range may be written high to low. With a hyphen it's 25.
- Should a list's bullets be dropped? With the flood in 2071 in the canon, `- The flood is in 2080` is about a new event, "- The flood", so it doesn't conflict. So is `‘The flood’ is in 2080`, in single quotes.
- Should one writer's link stop all work? Appending `See https://example.org/rain#notes` counts as a hidden heading, as NOTES.md says, and nothing can be saved until the file is mended by hand.
- Is 8 s for a key acceptable? `4` took that long, and `a` 4 s, on one story of 9,999 claims `e1 before e0`, `e2 before e1` and so on, with each event `between 2000 and 30000` in the canon. README.md's slowest known key is nearly 5 s.
