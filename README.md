# Admit It to the Canon

A continuity queue for a shared fictional world. It shows each proposed date or ordering beside the range that accepted history allows. The editor admits it, rejects it or records it as a legend. A contradiction brings up the chain of claims responsible, and the output is a timeline with sources.

    stet build -o tmp/canon
    cp examples/lagos.txt tmp/lagos.txt
    tmp/canon tmp/lagos.txt                  # review the queue
    tmp/canon tmp/lagos.txt --timeline       # print the timeline as Markdown
    tmp/canon tmp/lagos.txt --report salt    # print a report for a story's writer

```
│ Adaeze is born in 2060                                                       │
│ Claimed ·············━·· 2060                                                │
│ Allowed ··━━━━━━━······· 2041 to 2051                                        │
│ ──────────────────────────────────────────────────────────────────────────── │
│ ✗ It misses the canon by 9 years, because of 2 claims (Tab to pick one):     │
│ #1 The Great Flood is in 2071 — The Year the Lagoon Came In, by Ngozi Eze    │
│    ↳ The Great Flood: 2071 or earlier                                        │
│ #2 Adaeze is born twenty to thirty years before the Great Flood — The Year   │
│ the Lagoon Came In, by Ngozi Eze                                             │
│    ↳ Adaeze is born: 2051 or earlier                                         │
```

| Key | What it does |
|-|-|
| `1` `2` `3` `4` | Shows the queue, the decided claims, the timeline or the stories |
| Arrows, Page Up, Page Down, Home, End | Move through a list |
| Tab | Moves between the list and its details |
| `a` `r` `l` | Admits the claim, rejects it, or records it as a legend |
| `x` | Retracts a decided claim, or the highlighted link of a contradiction, back to the queue |
| `u` | Undoes the last rename, or the last decision on a claim or a whole story |
| `n` `e` | Types a new claim, or rewords a waiting one. On the timeline, `e` renames the event |
| `/` | Finds text in the list. Enter alone finds the last text again |
| Esc | Closes a box, or else dismisses the warning about decisions from outside |
| `q` | Quits. Every change is already saved |

## Stories
Claims that each fit the canon may still be impossible together, so screen `4` judges a story whole. A story is all the claims under exactly one title, wherever they stand.

`n` fills in the file's last story, or the cursor's if another title differs from that one's only in spacing. Left alone, it means exactly that story. A title that you type means the story with exactly that title, or else the first whose title differs only in spacing, or else a new story.

A story's waiting claims are tried in file order, each against the canon plus those that passed before it. One that clashes or can't be read is a *problem*, and doesn't count against later ones. The story has ✗ if any claim clashes, else `?` if any can't be read, else ✓, and no mark if nothing is waiting. The details explain every problem, and then give what the passing claims would do: the dates that they'd narrow, the events that would be new, and the waiting claims of other stories that they'd shut out. Tab moves there, to scroll.

| Key | What it does to the story |
|-|-|
| `a` | Admits all its waiting claims if it has ✓, or else names the first problem |
| `r` `l` | Rejects all its waiting claims, or records them all as legends if they can all be read |
| `x` | Withdraws it, by returning all its decided claims to the queue |
| Enter | Shows its first problem in the queue, or else its first waiting claim |

`--report TITLE` prints the verdict and each claim's status as Markdown, with the result of each waiting claim's trial, and whether each rejected claim or legend fits today's canon. TITLE is an exact title, or else any part of one, in any case. If no story matches, or several do, it lists the candidates and exits with 1. It never writes the file, and can't be given with `--timeline`.

## Renaming an event
On the timeline, `e` opens a box with the selected event's name. Type the new one as you would in a claim, with quotes if it needs them. Enter writes it into every claim that names the event, whatever its status or story, in place of the old name with its quotes and any "the" in front. Headings, notes, sentences that can't be read and longer names are left alone. Esc, a blank name or an unchanged one changes nothing.

If another event already has that name, the two become one. The box stays open and says why if a claim names both of them, if the canon would then conflict, if the name would be misread in any claim, or if the file can't be saved. One `u`, on any screen, puts the old words back.

## The world's file
It's plain text, and is created if it doesn't exist. To submit a story, add it to the end. That can be done while the program is running, within the limits under [Adding to a file that's in use](#adding-to-a-file-thats-in-use).

    # Salt Water, by Ngozi Eze
    // A note, which the program ignores.
    [canon] The Great Flood is in 2071
    Adaeze is born twenty to thirty years before the Great Flood

A heading names the story that the claims below it come from. It has a space, or the line's end, after its `#` signs. A claim with no mark is waiting, and the program marks it `[canon]`, `[legend]`, `[rejected]` or `[waiting]`. A claim that begins with `#` needs its mark, as in `[waiting] #EndSARS returns in 2071`, or the file won't open.

LF, CR, CR LF, a vertical tab, a form feed, U+0085, U+2028 and U+2029 each end one line, and the line numbers in messages count them all.

A claim has one of these forms, where X is an event, and Y is another event or a year.

| Kind | Forms |
|-|-|
| A date | `X in 2071`, `X in the 2070s`, `X between 2060 and 2070` |
| An ordering | `X before Y`, `X after Y`, `X no later than Y`, `X no earlier than Y`, `X in the same year as Y` |
| A gap, with `before` or `after` | `X 5 years before Y`, `X 20 to 30 years before Y`, `X at least 5 years after Y`, `X at most 5 years after Y` |
| A gap either way | `X within 5 years of Y` |

Write years in full, since the century is never guessed: `in 71` is year 71, and `in the 70s` and `between 2080 and 90` are refused.

Numbers of years up to ninety-nine may be spelled out. An event's name is any text, and its case and the words "the", "is" and "was" don't matter. Put a name in quotes if it could be read as part of the claim, as in `"the night before rain" in 2071`. A sentence is refused if a name that isn't in quotes seems to negate it, hedge it or alter its gap, as "isn’t", "probably" and "20 years or more" do. That goes by lists of words, which can't be complete, so check what the screen says is claimed. It also points out each event that nothing else in the canon names, which may be a misspelling.

A waiting sentence that's refused has `?` in the queue, in place of ✓ or ✗, and its details give the reason. It can be reworded or rejected, but not admitted or made a legend, and the timeline leaves it out. The file won't open if such a sentence is marked `[canon]` or `[legend]` or may hide a heading, if a mark is unknown, or if the canon conflicts.

### Adding to a file that's in use
A save puts a new file in the old one's place. The program keeps watching the old file, and puts back whatever is appended there, as by `cat story.txt >> world.txt`. If it can't, it says so and keeps trying, and at the end prints the words and exits with 1.

Words can still be lost in these cases.
- The program is killed, or the power or the disk fails, before they're put back. That usually takes milliseconds, or up to a second if the writer has had the file open since before the save.
- A writer has had the file open since before a save, and writes after the program has quit, or after a pause of more than 60 decisions.
- Someone saves the whole file, as a text editor does, at the instant that a decision is saved. A text editor that saves an older copy also overwrites the decisions made since.

The program believes the file's marks, whoever wrote them. If its decisions change from outside, the screen warns of it, as in `The file has changed. Decisions lost: 3. Decisions added: 0. Esc to dismiss.` That stays, on every screen and while a box is open, until you press Esc with no box open. Further changes add to its counts, which start again once it's dismissed.

Append a story in one piece where you can, and end it with a newline. Otherwise the next story's heading joins its last line, which is usually refused, but goes unnoticed after a note. A save ends a half-written line, and lines that are put back may land below another writer's, or, with two editors at work, out of order. A piece that lands below another story's heading, even one that you've just typed, is credited to that story.

## What's proved
These hold for any claims and any sequence of decisions, with three limits.
- They're about the world as the program holds it. Reading the file's sentences, writing the world back as text, putting answers on the screen, and what a key is aimed at are only tested.
- They don't say what a failed save leaves in the file. If the disk fails at the last step, the file has the whole change, though the screen says that it wasn't done.
- They apply when the program gives an answer. That it always does, with no panic, is only tested.

**The canon** (src/history.stet, src/ranges.stet)
- The claims in the canon can always be true together, in whole-numbered years. Where a story's claims are admitted together, that rests on a check of the new years on every call.
- A claim is only refused as a contradiction if it can't be true along with the canon claims that are blamed. The canon takes any other claim that the editor admits, if it can be read and the file can be saved.
- A file's canon is refused just when it's inconsistent. The claims that are blamed are all in the canon, and really conflict.
- A decision changes the status of that one claim, and a refused one changes nothing.
- Ranges depend only on the claims that are in the canon now. So legends never constrain dates, and after a retraction the ranges are as if that claim had never been admitted.

**Sentences that can't be read** (src/world.stet, src/app.stet)
- A sentence that can't be read never affects a date. It keeps its number and its words through any decision, and is only ever waiting or rejected.

**What the editor is told** (src/review.stet, src/timeline.stet, src/findings.stet, src/history.stet)
- The allowed range is exact: the rest of the canon allows every year or gap in it, and no other.
- The verdict is right, whether it's that the claim fits, already follows or is contradicted. So is the queue's ✓ or ✗.
- The claims that a contradiction lists are in the canon, and can't all be true along with the claim. Each step's conclusion follows from its own claim and those above it.
- "Misses the canon by N years" is the exact distance between the claimed range and the allowed one.
- A claim that fits lists just the events whose years it narrows, with their exact years before and after.
- An event counts as new just when no other claim in the canon names it.
- The timeline has every event that the canon or a legend names, with its exact years, and just the canon claims and legends that name it.
- These answers are never out of date, even when the program remembers one to save time.

**Stories** (src/trial.stet, src/clash.stet, src/outlook.stet, src/stories.stet, src/world.stet, src/app.stet, src/findings.stet)
- A story with waiting claims has ✓ just when they can all be read and be true together with the canon. It has no mark just when nothing is waiting. The mark is never out of date. Telling ✗ from `?`, and which claims are the problems, are only tested.
- For a claim that clashes, the allowed range and the miss are exact, the claims that are listed really conflict with it, and each step follows. The dates that the story would narrow are exact, and none is left out. That these details come from the right passing claims, and are never out of date, is only tested.
- A decision on a story covers just its waiting claims, and a withdrawal just its decided ones.
- A decision, or its undo, changes all the claims that it covers and no others, or else none. Unless the save fails, it's only refused if the canon couldn't then be true, or if it would make canon or a legend of a sentence that can't be read. That an undo picks the right claims and their old statuses is only tested.

**Renaming** (src/renaming.stet, src/world.stet, src/app.stet)
- A rename changes only the claims that name the event, and skips none of them. Every claim keeps its number, status and story. The file's other lines stay as they are, except that any save ends each line with LF and drops a byte-order mark. That the new words are right, and what a merge does to the dates, are only tested.
- An undo changes only the claims that its rename did, and gives the old words back to each that's still as the rename left it. That their lines come back letter for letter is only tested.
- A rename or its undo starts from the world on the screen, and goes in one save. That it's only refused for a good reason is only tested.
- Giving an event a name that no other event has changes no range and no verdict. That's checked on every call. Telling whether another event has the name is only tested.

**Saving** (src/view.stet, src/app.stet, src/world_file.stet)
- Once the program has started, another world only reaches the screen after it has been saved to the file or read from it. A decision changes just its own claims' statuses. That the saved file has the new marks, and keeps every other line, is only tested.
- The program never writes the file without first checking for other people's changes. A save checks against what the program last saw there.

**Decisions from outside** (src/view.stet, src/app.stet, src/decisions.stet)
- Whenever the running program reads a changed world from the file, it compares that with the one on the screen.
- Comparing two lists of decisions finds any loss, even of one copy among several, and never a false one. Making those lists, and the warning with its two counts, are only tested.

## What's checked at run time
That a sum of years fits in 128 bits, that each link of a chain limits its event in the direction being explained, that a contradicted claim lies outside the allowed range, that the years which are moved to make room for a story's claim still suit the canon, and that giving an event a name that no other has leaves every claim's meaning alone. A failure is a panic, and not a wrong answer.

## What's only tested
- Against a separate model: that a chain has no claim to spare, that its steps account for the whole miss, the timeline's order, and the chains that it gives for an event's years. For a story, also its problems, its new events and the claims that it would shut out.
- Against replacing the name by hand: a rename's text, and when two events can become one. Also that the claims which keep them apart really conflict.
- Listing and counting the stories, and choosing one for `--report`.
- Reading sentences and the file, including which sentences are refused, and that a world's text reads back as the same world.
- Putting the proved answers into words, onto the screen, into Markdown and into the message that refuses a file. The number that a claim is cited by, which claim or story a key acts on, and undo. Looking up the events that a claim or the form names, to ask whether they're new.
- On drawn edits and keys: that `x` in a chain retracts the picked claim or nothing, that every line break is read as LF is, which story a typed claim joins, that the warning about decisions stays until it's dismissed, and that Enter on unchanged words keeps every undo.
- That a save goes through, lasts and loses no words: on a full or failing disk, after a crash or a power cut, with two editors at once, and with a story appended at each step of a save. test/appends.py appends 300 lines while the built program saves decisions.
- Size. test/large.py checks the answers for worlds of 20,000 claims, but not their speed. By hand, one opens in about 0.2 s, or 1 to 2 s if it has long chains of claims out of order. If its canon was edited into a contradiction, finding that can take about 8 s, and the screen waits.
- The speed of the stories' keys. test/stories.py presses them in nine worlds of 20,000 claims in 2,000 stories, and allows each 4 s, for a busy machine. By hand, the slowest took 0.4 s at 80 by 24, and 0.7 s at 160 by 60. The slowest shape that's known is one huge story whose claims each span thousands of links of a chain in the canon: a key takes 1.2 s if it has 1,000 such claims, and nearly 5 s if it has 8,000. Its report then takes about a minute.
- The speed of renaming. test/renames.py renames, merges and undoes in three worlds of 20,000 claims, and allows each key 10 s. By hand, a new name took up to 0.2 s, and joining two events, or refusing to, up to about 1 s. That rebuilds the canon, so it can be as slow as opening the file.
