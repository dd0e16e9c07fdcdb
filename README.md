# Admit It to the Canon

This is a terminal program for the editor of a shared fictional world. Each new story comes with short claims about when things happen, such as "Adaeze is born twenty to thirty years before the Great Flood". The program tests each claim against the *canon*, which is the history that has been accepted so far.

You admit a claim to the canon, reject it, or record it as a *legend*, a tale that's kept but sets no dates. If a claim can't be true, the program shows the chain of accepted claims that rules it out. It also prints the world's timeline, with the sources of each date.

## Reviewing your first story
Build the program, and open a copy of the sample world. Every decision is saved into that file at once.

    stet build -o tmp/canon
    cp examples/lagos.txt tmp/lagos.txt
    tmp/canon tmp/lagos.txt

Press `4` to list the stories. The first is The Last Danfo, and its ✗ means that its waiting claims can't all join the canon. Press Enter to see its first problem.

```
╭ #12 · The Last Danfo, by Folake Adeyemi ─────────────────────────────────────╮
│ Adaeze is born in 2060                                                       │
│ Claimed ·············━·· 2060                                                │
│ Allowed ··━━━━━━━······· 2041 to 2051                                        │
│ ──────────────────────────────────────────────────────────────────────────── │
│ ✗ It misses the canon by 9 years, because of 2 claims (Tab to pick one):     │
│ #1 The Great Flood is in 2071 — The Year the Lagoon Came In, by Ngozi Eze    │
│    ↳ The Great Flood: 2071 or earlier                                        │
│ #2 Adaeze is born twenty to thirty years before the Great Flood — The Year   │
│ the Lagoon Came In, by Ngozi Eze                                             │
│    ↳ Adaeze is born: 2051 or earlier                                         │
```

Claims #1 and #2 put Adaeze's birth in 2051 at the latest. You could retract one of them, but for now press `l` to keep this claim as a legend. Press `4` again, and the story has ✓. Press `a` to admit its other two waiting claims, and `q` to quit.

Now print the timeline, which is in Markdown.

    tmp/canon tmp/lagos.txt --timeline

It begins like this, with your legend and one of the claims that you admitted.

```
# Timeline

## Dated

- **2041 to 2051: Adaeze is born**
  - Claim 2: Adaeze is born twenty to thirty years before the Great Flood — *The Year the Lagoon Came In, by Ngozi Eze* (sets the date)
  - Claim 6: Adaeze is elected at least 35 years after Adaeze is born — *Makoko Rising, by Tunde Bakare*
  - Legend 12: Adaeze is born in 2060 — *The Last Danfo, by Folake Adeyemi*
- **2063 to 2068: The Eko Seawall is finished**
  - Claim 3: The Eko Seawall is finished 3 to 8 years before the Great Flood — *The Year the Lagoon Came In, by Ngozi Eze* (sets the date)
  - Claim 13: Baba Sule buys his danfo after the Eko Seawall is finished — *The Last Danfo, by Folake Adeyemi*
```

To tell the story's writer what you decided, print a report.

    tmp/canon tmp/lagos.txt --report danfo

## The keys
| Key | What it does |
|-|-|
| `1` `2` `3` `4` | Shows the queue of waiting claims, the decided claims, the timeline or the stories |
| Arrows, Page Up, Page Down, Home, End | Move through a list |
| Tab | Moves between the list and its details |
| `a` `r` `l` | Admits the claim, rejects it, or records it as a legend |
| `x` | Retracts a decided claim, or the highlighted link of a contradiction, back to the queue |
| `u` | Undoes the last rename, or the last decision on a claim or a whole story |
| `n` | Opens a box in which to type a new claim |
| `e` | Rewords a waiting claim, or on the timeline renames an event |
| `/` | Finds text in the list. Enter alone finds the last text again |
| Esc | Closes a box, or else dismisses the warning about decisions from outside |
| `q` | Quits |

## Judging a story whole
Claims that each fit the canon may still be impossible together, so screen `4` judges a story whole. A story is all the claims under exactly one title, wherever they stand in the file.

The story's waiting claims are tried in file order, each against the canon and those that passed before it. A claim that clashes or can't be read is a *problem*, and doesn't count against later ones. The story has ✗ if any claim clashes, `?` if its only problems are claims that can't be read, and ✓ if it has no problem. It has no mark if nothing is waiting.

The details explain every problem. They then say which dates the passing claims would narrow, which events would be new, and which waiting claims of other stories would be shut out. Press Tab to scroll through them.

| Key | What it does to the story |
|-|-|
| `a` | Admits all its waiting claims if it has ✓, or else names the first problem |
| `r` | Rejects all its waiting claims |
| `l` | Records all its waiting claims as legends, if they can all be read |
| `x` | Withdraws it, by returning all its decided claims to the queue |
| Enter | Shows its first problem in the queue, or else its first waiting claim |

`--report TITLE` prints the story's verdict and each claim's status, in Markdown. It says how each waiting claim fared, and whether each rejected claim or legend fits today's canon. TITLE is an exact title, or else any part of one, in any case. If no story matches, or several do, the program lists the candidates and exits with 1. A report never changes the file, and can't be asked for along with `--timeline`.

## Writing claims
A claim has one of these forms, where X is an event, and Y is another event or a year.

| Kind | Forms |
|-|-|
| A date | `X in 2071`, `X in the 2070s`, `X between 2060 and 2070` |
| An ordering | `X before Y`, `X after Y`, `X no later than Y`, `X no earlier than Y`, `X in the same year as Y` |
| A gap, with `before` or `after` | `X 5 years before Y`, `X 20 to 30 years before Y`, `X at least 5 years after Y`, `X at most 5 years after Y` |
| A gap either way | `X within 5 years of Y` |

Write years in full, since the century is never guessed. `in 71` means year 71, and `in the 70s` and `between 2080 and 90` are refused. A number of years up to ninety-nine may be spelled out.

An event's name is any text. Its capitals don't matter, and nor do the words "the", "is" and "was". Put a name in double quotes if it could be read as part of the claim, as in `"the night before rain" in 2071`. The screen points out each event that nothing else in the canon names, since that may be a misspelling.

The program won't read a sentence if a name that isn't in quotes seems to negate it, hedge it or alter its gap, as "isn’t", "probably" and "20 years or more" do. Such a sentence has `?` in the queue, and its details give the reason. You can reword it or reject it, but you can't admit it or make it a legend.

When you press `n`, the box fills in the file's last story. If the cursor is on a story whose title differs from another only in spacing, it fills in that one instead. If you type a title, it means the story with exactly that title, or else the first whose title differs only in spacing, or else a new story.

## The timeline, and renaming an event
The timeline lists dated events by their earliest year, then undated ones in an order that the canon allows, and then those that only legends name. It leaves out waiting and rejected claims.

To rename an event, select it there and press `e`. Type the new name as you would in a claim, and press Enter. It replaces the old name, with its quotes and any "the" in front, in every claim that names the event, whatever that claim's status or story. Headings, notes, sentences that can't be read and longer names are left alone. A blank name changes nothing. One `u`, on any screen, puts the old words back.

If another event already has the new name, the two become one. The box stays open and says why if a claim names both of them, if the canon would then conflict, if the name would be misread in any claim, or if the file can't be saved.

## The world's file
The world is one file of plain text. If the file doesn't exist, it's created when you type the first claim.

    # Salt Water, by Ngozi Eze
    // A note, which the program ignores.
    [canon] The Great Flood is in 2071
    Adaeze is born twenty to thirty years before the Great Flood

A heading names the story that the claims below it come from. It has a space, or the line's end, after its `#` signs. A claim with no mark is waiting, and the program marks it `[canon]`, `[legend]`, `[rejected]` or `[waiting]` as you decide. A claim that begins with `#` needs its mark from the start, as in `[waiting] #EndSARS returns in 2071`.

The file won't open if such a mark is missing, if a mark is unknown, or if the canon conflicts. Nor will it open if a sentence that can't be read is marked `[canon]` or `[legend]`, or may hide a heading.

LF, CR, CR LF, a vertical tab, a form feed, U+0085, U+2028 and U+2029 each end one line, and the line numbers in messages count them all. A save ends every line with LF, and drops a byte-order mark from the start of the file.

To submit a story, a writer adds it to the end of the file, as with `cat story.txt >> world.txt`. That works while the program is running. If the words arrive during a save, the program puts them back into the new file. If it can't, it says so and keeps trying, and at the end it prints the words and exits with 1.

The program believes the file's marks, whoever wrote them. If decisions change from outside, the screen warns you, as in `The file has changed. Decisions lost: 3. Decisions added: 0. Esc to dismiss.` The warning stays on every screen until you press Esc with no box open, and further changes add to its counts until then.

## Known limits

### Reading
- Doubtful sentences are spotted by lists of words, which can't be complete. "Tunde allegedly dies before the flood" is read as a plain claim about a new event, so check what the screen says is claimed.
- "Twenty–five", with an en dash, means 5 to 20.
- Bullets and single quotes become part of a name, so `- The flood` and `‘The flood’` are new events.
- `## Chapter 1` starts a story, as any heading does.
- A line with a link that has `#` in it can be taken to hide a heading, which stops the file from opening.

### Typing and renaming
- A field of one row drops a CR or LF that ends a paste, so what you type next joins the last word.
- A rewording is refused if a line was added above its claim while the box was open.
- A rename can double a name's last stop, as in "Ltd..", or leave the old name's stop behind.

### Sharing the file
- Any outside change to the file forgets every undo, even that of a rename which merged two events.
- Waiting claims that are lost in an outside change aren't reported. Only decisions are.
- If someone else decides the claim on your screen, the next one comes up within a second, and a key that you press just then decides that one.
- A text editor that saves an older copy of the file overwrites the decisions that were made since.
- If the file's last line has no newline, the next story's heading joins that line. That's usually refused, but after a note it goes unnoticed, and the new claims are credited to the story above.
- A story that's appended in pieces can be split. A save ends a half-written line, and a piece that lands below another story's heading, even one that you've just typed, is credited to that story. With two editors at work, the pieces may also land out of order.

### Saving
- If a save fails at its last step, the screen says that it wasn't done, but the whole change is in the file, with no undo.
- Text that's appended to a hard-linked backup is copied into the world, or is doubled if that backup was restored.
- Words that are appended during a save are lost if the program is killed, or the power or the disk fails, before they're put back. That usually takes milliseconds, or up to a second if the writer has had the file open since before the save.
- A writer who has had the file open since before a save loses what they write after the program has quit, or after a pause of more than 60 decisions.
- Words can be lost if someone saves the whole file at the instant that a decision is saved.

### Speed
These times were measured by hand, in worlds of about 20,000 claims. Most such worlds open in under a second, and most keys take under a second in them. Long chains of claims are the slow cases.

- Take 10,000 events, each `between 2000 and 30000`. If a shuffled canon chains them by "before", the file takes 4 to 7 s to open.
- Merging two events, or undoing that, rebuilds the canon, and so takes about 7 s in that world. A plain rename takes up to 0.3 s.
- If that chain is one waiting story instead, `4` can take 7 to 10 s, and `a` 5 s more.
- If a canon with a long chain is edited into a contradiction, finding that can take 7 or 8 s, and the screen waits.
- If a story has 8,000 claims that each span thousands of links of a chain, a key takes 2 to 5 s, and its report takes from 20 s to a minute.

## What's proved
The compiler proves the following for any claims and any sequence of decisions. The proofs are about the world as the program holds it, and not about how that's read from the file, written back or put on the screen. They apply whenever the program gives an answer, and they don't say what a failed save leaves in the file.

### The canon
- The claims in the canon can always be true together, in whole-numbered years. Where a story's claims are admitted together, that rests on a check of the new years on every call.
- A claim is only refused as a contradiction if it can't be true along with the canon claims that are blamed. The canon takes any other claim that you admit, if it can be read and the file can be saved.
- A file's canon is refused just when it's inconsistent. The claims that are blamed are all in the canon, and really conflict.
- Ranges depend only on the claims that are in the canon now. So legends never constrain dates, and after a retraction the ranges are as if that claim had never been admitted.
- A sentence that can't be read never affects a date. It keeps its number and its words through any decision, and is only ever waiting or rejected.

### What you're told
- The allowed range is exact: the rest of the canon allows every year or gap in it, and no other.
- The verdict is right, whether it's that the claim fits, already follows or is contradicted. So is the queue's ✓ or ✗.
- The claims that a contradiction lists are in the canon, and can't all be true along with the claim. Each step's conclusion follows from its own claim and those above it.
- "Misses the canon by N years" is the exact distance between the claimed range and the allowed one.
- A claim that fits lists just the events whose years it narrows, with their exact years before and after.
- An event counts as new just when no other claim in the canon names it.
- The timeline has every event that the canon or a legend names, with its exact years, and just the canon claims and legends that name it.
- These answers are never out of date, even when the program remembers one to save time.

### Stories
- A story with waiting claims has ✓ just when they can all be read and be true together with the canon. It has no mark just when nothing is waiting, and neither is ever out of date. Telling ✗ from `?`, and which claims are the problems, are only tested.
- For a claim that clashes, the allowed range and the miss are exact, the claims that are listed really conflict with it, and each step follows. The dates that the story would narrow are exact, and none is left out. It's only tested that these details come from the right passing claims, and are never out of date.
- A decision on a story covers just its waiting claims, and a withdrawal just its decided ones.

### Deciding and saving
- A decision, or its undo, changes the status of all the claims that it covers and no others, or else changes nothing. It's only tested that an undo picks the right claims and their old statuses.
- Unless the save fails, a decision is only refused if the canon couldn't then be true, or if it would make canon or a legend of a sentence that can't be read.
- Once the program has started, another world only reaches the screen after it has been saved to the file or read from it. It's only tested that the saved file has the new marks, and keeps every other line.
- The program never writes the file without first checking for other people's changes. A save checks against what the program last saw there.
- Whenever the running program reads a changed world from the file, it compares that with the one on the screen. Comparing two lists of decisions finds any loss, even of one copy among several, and never a false one. Making those lists, and the warning with its two counts, are only tested.

### Renaming
- A rename changes only the claims that name the event, and skips none of them. Every claim keeps its number, status and story, and the file's other lines keep their words. It's only tested that the new words are right, and what a merge does to the dates.
- An undo changes only the claims that its rename did, and gives the old words back to each that's still as the rename left it. It's only tested that their lines come back letter for letter.
- A rename or its undo starts from the world on the screen, and goes in one save. It's only tested that every refusal has a good reason.
- Giving an event a name that no other event has changes no range and no verdict. That rule is checked on every call. Telling whether another event has the name is only tested.

## What's checked at run time
Besides the two checks named above, the program checks that a sum of years fits in 128 bits, that each link of a chain limits its event in the direction being explained, and that a contradicted claim lies outside the allowed range. If one of these failed, the result would be a panic, and not a wrong answer.

## What's only tested
- Tests cover reading sentences and the file, including which sentences are refused, and that a world's text reads back as the same world.
- They cover putting the proved answers into words, on the screen, in Markdown and in the message that refuses a file. That includes each claim's number, the list of stories, choosing one for `--report`, and looking up the events that a claim names. It's also only tested that the program doesn't panic.
- A separate model checks that a chain has no claim to spare and accounts for the whole miss. It checks the timeline's order and the chains that it gives for an event's years, and a story's problems, its new events and the claims that it would shut out.
- A rename is compared with replacing the name by hand, which checks its text and when two events can become one. The claims that keep two events apart are checked to really conflict.
- Tests press keys and edit the file, to check which claim or story a key acts on, and undo. They check that `x` in a chain retracts the picked claim or nothing, which story a typed claim joins, that the warning about decisions stays until it's dismissed, and that Enter on unchanged words keeps every undo.
- Saves are tested on a full or failing disk, through a crash or a power cut, with two editors at once, and with a story appended at each step. test/appends.py appends 300 lines while the built program saves decisions.
- Three scripts run the built program on worlds of 20,000 claims. test/large.py checks the timeline's years. test/stories.py and test/renames.py check what's saved, and allow each key 4 s and 10 s. They don't include the slowest cases under [Speed](#speed).
