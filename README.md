# Admit It to the Canon

A continuity queue for a shared fictional world. It shows each proposed date or ordering beside the range that accepted history allows. The editor admits it, rejects it or records it as a legend. A contradiction brings up the chain of claims responsible, and the output is a timeline with sources.

    stet build -o tmp/canon
    cp examples/lagos.txt tmp/lagos.txt
    tmp/canon tmp/lagos.txt               # review the queue
    tmp/canon tmp/lagos.txt --timeline    # print the timeline as Markdown

```
│ Adaeze is born in 2060                                                       │
│ Claimed ·············━·· 2060                                                │
│ Allowed ··━━━━━━━······· 2041 to 2051                                        │
│ ──────────────────────────────────────────────────────────────────────────── │
│ ✗ It misses the canon by 9 years, because of 2 claims (Tab to pick one):     │
│ #1 The Great Flood is in 2071 — The Year the Lagoon Came In, by Ngozi Eze    │
│    ↳ The Great Flood: 2071 or earlier                                        │
│ #2 Adaeze is born twenty to thirty years before the Great Flood — The Year   │
│ the Lagoon Came In, by Ngozi Eze                                             │
│    ↳ Adaeze is born: 2051 or earlier                                         │
```

| Key | What it does |
|-|-|
| `1` `2` `3` | Shows the queue, the decided claims or the timeline |
| Arrows, Page Up, Page Down, Home, End | Move through a list |
| Tab | Moves between the list and its details |
| `a` `r` `l` | Admits the claim, rejects it, or records it as a legend |
| `x` | Retracts a decided claim, or the highlighted link of a contradiction, back to the queue |
| `u` | Undoes the last decision |
| `n` `e` | Types a new claim, or rewords a waiting one |
| `/` | Finds text in the list. Enter alone finds the last text again |
| `q` | Quits. Every change is already saved |

## The world's file
It's plain text, and is created if it doesn't exist. To submit a story, add it to the end, even while the program is running.

    # Salt Water, by Ngozi Eze
    // A note, which the program ignores.
    [canon] The Great Flood is in 2071
    Adaeze is born twenty to thirty years before the Great Flood

A `#` line names the story that the claims below it come from. A claim with no mark is waiting, and the program marks it `[canon]`, `[legend]`, `[rejected]` or `[waiting]`.

A claim has one of these forms, where X is an event, and Y is another event or a year.

| Kind | Forms |
|-|-|
| A date | `X in 2071`, `X in the 2070s`, `X between 2060 and 2070` |
| An ordering | `X before Y`, `X after Y`, `X no later than Y`, `X no earlier than Y`, `X in the same year as Y` |
| A gap, with `before` or `after` | `X 5 years before Y`, `X 20 to 30 years before Y`, `X at least 5 years after Y`, `X at most 5 years after Y` |
| A gap either way | `X within 5 years of Y` |

Numbers of years up to ninety-nine may be spelled out. An event's name is any text, and its case and the words "the", "is" and "was" don't matter. Put a name in quotes if it could be read as part of the claim, as in `"the night before rain" in 2071`.

## What's proved
These hold for any claims and any sequence of decisions (src/history.stet and src/ranges.stet).
- The claims in the canon can always be true together, in whole-numbered years.
- A claim is found to be contradicted only if no years at all satisfy both it and the canon claims in the chain that comes with that answer. The canon takes any other claim that the editor admits.
- A decision changes the status of that one claim, and a refused one changes nothing.
- A range that's worked out is exact: the canon allows every year or gap in it, and no other.
- Ranges depend only on the claims that are in the canon now. So legends never constrain dates, and after a retraction the ranges are as if that claim had never been admitted.

The proofs cover the searches that return an answer. That they always do, with no panic, is only tested.

## What's only tested
- Against a separate model: that a chain has no claim to spare, the steps and dates that explain it, the dates that a claim narrows, and the timeline's order and sources.
- Reading sentences and the file, and putting the proved answers into words, onto the screen and into Markdown.
- Saving, including a full disk, a crash, a power cut, and two editors at once.
- Size. A world of 20,000 claims opens in under a second. If its canon was edited by hand into a contradiction, finding that can take several seconds.
