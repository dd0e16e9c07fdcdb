import ./samples { ferryman, lagos, sun_and_sunrise, two_wars }

test "a report has the verdict, and each claim with its status and its result" {
  world = World.read("[canon] The war is after 2070\n{two_wars}[legend] The war is in 2060\n")
  expect markdown(world, "Sun") == """
    # Sun

    **Verdict:** ✗ Its waiting claims can't all be true together with the canon.

    {introduction}

    ## #2: waiting

    “The war is in 2080”

    The editor has yet to decide on this. It passes: it fits the canon and the claims that passed before it.

    ## #3: waiting

    “The war is in 2090”

    The editor has yet to decide on this. It misses by 10 years, because of 1 claim.

    - Claimed for “The war”: 2090
    - Allowed for “The war”: 2080

    It can't be true along with the following:

    - #2 The war is in 2080 (waiting, this story) — *Sun*
      - So for “The war”: 2080 or earlier

    ## #4: waiting

    “The peace is after the war”

    The editor has yet to decide on this. It passes: it fits the canon and the claims that passed before it.

    ## #5: waiting

    “The peace is in 2085”

    The editor has yet to decide on this. It passes: it fits the canon and the claims that passed before it.

    ## #6: legend

    “The war is in 2060”

    This is kept as a tale that people tell, and sets no dates. It misses the canon by 11 years, because of 1 claim.

    - Claimed for “The war”: 2060
    - Allowed for “The war”: 2071 or later

    It can't be true along with the following:

    - #1 The war is after 2070 — *no story given*
      - So for “The war”: 2071 or later

    """
}

// The claims' headings and the links of their chains, each cut short after its number.
fn outline(report: Str) -> List<Text> {
  report.lines().filter_map(line => {
    if line.strip_prefix("## ") is some(heading) { return heading }
    copy (try line.strip_prefix("- #")).cut(' ').0
  })
}

test "a rejected claim is explained by today's canon" {
  decided = ferryman
    .replace("\nKemi", "\n[canon] Kemi")
    .replace("[canon] Kemi pilots the ferry in", "[rejected] Kemi pilots the ferry in")
  report = markdown(World.read(lagos + decided), "The Ferryman's Daughter, by Kemi Ojo")
  expect outline(report)
    == ["#19: canon", "#20: canon", "#21: rejected", "10", "1", "5", "19", "20", "#22: canon"]
  expect report.contains("misses the canon by 5 years") and not report.contains("waiting")

  makoko = markdown(World.read(lagos), "Makoko Rising, by Tunde Bakare")
  expect outline(makoko) == ["#5: canon", "#6: canon", "#7: canon", "#8: rejected", "3"]
  expect makoko.contains("misses the canon by 4 years")
}

test "a rejected claim or a legend isn't measured against waiting claims" {
  mark = each("rejected", "legend")
  report = markdown(World.read("# Sun\nwar in 1\n[{mark}] war in 2\n"), "Sun")
  expect report.contains("**Verdict:** ✓")
    and report.ends_with("fits the canon as it stands today.\n")
}

test "a claim that can't be read has its reason" {
  (mark, verdict_mark) = each(("", "?"), ("[rejected] ", "✓"))
  report = markdown(World.read(sun_and_sunrise.replace("Chidi is", "{mark}Chidi is")), "Sun")
  expect report.contains("**Verdict:** {verdict_mark}")
  expect report.contains(`It can't be read: can't make out "Chidi is probably born"`)
}

test "a writer's text can't act as Markdown, or on a terminal" {
  name = "<b>\x1b[2J"
  world = World.read(
    "# {name} #\n\"{name}\" before y\n\"{name}\" after y\ny after \"{name}\"\n"
      + "y before \"{name}\"\n{name} probably in 1\n"
  )
  report = markdown(world, "{name} #")
  expect report.lines()[0].ends_with(" \\#") and report.count("misses") == 2
  expect not report.contains("<b>") and not report.contains("\x1b")
}

test "an exact title wins, and otherwise any part of one will do" {
  titles: List<Text> = ["Sun", "Sunrise", "Sun King", "Ìyá’s Ferry"]
  expect matching(titles, "Sun") == ["Sun"]
  expect matching(titles, each("sun", "su")) == titles[..3]
  expect matching(titles, "RISE") == ["Sunrise"] and matching(titles, "sun ") == ["Sun King"]
  expect matching(titles, "ìYÁ's") == ["Ìyá’s Ferry"] and matching(titles, "moon").is_empty()
}
