import ../titles { title_for }

test "a new claim goes at the end, under its story's heading" {
  var world = World.read("")
  for (title, wording) in [
    ("Rain", "flood in 1"),
    (" Rain ", "war  in 2"),
    ("Sun", "drought in 3"),
  ] {
    world = world.with_new_claim(title_for(world, title), wording)
  }

  expect world.text()
    == "# Rain\n[waiting] flood in 1\n[waiting] war in 2\n\n# Sun\n[waiting] drought in 3\n"
}

test "typed text can't add a line or a mark, or disturb other claims" (title: Text, name: Text) {
  before = World.read(story)
  wording = each("{name} in 5", "[canon] x\n[canon] y in 5", "// x in 5", "# x in 5")
  after = before.with_new_claim(title_for(before, title), wording) catch _ { return }
  expect after.text().starts_with(story) and after.history.claims[..3] == before.history.claims
  expect after.history.claims[3..].map(entry => entry.status) == [:waiting]
  expect after.sources.size == 4
}

test "rewording changes only that claim's line" {
  expect World.read(story).with_rewording(1, "Adaeze born in 2040").text() == story.replace(
    "  Adaeze is born 20 to 30 years before the great flood",
    "[waiting] Adaeze born in 2040",
  )
}
