// Which story a typed title means, when several titles may look alike.
import ./line_breaks { on_one_line }
import ./texts { appearance, tidy, trimmed }
import ./world { World }

// The exact title that a typed one means: the same, or else the first that only differs in spacing,
// or else a new one. A story that has claims comes before a heading that has none.
pub fn title_for(world: World, typed: Str) -> Text {
  titles = world.sources.map(source => copy source.story) + world.headings
  (exact, look) = (on_one_line(trimmed(typed)), appearance(typed))
  titles.first_where(title => title == exact)
    else titles.first_where(title => appearance(title) == look)
    else tidy(typed)
}

// Whether another heading's title only differs from this one in spacing.
pub fn has_look_alike(world: World, title: Str) -> Bool {
  look = appearance(title)
  world.headings.any(other => other != title and appearance(other) == look)
}

test "a typed title may mean a heading with no claims, but a look-alike with claims comes first" {
  world = World.read("# Red  Sun\n# New  Moon\n# Red\tSun\nwar in 1\n")
  expect title_for(world, "New Moon") == "New  Moon" and title_for(world, "Red  Sun") == "Red  Sun"
  expect title_for(world, "Red Sun") == "Red\tSun" and title_for(world, "red  sun") == "red sun"
}
