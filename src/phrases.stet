// Puts ranges of years into words.
import ./claims { Span, Years, calendar }

// Describes an event's place relative to an anchor, which may be the calendar.
pub fn when(span: Span, anchor: Size, events: [Text]) -> Text {
  if anchor == calendar { dates(span) } else { "{gap(span)} “{events[anchor]}”" }
}

pub fn dates(span: Span) -> Text {
  match (span.least, span.most) {
    (some(least), some(most)) => if least == most { "{least}" } else { "{least} to {most}" }
    (some(least), none) => "{least} or later"
    (none, some(most)) => "{most} or earlier"
    (none, none) => "any year"
  }
}

// The result is meant to be followed by the anchor's name.
pub fn gap(span: Span) -> Text {
  match (span.least, span.most) {
    (some(least), some(most)) if least == most => offset(least)
    (some(least), some(most)) if least >= 0 => "{least} to {years(most)} after"
    (some(least), some(most)) if most <= 0 => "{-most} to {years(-least)} before"
    (some(least), some(most)) => "{offset(least)} to {offset(most)}"
    (some(least), none) if least > 0 => "at least {offset(least)}"
    (none, some(most)) if most < 0 => "at least {offset(most)}"
    (some(least), none) => if least == 0 {
      "no earlier than"
    } else {
      "no earlier than {offset(least)}"
    }
    (none, some(most)) => if most == 0 { "no later than" } else { "no later than {offset(most)}" }
    (none, none) => "any time before or after"
  }
}

fn offset(gap: Years) -> Text {
  if gap == 0 { return "the same year as" }
  if gap < 0 { "{years(-gap)} before" } else { "{years(gap)} after" }
}

pub fn years(count: Years) -> Text {
  if count == 1 { "1 year" } else { "{count} years" }
}

test "dates" {
  expect dates(Span { least: 2071, most: 2071 }) == "2071"
  expect dates(Span { least: -5, most: 20 }) == "-5 to 20"
  expect dates(Span { least: 2071 }) == "2071 or later"
  expect dates(Span { most: 2071 }) == "2071 or earlier"
  expect dates(Span {}) == "any year"
}

test "gaps" {
  expect when(Span { least: -30, most: -20 }, 1, ["", "the flood"])
    == "20 to 30 years before “the flood”"
  expect gap(Span { least: 0, most: 0 }) == "the same year as"
  expect gap(Span { least: 1, most: 1 }) == "1 year after"
  expect gap(Span { least: 0, most: 4 }) == "0 to 4 years after"
  expect gap(Span { least: -1, most: 4 }) == "1 year before to 4 years after"
  expect gap(Span { least: 2 }) == "at least 2 years after"
  expect gap(Span { most: -2 }) == "at least 2 years before"
  expect gap(Span { least: -2 }) == "no earlier than 2 years before"
  expect gap(Span { most: 2 }) == "no later than 2 years after"
  expect gap(Span { least: 0 }) == "no earlier than" and gap(Span { most: 0 }) == "no later than"
  expect gap(Span {}) == "any time before or after"
}
