// Draws ranges of years as bars on a shared scale.
import extra/term_ui as ui
import extra/tui { Style }
import ./claims { Span, Years }

// The cells at each side of the scale, into which only an open end reaches.
const margin = 2

pub data Scale { first: Years, last: Years } where first <= last

// The narrowest scale that has every end of these spans.
pub fn Scale.of(spans: [Span]) -> Scale {
  ends = spans.filter_map(span => span.least) + spans.filter_map(span => span.most)
  Scale { first: ends.min() else 0, last: ends.max() else 0 }
}

pub fn show(span: Span, scale: Scale, style: Style, width: ui.Length = :fill) {
  ui.canvas(width: width, height: :fixed(1), (edit frame) => {
    for column, cell in cells(span, scale, frame.columns) {
      frame.put(column, 0, cell, if cell == "·" { Style { dim: true } } else { style })
    }
  })
}

fn cells(span: Span, scale: Scale, width: Size) -> List<Text> {
  room = width - 2 * margin
  if room < 1 { return [] }

  // A year may be narrower than a cell, and a bar always gets at least one.
  start = span.least.map(year => scale.column(year, room)) else 0
  end = span.most.map(year => max(scale.column(year + 1, room), scale.column(year, room) + 1))
    else width
  List.filled_by(width, column => {
    if column == 0 and span.least is none { return "◀" }
    if column == width - 1 and span.most is none { return "▶" }
    if start <= column < end { "━" } else { "·" }
  })
}

// The column where this year begins.
fn Scale.column(self, year: Years, room: Int) -> Int {
  margin + Int((year - @first) * room / (@last - @first + 1))
}

test "bars share a scale, and open ends run off it" {
  spans = [Span { least: 1, most: 2 }, Span { least: 4 }, Span { most: 1 }, Span {}]
  expect spans.map(span => cells(span, Scale.of(spans), 12).join(""))
    == ["··━━━━······", "········━━━▶", "◀━━━········", "◀━━━━━━━━━━▶"]
}

test "a single year shows on any scale" (year: Int, other: Int) {
  span = Span { least: year, most: year }
  expect cells(span, Scale.of([span, Span { least: other }]), 20).has("━")
}
