// A model of the canon for tests to compare with. It's written from the spec, and shares none of
// the search's code.
import ./claims { Claim, Span, Status, Years }
import ./history { History }
import ./world { World }

pub const event_count = 5

pub type Event = Size where it < event_count
pub type Small = Int where -6 <= it <= 6

// Proposes a claim and tries to admit it, or changes the status of an earlier one.
pub type Step =
  | propose(event: Event, anchor: Event, least: Small?, most: Small?)
  | decide(choice: u8, status: Status)

// The most that each event's year can exceed each other's, by Floyd and Warshall's method. It's
// none if the claims can't all be true.
pub fn model_limits(claims: [Claim]) -> List<List<Years?>>? {
  var limits = List.filled(event_count, List<Years?>.filled(event_count, none))
  for event in 0..event_count { limits[event][event] = 0 }
  for entry in claims {
    if entry.gap.most is some(most) { tighten(edit limits[entry.anchor][entry.event], most) }
    if entry.gap.least is some(least) { tighten(edit limits[entry.event][entry.anchor], -least) }
  }

  for middle in 0..event_count {
    for from in 0..event_count {
      for to in 0..event_count {
        first = limits[from][middle] else continue
        second = limits[middle][to] else continue
        tighten(edit limits[from][to], first + second)
      }
    }
  }

  for event in 0..event_count {
    if limits[event][event] != 0 { return none }
  }

  limits
}

pub fn model_span(claims: [Claim], event: Size, anchor: Size) -> Span {
  limits = model_limits(claims) else panic("the canon is consistent")
  Span { least: limits[event][anchor].map(limit => -limit), most: limits[anchor][event] }
}

fn tighten(edit limit: Years?, to: Years) { limit = min(limit else to, to) }

pub fn can_be_true(claims: [Claim]) -> Bool { model_limits(claims) is not none }

// The fewest years by which the claim would have to be loosened for the canon to take it.
pub fn model_miss(rest: [Claim], entry: Claim) -> Years {
  var slack: Years = 0
  loop {
    gap = Span {
      least: entry.gap.least.map(least => least - slack),
      most: entry.gap.most.map(most => most + slack),
    }

    if can_be_true(rest + [Claim { ..entry, gap }]) { return slack }
    slack += 1
  }
}

pub fn canon_of(history: History) -> List<Claim> {
  history.claims.filter(each => each.status is :canon)
}

pub fn empty_history() -> History { History.new(List<Years>.filled(event_count, 0)) }

// Takes a step, and checks the answer against the model.
pub fn take_step(edit history: History, step: Step) {
  (position, status) = match step {
    :propose(event, anchor, least, most) => {
      if event == anchor or (least is some(low) and most is some(high) and low > high) { return }
      gap = Span { least: least.map(n => i128(n)), most: most.map(n => i128(n)) }
      history.propose(Claim { event, anchor, gap })
      (history.claims.size - 1, Status.canon)
    }
    :decide(choice, status) => {
      if history.claims.is_empty() { return }
      (choice % history.claims.size, status)
    }
  }

  entry = history.claims[position]
  is_allowed = status is not :canon or can_be_true(canon_of(history) + [entry])
  foreseen = if status is :canon { history.contradiction(position) } else { none }
  refusal = history.decide(position, status)
  expect refusal == foreseen
  expect (refusal is none) == is_allowed
  expect history.claims[position].status == if is_allowed { status } else { entry.status }

  // The claims that are blamed do conflict, and none of them is a bystander.
  found = refusal else return
  blamed = found.chain.map(link => history.claims[link]) + [entry]
  expect not can_be_true(blamed)
  for spared in 0..blamed.size { expect can_be_true(blamed[..spared] + blamed[spared + 1..]) }
}

// The flood (1) is in 2071, Adaeze is born (2) 20 to 30 years before it, and she's born in 2060.
pub fn flood_history() -> History {
  var history = empty_history()
  history.propose(Claim { event: 1, anchor: 0, gap: Span { least: 2071, most: 2071 } })
  history.propose(Claim { event: 2, anchor: 1, gap: Span { least: -30, most: -20 } })
  history.propose(Claim { event: 2, anchor: 0, gap: Span { least: 2060, most: 2060 } })
  expect history.decide(0, :canon) is none and history.decide(1, :canon) is none
  history
}

pub const titles = ["Sun", "Moon", "Rain"]

pub type Wording = date | gap | at_least | unreadable

// A line of a generated world. Its numbers are cut down to a few values each, so that claims meet.
pub data Draft { story: u8, wording: Wording, event: u8, anchor: u8, years: u8, status: u8 }

fn Draft.words(self) -> Text {
  event = @event % (event_count - 1)
  anchor = (event + 1 + @anchor % (event_count - 2)) % (event_count - 1)
  (low, high) = (@years % 4, @years % 4 + @years % 7)
  match @wording {
    :date => "e{event} between {2000 + Int(low)} and {2000 + Int(high)}"
    :gap => "e{event} {low} to {high} years after e{anchor}"
    :at_least => "e{event} at least {low + 1} years after e{anchor}"
    :unreadable => "It rained"
  }
}

// Most of its claims are waiting, as is any that can't have the status that it was drafted with.
pub fn drafted_world(drafts: [Draft]) -> World {
  lines = drafts.map(draft => "# {titles[draft.story % titles.size]}\n{draft.words()}\n")
  var world = World.read(lines.join(""))
  for place, draft in drafts {
    _ = world.decide(place, Status.all.get(draft.status % 8) else :waiting)
  }

  world
}
