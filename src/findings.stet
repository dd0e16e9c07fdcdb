// A world, with the answers that the screen has asked for so far. The view runs several times for
// each key, so they're remembered. A changed world gets new Findings, so they can't go stale.
import ./review { Review }
import ./timeline { Entry, Reason }
import ./world { World }

pub type Findings {
  pub readonly world: Frozen<World>,
  contradicted: Map<Size, Bool> = Map(),
  last_review: (Size, Frozen<Review>)? = none,
  entries: Frozen<List<Entry>>? = none,
  last_reasons: (Size, Frozen<List<Reason>>)? = none,
}

pub fn Findings.new(take world: World) -> Findings { Findings { world: Frozen.of(world) } }

pub fn Findings.is_contradicted(edit self, at: Size) -> Bool {
  if @contradicted.get(at) is some(known) { return known }

  answer = @world.history.contradiction(at) is not none
  @contradicted[at] = answer
  answer
}

pub fn Findings.review(edit self, at: Size) -> Frozen<Review> {
  if @last_review is some((reviewed, known)) and reviewed == at { return known }

  answer = Frozen.of(Review.of(@world.history, at))
  @last_review = (at, answer)
  answer
}

pub fn Findings.timeline(edit self) -> Frozen<List<Entry>> {
  if @entries is some(known) { return known }

  answer = Frozen.of(timeline.entries(@world.history))
  @entries = answer
  answer
}

pub fn Findings.reasons(edit self, entry: Entry) -> Frozen<List<Reason>> {
  if @last_reasons is some((event, known)) and event == entry.event { return known }

  answer = Frozen.of(timeline.reasons(@world.history, entry))
  @last_reasons = (entry.event, answer)
  answer
}
