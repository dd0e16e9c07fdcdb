// A world, with the answers that the screen has asked for so far. The view runs several times for
// each key, so they're remembered. A changed world gets new Findings, so they can't go stale.
import ./claims { can_join }
import ./clash { Clash }
import ./history { History }
import ./outlook { Outlook }
import ./review { Review, is_right_review }
import ./stories { Story, stories_in }
import ./timeline { Entry, Reason, is_right_timeline }
import ./trial { Mark, Trial, is_right_story_mark, is_right_trial }
import ./world { World }

pub type Findings {
  pub readonly world: Frozen<World>,
  contradicted: Map<Size, Bool> = Map(),
  last_review: (Size, Frozen<Review>)? = none,
  entries: Frozen<List<Entry>>? = none,
  last_reasons: (Size, Frozen<List<Reason>>)? = none,
  story_list: Frozen<List<Story>>? = none,
  // A trial holds a whole history, so only its mark is kept for every story.
  marks: Map<Text, Mark> = Map(),
  last_trial: (Text, Frozen<Trial>)? = none,
  // Those of the last trial's clashes that have been on the screen, by position.
  clashes: Map<Size, Frozen<Clash>> = Map(),
  last_outlook: (Text, Frozen<Outlook>)? = none,
}
  // What's remembered is right for this world.
  claim every position, known in @contradicted { is_right_mark(known, @world.history, position) }
  claim if @last_review is some((position, known)) {
    is_right_review(known.value, @world.history, position)
  }
  claim if @entries is some(known) { is_right_timeline(known.value, @world.history) }
  claim every title, known in @marks { is_right_story_mark(known, @world.value, title) }
  claim if @last_trial is some((title, known)) { is_right_trial(known.value, @world.value, title) }

spec fn is_right_mark(is_contradicted: Bool, history: History, position: Size) -> Bool {
  position < history.claims.size
    and is_contradicted != can_join(history.claims[position], history.claims)
}

pub fn Findings.new(take world: World) -> Findings { Findings { world: Frozen.of(world) } }

pub fn Findings.is_contradicted(edit self, position: Size) -> Bool {
  claim is_right_mark(result, @world.history, position)

  if @contradicted.get(position) is some(known) { return known }

  answer = @world.history.contradiction(position) is not none
  @contradicted[position] = answer
  answer
}

pub fn Findings.review(edit self, position: Size) -> Frozen<Review> {
  claim is_right_review(result.value, @world.history, position)

  if @last_review is some((reviewed, known)) and reviewed == position { return known }

  answer = Frozen.of(Review.of(@world.history, position))
  @last_review = (position, answer)
  answer
}

pub fn Findings.timeline(edit self) -> Frozen<List<Entry>> {
  claim is_right_timeline(result.value, @world.history)

  if @entries is some(known) { return known }

  answer = Frozen.of(timeline.entries(@world.history))
  @entries = answer
  answer
}

pub fn Findings.reasons(edit self, entry: Entry) -> Frozen<List<Reason>> {
  if @last_reasons is some((event, known)) and event == entry.event { return known }

  answer = Frozen.of(timeline.reasons(@world.history, entry))
  @last_reasons = (entry.event, answer)
  answer
}

pub fn Findings.stories(edit self) -> Frozen<List<Story>> {
  if @story_list is some(known) { return known }

  answer = Frozen.of(stories_in(@world))
  @story_list = answer
  answer
}

pub fn Findings.mark(edit self, title: Str) -> Mark {
  claim is_right_story_mark(result, @world.value, title)

  if @marks.get(title) is some(known) { return known }

  answer = Trial.of(@world, title).mark(@world)
  @marks[title] = answer
  answer
}

pub fn Findings.trial(edit self, title: Str) -> Frozen<Trial> {
  claim is_right_trial(result.value, @world.value, title)

  if @last_trial is some((tried, known)) and tried == title { return known }

  answer = Frozen.of(Trial.of(@world, title))
  @last_trial = (title, answer)
  @clashes.clear()
  answer
}

// Explains a claim that clashes in its story's trial.
pub fn Findings.clash(edit self, position: Size) -> Frozen<Clash> {
  if @clashes.get(position) is some(known) { return known }

  title = @world.sources[@world.places[position]].story
  answer = Frozen.of(@trial(title).clash(position))
  @clashes[position] = answer
  answer
}

pub fn Findings.outlook(edit self, title: Str) -> Frozen<Outlook> {
  if @last_outlook is some((tried, known)) and tried == title { return known }

  trial = @trial(title)
  answer = Frozen.of(Outlook.of(@world, title, trial))
  @last_outlook = (title, answer)
  answer
}
