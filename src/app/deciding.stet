// Decides one claim, or a whole story.
part of app

pub fn App.decide(edit self, place: Size, status: Status) {
  if status == @findings.world.status(place) { return }
  if @take_step(Map.of_pairs([(place, status)]), is_on_story: false) {
    @messages.tell("#{place + 1} {outcome(status)}.")
  }
}

// Decides all of a story's waiting claims, or with :waiting, withdraws all its decided ones.
pub fn App.decide_story(edit self, title: Str, status: Status) {
  claim before App.set_statuses(_, statuses) {
    are_changes_for(statuses, old @findings.world.value, title, status)
  }

  changes = changes_for(@findings.world, title, status)
  if changes.is_empty() {
    return @messages.warn(
      if status is :waiting { "Nothing is decided in this story." } else { nothing_waiting }
    )
  }

  if @take_step(changes, is_on_story: true) {
    @messages.tell("{changes.size.with_noun("claim", "claims")} {story_outcome(status)}.")
  }
}

// Makes a change that one undo takes back. Returns whether it was made.
fn App.take_step(edit self, statuses: Statuses, is_on_story: Bool) -> Bool {
  before = Map.of(statuses.keys(), place => (place, @findings.world.status(place)))
  if not @set_statuses(statuses) { return false }

  @undos.push(:decision(Frozen.of(before), is_on_story))
  true
}

// Gives all of these claims their statuses, or none of them. Returns whether it was done. If it
// wasn't, the editor is told why.
fn App.set_statuses(edit self, statuses: Statuses) -> Bool {
  // What's saved and shown is the world that the editor saw, with just those statuses changed.
  claim if result {
    last WorldFile.save(_, saved) returned _
      and identical(saved, @findings.world.value)
      and is_decided(saved, old @findings.world.value, statuses)
  }

  // All that's turned away is admissions that can't be true, and an admission or a legend that
  // can't be read. Anything else is done if it can be saved.
  claim result == (WorldFile.save returned _)
  claim if WorldFile.save never called { not can_decide(old @findings.world.value, statuses) }

  world = @findings.world.with_statuses(statuses) catch refused {
    number = "#{refused.place + 1}"
    @messages.warn(match refused.refusal {
      :unreadable(reason) => "{number} can't be read: {reason}."
      :contradicted if statuses.size == 1 =>
        "{number} contradicts the canon, so it can't be admitted."
      :contradicted =>
        "Nothing was changed: {number} can't be true with the rest of its story and the canon."
    })

    return false
  }

  @commit(world)
}

const nothing_waiting = "Nothing is waiting in this story."

table outcome(status: Status) -> Str {
  :waiting  => "is back in the queue"
  :canon    => "is in the canon"
  :legend   => "is a legend"
  :rejected => "is rejected"
}

table story_outcome(status: Status) -> Str {
  :waiting  => "returned to the queue"
  :canon    => "admitted to the canon"
  :legend   => "recorded as legend"
  :rejected => "rejected"
}
