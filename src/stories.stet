// A world's claims, gathered by the story that they come from.
import ./claims { Status }
import ./world { Statuses, World, waits }

// `places` has the story's claims in file order, wherever they stand.
pub data Story { title: Text, places: List<Size> } where not places.is_empty()

pub fn Story.count(self, world: World, status: Status) -> Size {
  @places.count(place => world.status(place) == status)
}

// Those with waiting claims come first, and each group is ordered by first claim.
pub fn stories_in(world: World) -> List<Story> {
  var places = Map<Text, List<Size>>()
  for place, source in world.sources { places.get_or_insert(source.story, []).push(place) }

  stories = places.map((title, own) => Story { title, places: own })
  stories.filter(story => story.count(world, :waiting) > 0)
    + stories.filter(story => story.count(world, :waiting) == 0)
}

// The changes that a key on a story makes, in file order. A withdrawal returns its decided claims
// to the queue, and any other decision is about its waiting ones.
pub fn changes_for(world: World, title: Str, status: Status) -> Statuses {
  claim are_changes_for(result, world, title, status)

  var statuses = Statuses()
  own = world.claims_of(title)
  for done, place in own {
    invariant every each: Size {
      if own[..done].has(each) and waits(world, each) != (status is :waiting) {
        statuses.get(each) == status
      } else {
        not statuses.has(each)
      }
    }

    if (world.status(place) is :waiting) != (status is :waiting) { statuses[place] = status }
  }

  statuses
}

pub spec fn are_changes_for(statuses: Statuses, world: World, title: Str, status: Status) -> Bool {
  every place: Size {
    is_meant = world.sources.get(place)?.story == title
      and if status is :waiting { not waits(world, place) } else { waits(world, place) }
    if is_meant { statuses.get(place) == status } else { not statuses.has(place) }
  }
}

test "a story is all the claims under exactly its title" {
  world = World.read("""
    [canon] a in 1
    # Empty
    # Sun
    [legend] b in 2
    # sun
    It rained
    #
    [rejected] c in 3
    ## Sun
    d in 4
    """)
  expect stories_in(world) == [
    Story { title: "Sun", places: [1, 4] },
    Story { title: "sun", places: [2] },
    Story { title: "no story given", places: [0, 3] },
  ]
}
