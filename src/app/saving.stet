// Keeps the world on the screen in step with the file.
part of app

// Every change goes through here, and only reaches the screen once it has been saved.
fn App.commit(edit self, take world: World) -> Bool {
  claim WorldFile.save called
  claim result == (WorldFile.save returned _)
  claim if result {
    last WorldFile.save(_, saved) returned _ and identical(saved, @findings.world.value)
  }

  @file.save(world) catch e {
    if e.reason is :changed {
      @reload()
      @messages.warn("That wasn't done, as the file had changed.")
    } else {
      @messages.warn("That wasn't done, as it couldn't be saved: {e.reason}")
    }

    return false
  }

  @findings = Findings.new(world)
  true
}

// Takes up whatever others have changed in the file, such as a story that was appended.
pub fn App.reload(edit self) {
  // What's compared is the world that was on the screen, and the one that takes its place.
  claim before Changes.add(_, from, to) {
    identical(from, old @findings.world.value)
      and last WorldFile.reload returned some(loaded)
      and identical(to, loaded)
  }

  @file.carry_over() catch e {
    if e.reason is not :changed {
      @messages.warn(
        "Words were added to the file during a save, and can't be put back yet: {e.reason}"
      )
    }
  }

  changed = @file.reload() catch problem {
    @file_problem = problem.message
    return
  }

  @file_problem = none
  earlier = @findings.world
  @findings = Findings.new(changed else return)
  @follow_cursors(earlier)
  if @pick.state is :link(place, _) { @move_pick(same_claim(@findings.world, earlier, place)) }

  // Places may have shifted, so an undo could hit the wrong claim.
  @undos.clear()
  @messages.note_reload(earlier, @findings.world)
}
