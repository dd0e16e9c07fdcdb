import ./model { canon_of, empty_history, model_span, take_step }

test "the timeline has each event's years and sources" {
  world = World.read("""
    # Salt Water
    [canon] the flood in 2071
    [canon] Ada is born 20 to 30 years before the flood
    [legend] Olokun rises before the flood
    # Danfo Ghosts
    [canon] Ada is born after 2044
    [canon] the last run after the first run
    [rejected] the war in 2000
    the peace in 2001
    """)
  expect markdown(world) == """
    # Timeline

    ## Dated

    - **2045 to 2051: Ada is born**
      - Claim 2: Ada is born 20 to 30 years before the flood — *Salt Water* (sets the latest year)
      - Claim 4: Ada is born after 2044 — *Danfo Ghosts* (sets the earliest year)
    - **2071: the flood**
      - Claim 1: the flood in 2071 — *Salt Water* (sets the date)
      - Claim 2: Ada is born 20 to 30 years before the flood — *Salt Water*
      - Legend 3: Olokun rises before the flood — *Salt Water*

    ## Not yet dated

    - **the first run**
      - Claim 5: the last run after the first run — *Danfo Ghosts*
    - **the last run**
      - Claim 5: the last run after the first run — *Danfo Ghosts*

    ## Only in legend

    - **Olokun rises**
      - Legend 3: Olokun rises before the flood — *Salt Water*

    """
}

test "no event is listed after one that has to be later" (steps: List<model.Step>) {
  var history = empty_history()
  for step in steps { take_step(edit history, step) }

  listed = entries(history)
  for index, entry in listed {
    expect entry.dates.span == model_span(canon_of(history), entry.event, calendar)
    for above in listed[..index] {
      gap = model_span(canon_of(history), entry.event, above.event)
      expect above.section() != entry.section() or not (gap.most is some(most) and most < 0)
    }
  }
}

test "a writer's text can't inject markup or escape codes" {
  text = markdown(World.read("# *A*\n[canon] <b>\x1b war in 1"))
  expect text.contains(`\<b\>`) and text.contains(`*\*A\**`) and not text.contains("\x1b")
}
