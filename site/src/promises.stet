// What the world promises of every command. Each rule here is one of those that README.md calls
// proved, and its comment begins with README.md's words for it. None of this is ever run.
part of world

// "Only Cut, Draw and Restore change the grooves", so they outlast painting and sending. None of
// those merely changes their order.
spec fn only_carving_changes_grooves(before: World, command: Command, after: World) -> Bool {
  (paper, grooves) = (before.sheet, before.grooves)
  carved = match command {
    :cut(from, to) => carving.after_cut(grooves, paper, from, to)
    :draw_groove(from, to) =>
      carving.after_drawing(grooves, paper, paper.well_at(from), paper.well_at(to))
    :restore_grooves => carving.first_grooves(paper)
    else => grooves
  }

  identical(after.sheet, paper)
    and after.grooves == if are_alike(carved, grooves) { grooves } else { carved }
}

// "Painting changes only the picture that's open", and "Rearranging does just what you ask". No
// other command changes a picture, apart from what Skip's own rule allows.
spec fn pictures_change_as_asked(before: World, command: Command, after: World) -> Bool {
  match command {
    :paint(_) if before.stage is not :journey =>
      differs_only_at(before.album, after.album, before.goal)
    :rearrange(change) if before.allows(change) =>
      is_outcome(change, before.album, before.goal, after.album, after.goal)
    :skip => true
    else => identical(after.album, before.album)
  }
}

// "In a journey, only Turn back and Send change the tour's direction", or the ink's goal.
spec fn only_turn_back_and_send_steer(before: World, command: Command, after: World) -> Bool {
  match command {
    :turn_back if before.stage is :journey =>
      after.direction != before.direction and after.goal == before.behind()
    :send => after.direction is :forward and after.goal == 0
    else => after.stage is not :journey
      or (after.direction == before.direction and after.goal == before.goal)
  }
}

// "The picture that you open stays on the easel" until the strip is rearranged or the ink is sent.
spec fn opened_picture_stays(before: World, command: Command, after: World) -> Bool {
  match command {
    :open_easel(place) if place < after.album.leaves.size =>
      after.stage is not :journey and after.goal == place
    :send => after.stage is :journey
    else => if before.stage is :journey {
      after.stage is :journey
    } else {
      after.stage is not :journey and (rearranges(before, command) or after.goal == before.goal)
    }
  }
}

// ## Skip

// "Skip ends one journey at most, and the tour then goes where it would have gone."
spec fn ends_one_journey_at_most(before: World, after: World) -> Bool {
  plan = before.traffic.plan
  has_journey_to_end = before.stage is :journey
    and settled_count(before.traffic) < 100_000
    and not is_cut_off(after.grooves, plan.held, plan.targets)

  // The plan is brought up to date, as it would be at the next frame.
  has_only_replanned = identical(after, World { ..before, traffic: after.traffic })
    and identical(after.traffic.wells, before.traffic.wells)
    and (plan.grooves != after.grooves or identical(after.traffic, before.traffic))

  // No rest is cut short, and the ink goes next where it would have gone.
  keeps_tour = (before.rest_left is none or after.rest_left == before.rest_left)
    and after.ahead() == before.ahead()

  // As at any arrival, the picture behind the ink may give way, but never a painting.
  keeps_paper = differs_only_at(before.album, after.album, before.behind())
    and keeps_paintings(before, after)
    and identical(after.stains, before.stains)

  (if has_journey_to_end {
    is_over(after.traffic) and has_just_arrived(after)
  } else {
    has_only_replanned
  })
    and keeps_tour
    and keeps_paper
}

// "Skip never takes ink where it has no road", into or out of a part that cuts have closed off.
spec fn takes_no_ink_across_cuts(before: World, after: World) -> Bool {
  every wells: List<Bool> {
    if is_island(after.grooves, wells) {
      grains_on(wells, after.traffic.plan.held) == grains_on(wells, before.traffic.plan.held)
    }
  }
}

// ## What counts as a change

// "Every change is marked for saving."
spec fn marks_every_change(before: World, command: Command, after: World) -> Bool {
  after.changes > before.changes or match command {
    // An edit that isn't marked adds no step to Undo, and makes no gallery picture a painting.
    :paint(_) => keeps_work(before, after)
      and is_unchanged(before.album.leaves[before.goal], after.album.leaves[after.goal])
    // A rearrangement counts even if it only swaps two pictures that are alike.
    else => keeps_work(before, after) and not rearranges(before, command)
  }
}

// "Cut, Draw, Restore and Clear are marked only if they change what's kept", and nothing is marked
// that only moves the ink.
spec fn marks_nothing_else(before: World, command: Command, after: World) -> Bool {
  keeps_work(before, after) or match command {
    // Some groove has to have come, gone or changed its width.
    :cut(_, _) | :draw_groove(_, _) | :restore_grooves => after.grooves != before.grooves
      and not has_same_links(before.work().links, after.work().links)
    :paint(:clear) => not identical(after.work(), before.work())
    :paint(:touch(dab)) => dab.touches(after.sheet)
    // Gallery always counts. When a drag or Undo does is only tested.
    :paint(:drag(_) | :borrow | :undo) => true
    :rearrange(change) => before.allows(change)
    :turn_back | :skip | :open_easel(_) | :send => false
  }
}

// ## Words for claims to use, here and in world.stet

spec fn rearranges(before: World, command: Command) -> Bool {
  command is :rearrange(change) and before.allows(change)
}

// Every grain has settled, and just one tick of the five seconds' rest has gone by.
spec fn has_just_arrived(world: World) -> Bool {
  settled_count(world.traffic) == 100_000 and world.rest_left == 5 * ticks_per_second - 1
}

// There's nothing new to save.
spec fn keeps_work(before: World, after: World) -> Bool {
  after.changes == before.changes and identical(after.work(), before.work())
}

// The sheet has the grooves that the person left on it, and the plan is over just those.
spec fn keeps_grooves(before: World, after: World) -> Bool {
  identical(after.sheet, before.sheet)
    and after.grooves == before.grooves
    and after.traffic.plan.grooves == before.grooves
}

// Each picture that a person has painted on is just as it was.
spec fn keeps_paintings(before: World, after: World) -> Bool {
  after.album.leaves.size == before.album.leaves.size and every place, leaf in before.album.leaves {
    leaf.picture.is_borrowed or identical(after.album.leaves[place], leaf)
  }
}
