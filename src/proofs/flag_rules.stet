// Why a flag that doesn't matter can't change what happens to a reader.
part of flag_rules

pub proof fn tested_flag_matters(story: Story, scene: Size, flag: Size) {
  claim if scene_reaches(story, scene, :test(flag), flag) { matters(story, scene, flag) }
}

pub proof fn carried_flag_matters(story: Story, from: Size, to: Size, flag: Size) {
  claim if carries(story, from, to, flag) and matters(story, to, flag) {
    matters(story, from, flag)
  }

  if not carries(story, from, to, flag) { return }
  prove every distance: Distance {
    if is_tested_within(story, to, flag, distance.moves) { matters(story, from, flag) }
  } by {
    prove is_tested_within(story, to, flag, max(distance.moves, 0))
    shows_it_matters(story, from, flag, Distance { moves: max(distance.moves, 0) + 1 })
  }
}

proof fn shows_it_matters(story: Story, scene: Size, flag: Size, distance: Distance) {
  claim if is_tested_within(story, scene, flag, distance.moves) { matters(story, scene, flag) }
}

// Whether each scene has the flags that it tests first, and those that it carries to a scene that
// has them.
pub spec fn is_closed(story: Story, by_scene: [Flags]) -> Bool {
  by_scene.size == story.scenes.size and every scene, flags in by_scene {
    (every flag: Size {
      if scene_reaches(story, scene, :test(flag), flag) { flags.is_true(flag) }
    })
      and every to, later in by_scene {
        every flag: Size {
          if carries(story, scene, to, flag) and later.is_true(flag) { flags.is_true(flag) }
        }
      }
  }
}

pub proof fn closed_has_all_that_matter(story: Story, by_scene: [Flags], scene: Size, flag: Size) {
  require is_closed(story, by_scene)
  claim if matters(story, scene, flag) { scene < by_scene.size and by_scene[scene].is_true(flag) }

  prove every distance: Distance {
    if is_tested_within(story, scene, flag, distance.moves) {
      scene < by_scene.size and by_scene[scene].is_true(flag)
    }
  } by {
    closed_has_all_within(story, by_scene, scene, flag, distance.moves)
  }
}

proof fn closed_has_all_within(
  story: Story,
  by_scene: [Flags],
  scene: Size,
  flag: Size,
  moves: Int,
) {
  require is_closed(story, by_scene) and is_tested_within(story, scene, flag, moves)
  decreases moves
  claim scene < by_scene.size and by_scene[scene].is_true(flag)

  if moves <= 0 { return }
  prove every next: Size {
    if carries(story, scene, next, flag) and is_tested_within(story, next, flag, moves - 1) {
      scene < by_scene.size and by_scene[scene].is_true(flag)
    }
  } by {
    closed_has_all_within(story, by_scene, next, flag, moves - 1)
  }
}

// Two arrivals that are the same combination get the same choices, jump or ending.
pub proof fn same_things_happen(story: Story, a: Position, b: Position) {
  require combination(story, a) == combination(story, b)
  claim a.scene == b.scene and stops(story, a) == stops(story, b)
  claim every event: Event { happens(story, a, event) == happens(story, b, event) }

  scene_runs_alike(story, a, b)
}

// Where a reader at this position gets to, by the choice or the jump that another reader made.
pub spec fn same_move(story: Story, from: Position, move: Move) -> Position {
  flags = outcome(story, from).flags
  number = move.choice else return Position { scene: move.to.scene, flags }
  choice = story.choices.get(number) else return move.to
  Position { scene: move.to.scene, flags: after_consequences(choice.consequences, flags) }
}

// After the same move, they're the same combination again.
pub proof fn same_move_leads_alike(story: Story, a: Position, b: Position, move: Move) {
  require combination(story, a) == combination(story, b) and leads(story, a, move.choice, move.to)
  claim leads(story, b, move.choice, same_move(story, b, move))
  claim combination(story, same_move(story, b, move)) == combination(story, move.to)

  scene_runs_alike(story, a, b)
  left = outcome(story, a).flags
  right = outcome(story, b).flags
  other = same_move(story, b, move)
  if move.choice is some(number) {
    consequences_act_alike(story.choices[number].consequences, left, right)
  }

  prove every flag: Size {
    if differs(move.to.flags, other.flags, flag) { not matters(story, move.to.scene, flag) }
  } by {
    // The move didn't set it, so it would have mattered before the move too.
    prove differs(left, right, flag)
    carried_flag_matters(story, a.scene, move.to.scene, flag)
  }

  same_values_are_equal(combination(story, other).flags, combination(story, move.to).flags)
}

spec fn differs(a: Flags, b: Flags, flag: Size) -> Bool { a.is_true(flag) != b.is_true(flag) }

spec fn are_alike(a: Reading, b: Reading) -> Bool {
  a.offered == b.offered and a.departure == b.departure and a.flags.room() == b.flags.room()
}

// Whether two readings are still alike, and differ in no flag that they agreed on before.
spec fn stay_alike(a: Reading, b: Reading, a_after: Reading, b_after: Reading) -> Bool {
  are_alike(a_after, b_after) and every flag: Size {
    if differs(a_after.flags, b_after.flags, flag) { differs(a.flags, b.flags, flag) }
  }
}

// Whether a real reader came to this goal between two readings.
spec fn came_to(before: Reading, after: Reading, goal: Goal) -> Bool {
  match goal {
    :test(_) => false
    :jump(scene) => after.departure == :jump(scene)
    :offer(choice) =>
      after.departure is none and after.offered.has(choice) and not before.offered.has(choice)
    :bottom => after.departure is none
  }
}

proof fn scene_runs_alike(story: Story, a: Position, b: Position) {
  require combination(story, a) == combination(story, b)
  claim a.scene == b.scene and are_alike(outcome(story, a), outcome(story, b))
  claim every flag: Size {
    if differs(outcome(story, a).flags, outcome(story, b).flags, flag) {
      not matters(story, a.scene, flag)
        and (every choice in outcome(story, a).offered {
          scene_reaches(story, a.scene, :offer(choice), flag)
        })
        and if outcome(story, a).departure is some(:jump(to)) {
          scene_reaches(story, a.scene, :jump(to), flag)
        }
    }
  }

  scene = story.scenes.get(a.scene) else return
  prove every flag: Size {
    if differs(a.flags, b.flags, flag) { not steps_reach(scene.steps, 0, :test(flag), flag) }
  } by {
    tested_flag_matters(story, a.scene, flag)
  }

  arrival = Reading { flags: a.flags, offered: [], departure: none }
  steps_run_alike(scene.steps, 0, arrival, Reading { ..arrival, flags: b.flags })
}

// If no way tests a flag that two readers differ in, they take the same way. Any flag that they
// still differ in wasn't set on it.
proof fn steps_run_alike(steps: [Step], at: Int, a: Reading, b: Reading) {
  require are_alike(a, b) and a.departure is none
  require every flag: Size {
    if differs(a.flags, b.flags, flag) { not steps_reach(steps, at, :test(flag), flag) }
  }

  claim stay_alike(a, b, after_steps(steps, at, a), after_steps(steps, at, b))
  claim every goal: Goal, flag: Size {
    if differs(after_steps(steps, at, a).flags, after_steps(steps, at, b).flags, flag)
        and came_to(a, after_steps(steps, at, a), goal) {
      steps_reach(steps, at, goal, flag)
    }
  }

  if not 0 <= at < steps.size { return }
  step_runs_alike(steps[at], a, b)
  a_next = after_step(steps[at], a)
  b_next = after_step(steps[at], b)
  if a_next.departure is not none { return }
  prove every flag: Size {
    if differs(a_next.flags, b_next.flags, flag) { step_reaches(steps[at], :bottom, flag) }
  }

  steps_run_alike(steps, at + 1, a_next, b_next)
}

proof fn step_runs_alike(step: Step, a: Reading, b: Reading) {
  require are_alike(a, b) and a.departure is none
  require every flag: Size {
    if differs(a.flags, b.flags, flag) { not step_reaches(step, :test(flag), flag) }
  }

  claim stay_alike(a, b, after_step(step, a), after_step(step, b))
  claim every goal: Goal, flag: Size {
    if differs(after_step(step, a).flags, after_step(step, b).flags, flag)
        and came_to(a, after_step(step, a), goal) {
      step_reaches(step, goal, flag)
    }
  }

  if step is :change(_, value, _) { is_met_alike(value, a.flags, b.flags) }
  if step is :branch(arms) { arms_run_alike(arms, 0, a, b) }
}

proof fn arms_run_alike(arms: [Arm], at: Int, a: Reading, b: Reading) {
  require are_alike(a, b) and a.departure is none
  require every flag: Size {
    if differs(a.flags, b.flags, flag) { not arms_reach(arms, at, :test(flag), flag) }
  }

  claim stay_alike(a, b, after_arms(arms, at, a), after_arms(arms, at, b))
  claim every goal: Goal, flag: Size {
    if differs(after_arms(arms, at, a).flags, after_arms(arms, at, b).flags, flag)
        and came_to(a, after_arms(arms, at, a), goal) {
      arms_reach(arms, at, goal, flag)
    }
  }

  if not 0 <= at < arms.size { return }
  if only_picks_prose(arms, at) {
    picking_prose_does_nothing(arms, at)
    return
  }

  is_met_alike(arms[at].condition, a.flags, b.flags)
  if is_met(arms[at].condition, a.flags) {
    steps_run_alike(arms[at].steps, 0, a, b)
  } else {
    arms_run_alike(arms, at + 1, a, b)
  }
}

proof fn picking_prose_does_nothing(arms: [Arm], at: Int) {
  require only_picks_prose(arms, at)
  claim every now: Reading { after_arms(arms, at, now) == now }
  claim every flag: Size { arms_reach(arms, at, :bottom, flag) }

  if not 0 <= at < arms.size { return }
  prose_does_nothing(arms[at].steps, 0)
  picking_prose_does_nothing(arms, at + 1)
}

proof fn prose_does_nothing(steps: [Step], at: Int) {
  require is_prose(steps)
  claim every now: Reading { after_steps(steps, at, now) == now }
  claim every flag: Size { steps_reach(steps, at, :bottom, flag) }

  if not 0 <= at < steps.size { return }
  prose_step_does_nothing(steps[at])
  prose_does_nothing(steps, at + 1)
}

proof fn prose_step_does_nothing(step: Step) {
  require step is :branch(arms) and only_picks_prose(arms, 0)
  claim every now: Reading { after_step(step, now) == now }
  claim every flag: Size { step_reaches(step, :bottom, flag) }

  if step is :branch(parts) { picking_prose_does_nothing(parts, 0) }
}

proof fn is_met_alike(condition: Condition, a: Flags, b: Flags) {
  require every flag: Size { not (differs(a, b, flag) and mentions(condition, flag)) }
  claim is_met(condition, a) == is_met(condition, b)

  match condition {
    :otherwise | :fixed(_) | :flag(_) => {}
    :negated(inner) => is_met_alike(inner, a, b)
    :all_of(parts) | :any_of(parts) => {
      prove every part in parts { is_met(part, a) == is_met(part, b) } by {
        is_met_alike(part, a, b)
      }
    }
  }
}

proof fn consequences_act_alike(consequences: [Consequence], a: Flags, b: Flags) {
  require a.room() == b.room()
  claim after_consequences(consequences, a).room() == after_consequences(consequences, b).room()
  claim every flag: Size {
    if differs(after_consequences(consequences, a), after_consequences(consequences, b), flag) {
      differs(a, b, flag) and leaves_alone(consequences, flag)
    }
  }

  if consequences.size > 0 {
    consequences_act_alike(consequences[..consequences.size - 1], a, b)
  }
}
