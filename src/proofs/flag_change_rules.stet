// Why no reader makes a flag change that no way gets to.
part of flag_change_rules

// Whether a reader who's come this far through a scene goes on to make this flag change.
spec fn steps_make(steps: [Step], at: Int, now: Reading, flag_change: Size) -> Bool {
  if now.departure is not none or not 0 <= at < steps.size { return false }
  step_makes(steps[at], now, flag_change)
    or steps_make(steps, at + 1, after_step(steps[at], now), flag_change)
}

spec fn step_makes(step: Step, now: Reading, flag_change: Size) -> Bool {
  match step {
    :change(_, _, number) => number == flag_change
    :branch(arms) => arms_make(arms, 0, now, flag_change)
    :offer(_) | :jump(_) | :end(_) => false
  }
}

spec fn arms_make(arms: [Arm], at: Int, now: Reading, flag_change: Size) -> Bool {
  if not 0 <= at < arms.size { return false }
  if is_met(arms[at].condition, now.flags) {
    return steps_make(arms[at].steps, 0, now, flag_change)
  }

  arms_make(arms, at + 1, now, flag_change)
}

// The harm: the writers are told that a change is never made, and remove one that a reader makes.
pub proof fn no_reader_makes_it(story: Story, flag_change: Size, scene: Size, flags: Flags) {
  require is_never_made(story, flag_change) and scene < story.scenes.size

  spec arrival = Reading { flags, offered: [], departure: none }
  claim not steps_make(story.scenes[scene].steps, 0, arrival, flag_change)

  reader_takes_a_way(story.scenes[scene].steps, 0, arrival, flag_change)
}

proof fn reader_takes_a_way(steps: [Step], at: Int, now: Reading, flag_change: Size) {
  claim if steps_make(steps, at, now, flag_change) { steps_get_to(steps, at, flag_change) }
  claim if after_steps(steps, at, now).departure is none { steps_get_to(steps, at, none) }

  if now.departure is not none or not 0 <= at < steps.size { return }
  reader_takes_a_step(steps[at], now, flag_change)
  reader_takes_a_way(steps, at + 1, after_step(steps[at], now), flag_change)
}

proof fn reader_takes_a_step(step: Step, now: Reading, flag_change: Size) {
  claim if step_makes(step, now, flag_change) { step_gets_to(step, flag_change) }
  claim if after_step(step, now).departure is none { step_gets_to(step, none) }

  if step is :branch(arms) { reader_takes_a_part(arms, 0, now, flag_change) }
}

proof fn reader_takes_a_part(arms: [Arm], at: Int, now: Reading, flag_change: Size) {
  claim if arms_make(arms, at, now, flag_change) { arms_get_to(arms, at, flag_change) }
  claim if after_arms(arms, at, now).departure is none { arms_get_to(arms, at, none) }

  if not 0 <= at < arms.size { return }
  reader_takes_a_way(arms[at].steps, 0, now, flag_change)
  reader_takes_a_part(arms, at + 1, now, flag_change)
}
