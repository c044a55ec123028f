// Which flags matter at a scene, and so what a combination is. Only claims use this module. It asks
// about one flag at a time, and shares no logic with the code that works them all out.
part proofs/flag_rules

import ./flags { Flags, same_values_are_equal }
import ./play { Move, Position }
import ./rules {
  Reading, after_arms, after_consequences, after_step, after_steps, happens, is_met, leads, outcome,
  stops,
}
import ./story { Arm, Consequence, Condition, Step, Story }
import ./survey { Event }
import ./ways { Goal }

pub spec fn mentions(condition: Condition, flag: Size) -> Bool {
  match condition {
    :otherwise | :fixed(_) => false
    :flag(named) => named == flag
    :negated(inner) => mentions(inner, flag)
    :all_of(parts) | :any_of(parts) => any part in parts { mentions(part, flag) }
  }
}

// Prose isn't extracted, so steps that hold nothing else are ifs with nothing else in any part.
pub spec fn is_prose(steps: [Step]) -> Bool {
  every step in steps {
    step is :branch(arms) and every arm in arms { is_prose(arm.steps) }
  }
}

pub spec fn only_picks_prose(arms: [Arm], at: Int) -> Bool {
  every later, arm in arms { later < at or is_prose(arm.steps) }
}

// Whether some way from this step on comes to the goal without setting the flag. A way that lists a
// choice has to get to the bottom as well.
pub spec fn steps_reach(steps: [Step], at: Int, goal: Goal, flag: Size) -> Bool {
  if not 0 <= at < steps.size { return goal is :bottom }
  gets_past = step_reaches(steps[at], :bottom, flag)
  if gets_past and steps_reach(steps, at + 1, goal, flag) { return true }
  match goal {
    :test(_) | :jump(_) => step_reaches(steps[at], goal, flag)
    :offer(_) => step_reaches(steps[at], goal, flag)
      and gets_past
      and steps_reach(steps, at + 1, :bottom, flag)
    :bottom => false
  }
}

pub spec fn step_reaches(step: Step, goal: Goal, flag: Size) -> Bool {
  match step {
    :change(changed, value, _) => is_test_in(goal, value) or (goal is :bottom and changed != flag)
    :branch(arms) => arms_reach(arms, 0, goal, flag)
    :offer(choice) => goal == :offer(choice) or goal is :bottom
    :jump(scene) => goal == :jump(scene)
    :end(_) => false
  }
}

// A way may take any one part, or none if there's no else.
pub spec fn arms_reach(arms: [Arm], at: Int, goal: Goal, flag: Size) -> Bool {
  if not 0 <= at < arms.size { return goal is :bottom }
  (is_test_in(goal, arms[at].condition) and not only_picks_prose(arms, at))
    or steps_reach(arms[at].steps, 0, goal, flag)
    or (arms[at].condition is not :otherwise and arms_reach(arms, at + 1, goal, flag))
}

pub spec fn is_test_in(goal: Goal, condition: Condition) -> Bool {
  goal is :test(flag) and mentions(condition, flag)
}

pub spec fn scene_reaches(story: Story, scene: Size, goal: Goal, flag: Size) -> Bool {
  scene < story.scenes.size and steps_reach(story.scenes[scene].steps, 0, goal, flag)
}

pub spec fn leaves_alone(consequences: [Consequence], flag: Size) -> Bool {
  every consequence in consequences { consequence.flag != flag }
}

// Whether some way gets from the top of one scene to the top of the next without setting the flag.
pub spec fn carries(story: Story, from: Size, to: Size, flag: Size) -> Bool {
  scene_reaches(story, from, :jump(to), flag) or any number, choice in story.choices {
    choice.target == to
      and leaves_alone(choice.consequences, flag)
      and scene_reaches(story, from, :offer(number), flag)
  }
}

// Whether some way onward tests the flag before setting it, after at most this many moves.
pub spec fn is_tested_within(story: Story, scene: Size, flag: Size, moves: Int) -> Bool {
  decreases moves

  scene_reaches(story, scene, :test(flag), flag)
    or (moves > 0 and any next: Size {
      carries(story, scene, next, flag) and is_tested_within(story, next, flag, moves - 1)
    })
}

// This has no limit, as a plain Int would.
pub spec data Distance { moves: Int }

pub spec fn matters(story: Story, scene: Size, flag: Size) -> Bool {
  any distance: Distance { is_tested_within(story, scene, flag, distance.moves) }
}

// Two arrivals are the same combination if this is the same for both.
pub spec fn combination(story: Story, position: Position) -> Position {
  claim result.scene == position.scene and result.flags.room() == position.flags.room()
  claim every flag: Size {
    result.flags.is_true(flag)
      == (position.flags.is_true(flag) and matters(story, position.scene, flag))
  }

  Position { ..position, flags: forgetting(story, position, position.flags.room()) }
}

// Of the first `count` flags, those that don't matter are made false.
spec fn forgetting(story: Story, position: Position, count: Int) -> Flags {
  decreases count
  claim result.room() == position.flags.room()
  claim if count <= position.flags.room() {
    every flag: Size {
      result.is_true(flag)
        == (position.flags.is_true(flag)
          and (flag >= count or matters(story, position.scene, flag)))
    }
  }

  if not 0 < count <= position.flags.room() { return position.flags }
  flags = forgetting(story, position, count - 1)
  if matters(story, position.scene, count - 1) { flags } else { flags.changed(count - 1, false) }
}
