// Which flag changes a way gets to, as a scene is written. Only claims use this module.
import ./story { Arm, Step, Story }

// Whether some way from this step on gets to this assignment, or to the bottom if `to` is none.
pub spec fn steps_get_to(steps: [Step], at: Int, to: Size?) -> Bool {
  if not 0 <= at < steps.size { return to is none }
  (to is not none and step_gets_to(steps[at], to))
    or (step_gets_to(steps[at], none) and steps_get_to(steps, at + 1, to))
}

pub spec fn step_gets_to(step: Step, to: Size?) -> Bool {
  match step {
    :assign(_, _, assignment) => to is none or to == assignment
    :branch(arms) => arms_get_to(arms, 0, to)
    :offer(_) => to is none
    :jump(_) | :end(_) => false
  }
}

// A way may take any one part, or none if there's no else.
pub spec fn arms_get_to(arms: [Arm], at: Int, to: Size?) -> Bool {
  if not 0 <= at < arms.size { return to is none }
  steps_get_to(arms[at].steps, 0, to)
    or (arms[at].condition is not :otherwise and arms_get_to(arms, at + 1, to))
}

// Whether this is one of the story's assignments, and no way from the top of a scene gets to it.
pub spec fn is_never_made(story: Story, assignment: Int) -> Bool {
  0 <= assignment < story.assignments.size
    and every scene in story.scenes { not steps_get_to(scene.steps, 0, assignment) }
}

pub spec fn has_change_never_made(story: Story) -> Bool {
  any assignment in 0..story.assignments.size { is_never_made(story, assignment) }
}
