// Which flag changes a way gets to, as a scene is written. Only claims use this module.
part proofs/flag_change_rules

import ./flags { Flags }
import ./rules { Reading, after_arms, after_step, after_steps, is_met }
import ./story { Arm, Step, Story }

// Whether some way from this step on gets to this flag change, or to the bottom if `to` is none.
pub spec fn steps_get_to(steps: [Step], at: Int, to: Size?) -> Bool {
  if not 0 <= at < steps.size { return to is none }
  (to is not none and step_gets_to(steps[at], to))
    or (step_gets_to(steps[at], none) and steps_get_to(steps, at + 1, to))
}

pub spec fn step_gets_to(step: Step, to: Size?) -> Bool {
  match step {
    :change(_, _, flag_change) => to is none or to == flag_change
    :branch(arms) => arms_get_to(arms, 0, to)
    :offer(_) => to is none
    :jump(_) | :end(_) => false
  }
}

// A way may take any one part, or none if there's no else.
pub spec fn arms_get_to(arms: [Arm], at: Int, to: Size?) -> Bool {
  if not 0 <= at < arms.size { return to is none }
  steps_get_to(arms[at].steps, 0, to)
    or (arms[at].condition is not :otherwise and arms_get_to(arms, at + 1, to))
}

// Whether this is one of the story's flag changes, and no way from the top of a scene gets to it.
pub spec fn is_never_made(story: Story, flag_change: Int) -> Bool {
  0 <= flag_change < story.flag_changes.size
    and every scene in story.scenes { not steps_get_to(scene.steps, 0, flag_change) }
}

pub spec fn has_flag_change_never_made(story: Story) -> Bool {
  any flag_change in 0..story.flag_changes.size { is_never_made(story, flag_change) }
}
