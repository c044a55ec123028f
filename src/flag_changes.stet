// Finds the flag changes that no way down their scene gets to. This needs no exploration.
import ./flag_change_rules { arms_get_to, is_never_made, steps_get_to }
import ./story { Arm, Step, Story }

pub fn never_made(story: Story) -> List<Size> {
  claim every number: Size { result.has(number) == is_never_made(story, number) }
  claim every at in 1..result.size { result[at - 1] < result[at] }
  claim result.all_distinct(number => number)

  var is_reached = List.filled(story.flag_changes.size, false)
  for done, scene in story.scenes {
    invariant every number, is_marked in is_reached {
      is_marked == any at in 0..done { steps_get_to(story.scenes[at].steps, 0, number) }
    }

    _ = follow_steps(scene.steps, edit is_reached)
  }

  var numbers = List<Size>()
  for number, is_marked in is_reached {
    if not is_marked { numbers.push(number) }
  }

  numbers
}

// Marks each flag change that a way gets to, and returns whether any way gets to the bottom.
fn follow_steps(steps: [Step], edit is_reached: List<Bool>) -> Bool {
  claim result == steps_get_to(steps, 0, none)
  claim is_reached.size == (old is_reached).size
  claim every number, is_marked in is_reached {
    is_marked == ((old is_reached)[number] or steps_get_to(steps, 0, number))
  }

  for at, step in steps {
    invariant steps_get_to(steps, 0, none) == steps_get_to(steps, at, none)
    invariant every number, is_marked in is_reached {
      (is_marked or steps_get_to(steps, at, number))
        == ((old is_reached)[number] or steps_get_to(steps, 0, number))
    }

    match step {
      :change(_, _, number) => is_reached[number] = true
      :branch(arms) => if not follow_arms(arms, edit is_reached) { return false }
      :offer(_) => {}
      :jump(_) | :end(_) => return false
    }
  }

  true
}

fn follow_arms(arms: [Arm], edit is_reached: List<Bool>) -> Bool {
  claim result == arms_get_to(arms, 0, none)
  claim is_reached.size == (old is_reached).size
  claim every number, is_marked in is_reached {
    is_marked == ((old is_reached)[number] or arms_get_to(arms, 0, number))
  }

  var gets_through = false
  for at, arm in arms {
    invariant arms_get_to(arms, 0, none) == (gets_through or arms_get_to(arms, at, none))
    invariant every number, is_marked in is_reached {
      (is_marked or arms_get_to(arms, at, number))
        == ((old is_reached)[number] or arms_get_to(arms, 0, number))
    }

    if follow_steps(arm.steps, edit is_reached) { gets_through = true }
    if arm.condition is :otherwise { return gets_through }
  }

  // With no else, a way can skip all of it.
  true
}
