// Follows every way down one scene as it's written, whatever its conditions come to.
import ./flag_rules {
  arms_reach, is_prose, is_test_in, only_picks_prose, step_reaches, steps_reach,
}
import ./flags { Flags }
import ./story { Arm, Condition, Step }

// Something that a way can come to. It only counts as listing a choice if it then gets to the end
// of the steps, since the choice is withdrawn otherwise.
pub type Goal = test(flag: Size) | jump(scene: Size) | offer(choice: Size) | bottom

// Stands for all the ways to one line. `set` has the flags that every one of them has set.
pub data Way { goal: Goal, set: Flags }

// `bottom` has the flags that are set on every way through, and is none if no way gets through.
pub data Ways { bottom: Flags?, others: List<Way> }

// Whether one of these ways comes to the goal without setting the flag.
pub spec fn has_way(ways: [Way], goal: Goal, flag: Size) -> Bool {
  any way in ways { way.goal == goal and not way.set.is_true(flag) }
}

spec fn Ways.reach(self, goal: Goal, flag: Size) -> Bool {
  if goal is not :bottom { return has_way(@others, goal, flag) }
  @bottom is some(set) and not set.is_true(flag)
}

// `blank` has room for every flag, with none of them true.
pub fn ways_down(steps: [Step], blank: Flags) -> List<Way> {
  proved require blank.is_blank()
  claim every goal: Goal, flag: Size {
    goal is :bottom or has_way(result, goal, flag) == steps_reach(steps, 0, goal, flag)
  }

  through_steps(steps, blank).others
}

fn through_steps(steps: [Step], blank: Flags) -> Ways {
  proved require blank.is_blank()
  claim every goal: Goal, flag: Size {
    result.reach(goal, flag) == steps_reach(steps, 0, goal, flag)
  }

  var set = blank, others = List<Way>()
  for at, step in steps {
    invariant every goal: Goal, flag: Size {
      steps_reach(steps, 0, goal, flag) == goes_on(others, set, steps, at, goal, flag)
    }

    next = through_step(step, blank)
    add_after(edit others, set, next.others)
    through = next.bottom
      else return Ways { bottom: none, others: others.filter(way => way.goal is not :offer(_)) }

    set = set.union(through)
  }

  // A choice is followed from the bottom, so the lines below it count as well as those above.
  Ways { bottom: set, others: with_choices_after(others, set) }
}

// Whether the goal is reached, given the ways through the steps before `at`.
spec fn goes_on(ways: [Way], set: Flags, steps: [Step], at: Int, goal: Goal, flag: Size) -> Bool {
  is_unset = not set.is_true(flag)
  (is_unset and steps_reach(steps, at, goal, flag)) or match goal {
    :test(_) | :jump(_) => has_way(ways, goal, flag)
    :offer(_) => has_way(ways, goal, flag) and is_unset and steps_reach(steps, at, :bottom, flag)
    :bottom => false
  }
}

fn add_after(edit ways: List<Way>, set: Flags, later: [Way]) {
  claim every goal: Goal, flag: Size {
    has_way(ways, goal, flag)
      == (has_way(old ways, goal, flag) or (not set.is_true(flag) and has_way(later, goal, flag)))
  }

  for way in later { ways.push(Way { goal: way.goal, set: way.set.union(set) }) }
}

fn with_choices_after(take ways: List<Way>, set: Flags) -> List<Way> {
  claim every goal: Goal, flag: Size {
    has_way(result, goal, flag)
      == (has_way(old ways, goal, flag) and not (goal is :offer(_) and set.is_true(flag)))
  }

  for done, edit way in ways {
    invariant every at, each in ways {
      each.goal == (old ways)[at].goal and every flag: Size {
        each.set.is_true(flag)
          == ((old ways)[at].set.is_true(flag)
            or (at < done and each.goal is :offer(_) and set.is_true(flag)))
      }
    }

    if way.goal is :offer(_) { way.set = way.set.union(set) }
  }

  ways
}

fn through_step(step: Step, blank: Flags) -> Ways {
  proved require blank.is_blank()
  claim every goal: Goal, flag: Size { result.reach(goal, flag) == step_reaches(step, goal, flag) }

  match step {
    :change(flag, value, _) => {
      var set = blank
      set.set(flag, true)
      Ways { bottom: set, others: tests_in(value, blank) }
    }
    :branch(arms) => through_arms(arms, blank)
    :offer(choice) => Ways { bottom: blank, others: [Way { goal: :offer(choice), set: blank }] }
    :jump(scene) => Ways { bottom: none, others: [Way { goal: :jump(scene), set: blank }] }
    :end(_) => Ways { bottom: none, others: [] }
  }
}

fn through_arms(arms: [Arm], blank: Flags) -> Ways {
  proved require blank.is_blank()
  claim every goal: Goal, flag: Size { result.reach(goal, flag) == arms_reach(arms, 0, goal, flag) }

  last_with_effect = arms.find_last_where(arm => has_effect(arm.steps))
  var ways = Ways { bottom: none, others: [] }
  for at, arm in arms {
    invariant every goal: Goal, flag: Size {
      arms_reach(arms, 0, goal, flag)
        == (ways.reach(goal, flag) or arms_reach(arms, at, goal, flag))
    }

    if last_with_effect is some(last) and at <= last {
      ways.others.append(tests_in(arm.condition, blank))
    }

    Ways { bottom, others } = through_steps(arm.steps, blank)
    ways.others.append(others)
    if bottom is some(set) { ways.bottom = set.intersection(ways.bottom else set) }
    if arm.condition is :otherwise { return ways }
  }

  // With no else, a way can skip all of it.
  ways.bottom = blank
  ways
}

// Prose isn't extracted, so all that's left of it is the ifs that pick it.
fn has_effect(steps: [Step]) -> Bool {
  claim result != is_prose(steps)

  steps.any(step => {
    :branch(arms) = step else return true
    arms.any(arm => has_effect(arm.steps))
  })
}

fn tests_in(condition: Condition, blank: Flags) -> List<Way> {
  proved require blank.is_blank()
  claim every goal: Goal, flag: Size { has_way(result, goal, flag) == is_test_in(goal, condition) }

  match condition {
    :otherwise | :fixed(_) => []
    :flag(flag) => [Way { goal: :test(flag), set: copy blank }]
    :negated(inner) => tests_in(inner, blank)
    :all_of(parts) | :any_of(parts) => {
      var ways = List<Way>()
      for done, part in parts {
        invariant every goal: Goal, flag: Size {
          has_way(ways, goal, flag) == any at in 0..done { is_test_in(goal, parts[at]) }
        }

        ways.append(tests_in(part, blank))
      }

      ways
    }
  }
}
