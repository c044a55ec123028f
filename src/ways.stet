// Follows every way down one scene as it's written, whatever its conditions come to.
import ./flags { Flags }
import ./story { Arm, Condition, Step }

// Something that a way can come to. It only counts as listing a choice if it then gets to the end
// of the steps, since the choice is withdrawn otherwise.
pub type Goal = test(flag: Size) | jump(scene: Size) | offer(choice: Size) | bottom

// Stands for all the ways to one line. `set` has the flags that every one of them has set.
pub data Way { goal: Goal, set: Flags }

// `bottom` has the flags that are set on every way through, and is none if no way gets through.
pub data Ways { bottom: Flags?, others: List<Way> }

// `blank` has room for every flag, with none of them true.
pub fn ways_down(steps: [Step], blank: Flags) -> List<Way> { through_steps(steps, blank).others }

fn through_steps(steps: [Step], blank: Flags) -> Ways {
  var set = blank, others = List<Way>()
  for step in steps {
    next = through_step(step, blank)
    for way in next.others { others.push(Way { goal: way.goal, set: way.set.union(set) }) }
    through = next.bottom
      else return Ways { bottom: none, others: others.filter(way => way.goal is not :offer(_)) }

    set = set.union(through)
  }

  // A choice is followed from the bottom, so the lines below it count as well as those above.
  for edit way in others {
    if way.goal is :offer(_) { way.set = way.set.union(set) }
  }

  Ways { bottom: set, others }
}

fn through_step(step: Step, blank: Flags) -> Ways {
  match step {
    :assign(flag, value) => {
      var set = blank
      set.set(flag, true)
      Ways { bottom: set, others: tests_in(value, blank) }
    }
    :branch(arms) => through_arms(arms, blank)
    :offer(choice) => Ways { bottom: blank, others: [Way { goal: :offer(choice), set: blank }] }
    :jump(scene) => Ways { bottom: none, others: [Way { goal: :jump(scene), set: blank }] }
    :end(_) => Ways { bottom: none, others: [] }
  }
}

fn through_arms(arms: [Arm], blank: Flags) -> Ways {
  last_with_effect = arms.find_last_where(arm => has_effect(arm.steps))
  var ways = Ways { bottom: none, others: [] }
  for at, arm in arms {
    if last_with_effect is some(last) and at <= last {
      ways.others.append(tests_in(arm.condition, blank))
    }

    Ways { bottom, others } = through_steps(arm.steps, blank)
    ways.others.append(others)
    if bottom is some(set) { ways.bottom = set.intersection(ways.bottom else set) }
    if arm.condition is :otherwise { return ways }
  }

  // With no else, a way can skip all of it.
  ways.bottom = blank
  ways
}

// Prose isn't extracted, so all that's left of it is the ifs that pick it.
fn has_effect(steps: [Step]) -> Bool {
  steps.any(step => {
    :branch(arms) = step else return true
    arms.any(arm => has_effect(arm.steps))
  })
}

fn tests_in(condition: Condition, blank: Flags) -> List<Way> {
  match condition {
    :otherwise | :fixed(_) => []
    :flag(flag) => [Way { goal: :test(flag), set: copy blank }]
    :negated(inner) => tests_in(inner, blank)
    :all_of(parts) | :any_of(parts) => parts.flat_map(part => tests_in(part, blank))
  }
}
