// Works out what one scene does for one reader.
import ./flags { Flags }
import ./rules {
  Reading, after_arms, after_consequences, after_step, after_steps, is_met, leads, outcome, stops,
}
import ./story { Arm, Consequence, Condition, Step, Story }

// A scene, and the flags that a reader arrives there with.
pub data Position { scene: Size, flags: Flags }

// How a reader leaves a scene without making a choice.
pub type Departure = jump(scene: Size) | end(ending: Size)

// What came of playing a scene.
pub data Turn { flags: Flags, offered: List<Size>, departure: Departure? }

// What takes a reader from one scene to the next. A jump has no choice.
pub data Move { choice: Size?, to: Position }

pub fn opening(story: Story) -> Position {
  claim result.scene == story.start
  claim every number, flag in story.flags { result.flags.is_true(number) == (flag.initial == true) }

  var flags = Flags.all_false(story.flags.size)
  for number, flag in story.flags {
    if flag.initial == true { flags.set(number, true) }
  }

  Position { scene: story.start, flags }
}

pub fn turn_at(story: Story, position: Position) -> Turn {
  claim result.reading() == outcome(story, position)
  claim position.scene < story.scenes.size

  var turn = Turn { flags: position.flags, offered: [], departure: none }
  turn.run(story.scenes[position.scene].steps)
  turn
}

pub fn moves_from(story: Story, position: Position) -> List<Move> {
  claim result.is_empty() == stops(story, position)
  claim every move in result { leads(story, position, move.choice, move.to) }
  claim every choice: Size?, to: Position {
    if leads(story, position, choice, to) {
      any move in result { move.to == to }
    }
  }

  turn = turn_at(story, position)
  var moves = List<Move>()
  if turn.departure is some(:jump(scene)) {
    moves.push(Move { choice: none, to: Position { scene, flags: turn.flags } })
  }

  for number in turn.offered {
    choice = story.choices[number]
    to = Position {
      scene: choice.target,
      flags: with_consequences(turn.flags, choice.consequences),
    }

    moves.push(Move { choice: number, to })
  }

  moves
}

pub spec fn Turn.reading(self) -> Reading {
  Reading { flags: @flags, offered: @offered, departure: @departure }
}

fn Turn.run(edit self, steps: [Step]) {
  claim @reading() == after_steps(steps, 0, (old self).reading())

  for step in steps {
    if @departure is not none { return }
    @run_step(step)
  }
}

fn Turn.run_step(edit self, step: Step) {
  claim @reading() == after_step(step, (old self).reading())

  match step {
    :change(flag, value, _) => @flags.set(flag, holds(value, @flags))
    :branch(arms) => @run_branch(arms)
    :offer(choice) => @offered.push(choice)
    :jump(scene) => @depart(:jump(scene))
    :end(ending) => @depart(:end(ending))
  }
}

fn Turn.run_branch(edit self, arms: [Arm]) {
  claim @reading() == after_arms(arms, 0, (old self).reading())

  for arm in arms {
    if holds(arm.condition, @flags) { return @run(arm.steps) }
  }
}

fn Turn.depart(edit self, departure: Departure) {
  @offered.clear()
  @departure = departure
}

fn holds(condition: Condition, flags: Flags) -> Bool {
  claim result == is_met(condition, flags)

  match condition {
    :otherwise => true
    :fixed(value) => value
    :flag(flag) => flags.get(flag)
    :negated(inner) => not holds(inner, flags)
    :all_of(parts) => parts.all(part => holds(part, flags))
    :any_of(parts) => parts.any(part => holds(part, flags))
  }
}

fn with_consequences(before: Flags, consequences: [Consequence]) -> Flags {
  claim result == after_consequences(consequences, before)

  var flags = before
  for consequence in consequences { flags.set(consequence.flag, consequence.value) }
  flags
}
