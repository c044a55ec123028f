// A story as it was written. Scenes, flags, choices, endings and flag changes refer to each other
// by their positions in the Story's lists.

pub data Story {
  scenes: List<Scene>,
  flags: List<Flag>,
  choices: List<Choice>,
  endings: List<Ending>,
  flag_changes: List<FlagChange>,
  start: Size,
}

// `written_on` is the line of the scene's function. A missing scene has none, and no steps either.
// `named_on` has the line of each choice or jump that leads to the scene.
pub data Scene { name: Text, written_on: Size?, steps: List<Step>, named_on: List<Size> }

pub fn Scene.is_written(self) -> Bool { @written_on is not none }

// `initial` is the value that the top of the story gives the flag, if any. The lines are those
// inside scenes.
pub data Flag { name: Text, initial: Bool?, set_on: List<Size>, tested_on: List<Size> }

pub data Choice {
  label: Text,
  scene: Size,
  line: Size,
  target: Size,
  consequences: List<Consequence>,
}

// A `flag=True` or `flag=False` in a choice, which sets the flag if a reader picks that choice.
pub data Consequence { flag: Size, value: Bool }

pub data Ending { title: Text, scene: Size, line: Size }

// A `flag = condition` in a scene. They're numbered in written order.
pub data FlagChange { flag: Size, scene: Size, line: Size }

pub type Step =
  | change(flag: Size, value: Condition, flag_change: Size)
  | branch(arms: List<Arm>)
  | offer(choice: Size)
  | jump(scene: Size)
  | end(ending: Size)

// One part of an if, elif and else. The condition of an else is `:otherwise`, which is always
// met. It differs from `elif True` in which flags matter.
pub data Arm { condition: Condition, steps: List<Step> }

pub type Condition =
  | otherwise
  | fixed(value: Bool)
  | flag(flag: Size)
  | negated(inner: Condition)
  | all_of(parts: List<Condition>)
  | any_of(parts: List<Condition>)
