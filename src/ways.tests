import ./helpers { one_scene_story, true_flag_names }

// Describes each way down a scene with these lines, with the flags that it has always set.
fn ways_in_words(lines: [Str]) -> List<Text> {
  story = one_scene_story(lines)
  ways_down(story.scenes[0].steps, Flags.all_false(story.flags.size)).map(way => {
    goal: Text = match way.goal {
      :test(flag) => "test {story.flags[flag].name}"
      :jump(scene) => "jump {story.scenes[scene].name}"
      :offer(choice) => "offer {story.choices[choice].label}"
      :bottom => "bottom"
    }

    goal + true_flag_names(story, way.set).map(name => " +{name}").join("")
  })
}

test "a flag change tests its condition, and then sets the flag" {
  expect ways_in_words(["a = a or not b", "goto(x)"]) == ["test a", "test b", "jump x +a"]
}

test "a flag is only sure to be set if every part sets it, and there's an else" {
  expect ways_in_words(["if a: b = True; c = True", "else: b = False", "goto(x)"])
    == ["test a", "jump x +b"]
  expect ways_in_words(["if a: b = True", "elif True: b = False", "goto(x)"])
    == ["test a", "jump x"]
}

test "a way can take any part, whatever its condition" {
  expect ways_in_words(["if True: goto(x)", "elif False: goto(y)", "goto(z)"])
    == ["jump x", "jump y", "jump z"]
}

test "a part that leaves the scene doesn't count for the lines below" {
  expect ways_in_words(["if a: ending('')", "else: b = True", "goto(x)"]) == ["test a", "jump x +b"]
  expect ways_in_words(["if a: ending('')", "else: goto(x)", "b = c"]) == ["test a", "jump x"]
}

test "a choice is followed from the bottom, by the ways that listed it" {
  lines = ["if a: choice('one', x); b = True", "else: choice('two', x)", "c = True"]
  expect ways_in_words(lines) == ["test a", "offer one +b +c", "offer two +c"]
}

test "a choice is withdrawn if every way on from it leaves the scene" {
  expect ways_in_words(["choice('one', x)", "if a: choice('two', x); goto(y)"])
    == ["offer one", "test a", "jump y"]
  expect ways_in_words(["choice('one', x)", "ending('')"]).is_empty()
}

test "a condition only picks prose if its part and all the later ones do" {
  lines = ["if a: say('')", "elif b: goto(x)", "elif c:", "  if d: 'Prose.'", "else: ..."]
  expect ways_in_words(lines) == ["test a", "test b", "jump x"]
  expect ways_in_words(["if a:", "  if b: pass", "  if c: d = d"]) == ["test a", "test c", "test d"]
}
