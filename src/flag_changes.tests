import ./helpers { one_scene_story }

// Names the flag of each change that's never made, in a scene with these lines.
fn never_made_in(lines: [Str]) -> List<Text> {
  story = one_scene_story(lines)
  never_made(story).map(number => story.flags[story.flag_changes[number].flag].name)
}

test "each change below a jump or an ending is listed, at any depth, even on the same line" {
  leave = each("goto(x)", "ending('')")
  expect never_made_in(["a = True; {leave}; b = True; b = True", "if a: c = a", "else: a = c"])
    == ["b", "b", "c", "a"]
}

test "a way only has to leave at an if when every part leaves, and there's an else" {
  expect never_made_in(["if a: goto(x)", "else: ending('')", "b = True"]) == ["b"]
  expect never_made_in(["if a: goto(x)", "elif True: ending('')", "b = True"]).is_empty()
  expect never_made_in(["if a: pass", "else: ending('')", "b = True"]).is_empty()
  expect never_made_in(["if a: goto(x)", "else:", "  if c: goto(x)", "b = True"]).is_empty()
}

test "a way can take any part, whatever its condition" {
  lines = ["if False: a = True", "elif True: goto(x); b = True", "else: c = True"]
  expect never_made_in(lines) == ["b"]
}

test "a choice's consequences are never listed" {
  expect never_made_in(["goto(x)", "choice('', x, a=True)"]).is_empty()
}
