// Puts the findings into words for the story's writers.
import printf
import ./crowding { Crowd }
import ./findings { Asked, Findings, Reached, Unseen }
import ./names { MissingScene, SuspectFlag, Suspicion }
import ./play { Move, Position }
import ./story { FlagChange, Story }
import ./survey { Verdict }

pub fn render(story: Story, found: Findings) -> Text {
  sections: List<Text> = [
    "{extent(found)}\n",
    crowd_section(story, found.crowd),
    endings_section(story, found.endings),
    dead_ends_section(story, found.dead_ends),
    loops_section(story, found.endless_loops),
    loop_warning(found),
    unseen_sections(story, found.unseen),
    missing_section(story, found.missing_scenes),
    never_made_section(story, found.never_made),
    misspelled_section(story, found.suspect_flags),
    asked_section(story, found.asked),
    "\n{summary(found)}\n",
  ]

  sections.join("")
}

fn extent(found: Findings) -> Text {
  explored = "{found.explored.with_noun("combination", "combinations")} of scene and flags"
  if found.is_finished { return "Exploration finished after {explored}." }
  "Exploration stopped at the limit of {explored}."
}

fn summary(found: Findings) -> Text {
  count = found.problem_count()
  problems = if count == 0 { "No problems" } else { count.with_noun("problem", "problems") }
  if found.is_finished { return "{problems} found." }
  "{problems} found so far. Raise --limit to explore the rest."
}

// An empty section is left out.
fn section(heading: Str, entries: [Text]) -> Text {
  if entries.is_empty() { return "" }
  "\n{heading}:\n{entries.map(entry => "  {entry}\n").join("")}"
}

fn crowd_section(story: Story, crowd: Crowd?) -> Text {
  largest = crowd else return ""
  section("Most combinations", [crowd_entry(story, largest)])
}

fn endings_section(story: Story, endings: [Reached]) -> Text {
  section("Endings found", endings.map(reached => ending_with_route(story, reached)))
}

fn dead_ends_section(story: Story, dead_ends: [Reached]) -> Text {
  section("Dead ends", dead_ends.map(reached => scene_with_route(story, reached, "no way on")))
}

fn loops_section(story: Story, loops: [Reached]) -> Text {
  entries = loops.map(reached => scene_with_route(story, reached, "goes round forever from here"))
  section("Endless loops", entries)
}

fn loop_warning(found: Findings) -> Text {
  if found.is_finished or found.endless_loops.is_empty() { return "" }
  "  The limit was reached, so a reader may be trapped earlier than shown.\n"
}

data UnseenHeadings { scenes: Text, choices: Text, endings: Text }

fn headings_for(verdict: Verdict) -> UnseenHeadings {
  match verdict {
    :impossible => UnseenHeadings {
      scenes: "Unreachable scenes",
      choices: "Choices that can never be offered",
      endings: "Endings that can never be reached",
    }
    :undecided => UnseenHeadings {
      scenes: "Undecided scenes",
      choices: "Undecided choices",
      endings: "Undecided endings",
    }
  }
}

fn unseen_sections(story: Story, unseen: Unseen) -> Text {
  headings = headings_for(unseen.verdict)
  section(headings.scenes, unseen.scenes.map(number => scene_entry(story, number)))
    + section(headings.choices, unseen.choices.map(number => choice_entry(story, number)))
    + section(headings.endings, unseen.endings.map(number => ending_entry(story, number)))
}

fn missing_section(story: Story, missing_scenes: [MissingScene]) -> Text {
  section("Missing scenes", missing_scenes.map(missing => missing_entry(story, missing)))
}

fn never_made_section(story: Story, never_made: [Size]) -> Text {
  entries = never_made.map(number => flag_change_entry(story, number))
  section("Flag changes that can never be made", entries)
}

fn misspelled_section(story: Story, suspects: [SuspectFlag]) -> Text {
  section("Flags that look misspelled", suspects.map(suspect => flag_entry(story, suspect)))
}

fn asked_section(story: Story, asked: Asked?) -> Text {
  answered = asked else return ""
  section("Route asked for", [asked_entry(story, answered)])
}

fn scene_entry(story: Story, number: Size) -> Text {
  scene = story.scenes[number]
  line = scene.written_on else panic("a missing scene is only ever listed as missing")
  "{scene.name} (line {line})"
}

fn crowd_entry(story: Story, crowd: Crowd) -> Text {
  names = crowd.flags.map(flag => story.flags[flag].name).join(", ")
  "{scene_entry(story, crowd.scene)} has {crowd.count.with_commas()}, which differ in {names}"
}

fn choice_entry(story: Story, number: Size) -> Text {
  choice = story.choices[number]
  "{quoted(choice.label)} in {story.scenes[choice.scene].name} (line {choice.line})"
}

fn ending_entry(story: Story, number: Size) -> Text {
  ending = story.endings[number]
  "{quoted(ending.title)} in {story.scenes[ending.scene].name} (line {ending.line})"
}

fn missing_entry(story: Story, missing: MissingScene) -> Text {
  scene = story.scenes[missing.scene]
  var lines = scene.named_on.sorted()
  lines.dedup()
  noun = if lines.size == 1 { "line" } else { "lines" }
  numbers = lines.map(line => "{line}").join(", ")
  entry = "{scene.name} ({noun} {numbers}) is named but never written"
  other = missing.resembles else return entry
  "{entry}, and looks like {story.scenes[other].name}"
}

fn flag_change_entry(story: Story, number: Size) -> Text {
  FlagChange { flag, scene, line } = story.flag_changes[number]
  "{story.flags[flag].name} in {story.scenes[scene].name} (line {line})"
}

table complaint(suspicion: Suspicion) -> Str {
  :never_set      => "is tested but never set"
  :never_tested   => "is set but never tested"
  :near_duplicate => "is both set and tested"
}

fn flag_entry(story: Story, suspect: SuspectFlag) -> Text {
  flag = story.flags[suspect.flag]
  place = if (flag.set_on + flag.tested_on).min() is some(line) {
    "line {line}"
  } else {
    "starting value"
  }

  entry = "{flag.name} ({place}) {complaint(suspect.suspicion)}"
  other = suspect.resembles else return entry
  "{entry}, and looks like {story.flags[other].name}"
}

fn asked_entry(story: Story, asked: Asked) -> Text {
  match asked.answer {
    :route(route) => scene_with_route(story, Reached { number: asked.scene, route }, "you are here")
    :unseen(:impossible) => "{scene_entry(story, asked.scene)} is unreachable"
    :unseen(:undecided) => "{scene_entry(story, asked.scene)} is undecided"
  }
}

fn ending_with_route(story: Story, reached: Reached) -> Text {
  ending_entry(story, reached.number) + directions(story, reached.route, "the end")
}

fn scene_with_route(story: Story, reached: Reached, fate: Str) -> Text {
  arrival = reached.route.last()?.to else play.opening(story)
  scene_entry(story, reached.number)
    + directions(story, reached.route, "{fate}, arriving with {true_flags(story, arrival)}")
}

// Has a line for each scene on the route, which says how the reader leaves it.
fn directions(story: Story, route: [Move], fate: Str) -> Text {
  var text = "", scene = story.start
  for move in route {
    text.add("\n    {story.scenes[scene].name}: {move_in_words(story, move)}")
    scene = move.to.scene
  }

  "{text}\n    {story.scenes[scene].name}: {fate}"
}

fn move_in_words(story: Story, move: Move) -> Text {
  number = move.choice else return "jumps to {story.scenes[move.to.scene].name}"
  "choose {quoted(story.choices[number].label)} (line {story.choices[number].line})"
}

fn true_flags(story: Story, position: Position) -> Text {
  var names = List<Text>()
  for number, flag in story.flags {
    if position.flags.get(number) { names.push(flag.name) }
  }

  if names.is_empty() { "no flags" } else { names.join(", ") }
}

// A line break or an escape in a writer's text could pass for part of the report.
fn quoted(text: Str) -> Text { "\"{printf.replace_control_chars(text)}\"" }
