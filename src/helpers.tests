// Helpers that several modules' tests share.
import ./flags { Flags }
import ./reader { Reader }
import ./story { Story }

// Reads a story whose only written scene is `start`, with these lines. `top` goes above it.
pub fn one_scene_story(lines: [Str], top: Str = "") -> Story {
  Reader.read("{top}\ndef start():\n  {lines.join("\n  ")}")
}

pub fn true_flag_names(story: Story, flags: Flags) -> List<Text> {
  var names = List<Text>()
  for number, flag in story.flags {
    if flags.get(number) { names.push(flag.name) }
  }

  names
}

// Returns the scene's name and then those of the true flags, as in "hall key rope".
pub fn scene_with_flags(story: Story, scene: Size, flags: Flags) -> Text {
  words: List<Text> = [story.scenes[scene].name]
  (words + true_flag_names(story, flags)).join(" ")
}
