// Finds a scene by its name, and flags and scenes whose names look misspelled. This needs no
// exploration.
import unicode
import ./rules { is_written }
import ./story { Flag, Story }

pub type Suspicion = never_set | never_tested | near_duplicate

// `resembles` is the flag or the written scene that may have been meant.
pub data SuspectFlag { flag: Size, suspicion: Suspicion, resembles: Size? }
pub data MissingScene { scene: Size, resembles: Size? }

// For a name that's wrong anyway, a likeness is only a hint, so it can be a loose one.
const max_typos_in_a_hint = 2

// A flag that's both set and tested is blamed for its likeness alone, so that has to be closer.
const max_typos_to_blame = 1

// Python puts the story's names into NFKC as it reads them, so this one has to be in it too.
pub fn written_scene(story: Story, name: Str) -> Size? {
  claim if result is some(number) {
    is_written(story, number) and story.scenes[number].name == unicode.nfkc(name)
  }

  claim if result is none {
    every scene in story.scenes { scene.written_on is none or scene.name != unicode.nfkc(name) }
  }

  wanted = unicode.nfkc(name)
  story.scenes.find_where(scene => scene.is_written() and scene.name == wanted)
}

pub fn suspect_flags(story: Story) -> List<SuspectFlag> {
  claim result.all_distinct(suspect => suspect.flag)
  claim every suspect in result { is_fair(story.flags, suspect) }
  claim every number, flag in story.flags {
    if is_half_used(flag) {
      any suspect in result { suspect.flag == number }
    }
  }

  // The harm: a flag in full use is blamed for looking like one that's never set or never tested.
  claim every suspect in result {
    every other in result {
      if suspect.suspicion is :near_duplicate and suspect.resembles == other.flag {
        other.suspicion is :near_duplicate
      }
    }
  }

  spellings = story.flags.map(flag => Spelling.of(flag.name))
  var suspects = List<SuspectFlag>()
  for number, flag in story.flags {
    invariant every suspect in suspects { suspect.flag < number and is_fair(story.flags, suspect) }

    if misuse_of(flag) is some(suspicion) {
      resembles = closest(spellings, number, max_typos_in_a_hint, _ => true)
      suspects.push(SuspectFlag { flag: number, suspicion, resembles })
    } else if flag.initial is none and original_of(story.flags, spellings, number) is some(other) {
      suspects.push(SuspectFlag { flag: number, suspicion: :near_duplicate, resembles: other })
    }
  }

  suspects
}

// Whether a flag isn't both set and tested, and has no starting value that some scene uses.
spec fn is_half_used(flag: Flag) -> Bool {
  if flag.initial is none {
    flag.set_on.is_empty() or flag.tested_on.is_empty()
  } else {
    is_unused(flag)
  }
}

spec fn is_unused(flag: Flag) -> Bool { flag.set_on.is_empty() and flag.tested_on.is_empty() }

// Whether what's said of this flag is true, leaving aside how alike the names are.
spec fn is_fair(flags: [Flag], suspect: SuspectFlag) -> Bool {
  flag = flags.get(suspect.flag) else return false
  (flag.initial is none or is_unused(flag))
    and (if suspect.resembles is some(other) { other < flags.size and other != suspect.flag })
    and match suspect.suspicion {
      :never_set => flag.set_on.is_empty() and not flag.tested_on.is_empty()
      :never_tested => flag.tested_on.is_empty()
      :near_duplicate => not is_half_used(flag)
        and suspect.resembles is some(original)
        and not is_half_used(flags[original])
    }
}

pub fn missing_scenes(story: Story) -> List<MissingScene> {
  claim result.map(missing => Int(missing.scene))
    == range_list(0, story.scenes.size).filter(number => story.scenes[number].written_on is none)
  claim every missing in result {
    if missing.resembles is some(other) { is_written(story, other) }
  }

  spellings = story.scenes.map(scene => Spelling.of(scene.name))
  var missing = List<MissingScene>()
  for number, scene in story.scenes {
    if scene.is_written() { continue }
    resembles =
      closest(spellings, number, max_typos_in_a_hint, other => story.scenes[other].is_written())
    missing.push(MissingScene { scene: number, resembles })
  }

  missing
}

// A starting value vouches for a flag's spelling, as long as some scene uses it.
fn misuse_of(flag: Flag) -> Suspicion? {
  if flag.initial is not none and mentions(flag) > 0 { return none }
  if flag.tested_on.is_empty() { return :never_tested }
  if flag.set_on.is_empty() { :never_set } else { none }
}

fn mentions(flag: Flag) -> Int { flag.set_on.size + flag.tested_on.size }

// Two writers may each set and test their own spelling of one flag. The one with a starting value,
// or else the commoner or the earlier, is the original, unless it's misused. Numbered flags are
// meant to look alike.
fn original_of(flags: [Flag], spellings: [Spelling], number: Size) -> Size? {
  closest(spellings, number, max_typos_to_blame, other => {
    is_established = flags[other].initial is not none
      or (mentions(flags[other]), -other) > (mentions(flags[number]), -number)
    is_established
      and misuse_of(flags[other]) is none
      and spellings[other].digits == spellings[number].digits
  })
}

// A name without its capitals and underscores.
type Spelling { chars: List<Char>, digits: List<Char> }

fn Spelling.of(name: Str) -> Spelling {
  chars = unicode.lower(name).char_list().filter(char => char != '_')
  Spelling { digits: chars.filter(char => unicode.is_digit(char)), chars }
}

// Short names are alike by chance, so they're allowed fewer typos.
table plausible_typos(length: Size) -> Size {
  0..=3 => 0
  4..=7 => 1
  else  => 2
}

// Returns the first of the candidates with the fewest typos between it and this name.
fn closest(
  names: [Spelling],
  number: Size,
  max_typos: Size,
  is_candidate: fn(Size) -> Bool,
) -> Size? {
  claim if result is some(other) {
    other < names.size and other != number and is_candidate(other)
  }

  name = names[number].chars
  for typos in 0..=max_typos {
    for at, other in names {
      is_plausible = typos <= plausible_typos(max(name.size, other.chars.size))
      if at != number
          and is_plausible
          and is_within(name, other.chars, typos)
          and is_candidate(at) {
        return at
      }
    }
  }

  none
}

// A typo adds, drops or changes a character, or swaps two that are next to each other.
fn is_within(a: [Char], b: [Char], typos: Size) -> Bool {
  if (a.size - b.size).abs() > typos { return false }
  var same = 0
  while same < a.size and same < b.size and a[same] == b[same] { same += 1 }
  if same == a.size or same == b.size { return true }
  if typos == 0 { return false }

  left = a[same..]
  right = b[same..]
  is_swap = left.size > 1 and right.size > 1 and left[0] == right[1] and left[1] == right[0]
  is_within(left[1..], right[1..], typos - 1)
    or is_within(left[1..], right, typos - 1)
    or is_within(left, right[1..], typos - 1)
    or (is_swap and is_within(left[2..], right[2..], typos - 1))
}
