// These tests call the real Python, in its sandbox.
import ./story { Arm, FlagChange, Consequence, Choice, Ending, Flag, Scene }

fn mistakes_in(source: [u8]) -> List<Text> {
  _ = Reader.read(source) catch e {
    return e.mistakes.map(mistake => "{mistake.line else 0}: {mistake.message}")
  }

  []
}

test "choices, flag changes and jumps are extracted" {
  story = Reader.read("""
    from engine import choice, goto
    lit = True
    def cave(): ending("Home")
    def start():
      "Prose is skipped."
      global lit
      say("So is this.")
      seen = not lit
      if lit and (seen or False):
        choice("Enter", cave, lit=False)
      elif seen:
        pass
      else:
        goto(pit)
    """)

  first_test: story.Condition = :all_of([:flag(0), :any_of([:flag(1), :fixed(false)])])
  arms: List<Arm> = [
    Arm { condition: first_test, steps: [:offer(0)] },
    Arm { condition: :flag(1), steps: [] },
    Arm { condition: :otherwise, steps: [:jump(2)] },
  ]

  steps: List<story.Step> = [:change(1, :negated(:flag(0)), 0), :branch(arms)]
  expect story.start == 1
  expect story.scenes == [
    Scene { name: "cave", written_on: 3, steps: [:end(0)], named_on: [10] },
    Scene { name: "start", written_on: 4, steps, named_on: [] },
    Scene { name: "pit", written_on: none, steps: [], named_on: [14] },
  ]
  expect story.flags == [
    Flag { name: "lit", initial: true, set_on: [10], tested_on: [8, 9] },
    Flag { name: "seen", initial: none, set_on: [8], tested_on: [9, 11] },
  ]
  consequences: List<Consequence> = [Consequence { flag: 0, value: false }]
  expect story.choices == [Choice { label: "Enter", scene: 1, line: 10, target: 0, consequences }]
  expect story.endings == [Ending { title: "Home", scene: 0, line: 3 }]
  expect story.flag_changes == [FlagChange { flag: 1, scene: 1, line: 8 }]
}

test "an else is told from an elif that's always met" {
  story = Reader.read("def start():\n  if lit: pass\n  elif True: pass\n  else: pass")
  expect story.scenes[0].steps is [:branch(arms)]
    and arms.map(arm => arm.condition) == [:flag(0), :fixed(true), :otherwise]
}

test "a line of a scene that isn't understood is pointed out" {
  line = each(
    "while lit: pass",
    "return",
    "return start",
    "start()",
    "print(1)",
    "coins = 1",
    "a = b = True",
    "lit |= True",
    "def inner(): pass",
    "if coins > 1: pass",
    "if choice('Go', start): pass",
    "choice('Go', 'start')",
    "choice('Go', start, lit=other)",
    "choice('Go', start, lit=True, lit=False)",
    "choice('Go', start, **changes)",
    "goto(start, lit=True)",
    "ending()",
    "say(f'\{goto(start)}')",
    "42",
    "if ...: pass",
    "if lit and not ...: pass",
    "lit = ...",
    "choice(..., start)",
    "choice('Go', ...)",
    "choice('Go', start, ...)",
    "choice('Go', start, lit=...)",
    "goto(...)",
    "ending(...)",
    "say(...)",
    "..., ...",
    "Ellipsis",
    "None",
    "True",
    "b'Prose'",
    "f'Prose'",
    "lit",
    "lit: bool = True",
    "from engine import goto",
  )

  expect mistakes_in("def start():\n  {line}") is [mistake] and mistake.starts_with("2: ")
}

test "a line outside the scenes that isn't understood is pointed out" {
  line = each(
    "def start(): pass",
    "def hall(lit): pass",
    "def hall() -> boom(): pass",
    "def hall() -> None: pass",
    "def hall[T](): pass",
    "@boom\ndef hall(): pass",
    "async def hall(): pass",
    "42",
    "pass",
    "...",
    "dark = ...",
    "def hall() -> ...: pass",
    "global lit",
    "lit = False",
    "dark = not lit",
    "import chapter_two",
    "from chapter_two import *",
    "from engine import goto as ending",
    "start()",
    "def hall(:",
  )

  expect mistakes_in("lit = True\ndef start(): pass\n{line}") is [mistake]
    and mistake.starts_with("3: ")
}

test "three dots are read as pass is, wherever they stand" {
  source = each(
    "def start(): pass",
    "def start():\n  pass  # To come.\n  ending('Home')\n  pass",
    "def start(): pass; goto(start); pass",
    "def start():\n  if a: pass\n  elif b: pass\n  else: pass",
    "def start():\n  if a: goto(start)\n  else:\n    pass\n    if b:\n      pass",
    "def start(): ending('Home')\ndef attic(): pass",
  )

  expect Reader.read(source.replace("pass", "...")) == Reader.read(source)
}

// It has every kind of line that's understood, with a space wherever more could be written.
const spaced_story = """
  'Title'
  from engine import choice , goto
  lit = True
  def start ( ) :
    'Prose'
    global lit
    say ( 'Prose' )
    seen = not lit
    if lit and ( seen or False ) :
      choice ( 'Enter' , start , lit = False )
    elif seen :
      pass
      ...
    else :
      goto ( start )
    ending ( 'Home' )
  """

test "whatever is added anywhere on a line, that line is pointed out" {
  expect mistakes_in(spaced_story).is_empty()

  stray = each("boom()", "42", "()")
  joint = each("", ",", ", x =", ", *", ", **", ";", ":", "->", "=", ":=", ".", "+", "or", "as")
  lines = spaced_story.lines()
  var missed = List<Text>()
  for number, line in lines {
    for at in 1..=line.size {
      is_end_of_word = line[at - 1] != ' ' and (at == line.size or line[at] == ' ')
      if not is_end_of_word { continue }

      var changed = lines.map(each_line => "{each_line}")
      changed[number] = "{line[..at]} {joint} {stray}{line[at..]}"

      // If a block begins on the line of its `if` or `def`, Python blames the next line's indent.
      is_block = joint is "" | "+" and at == line.size and line.ends_with(":")
      place = "{number + if is_block { 2 } else { 1 }}: "
      if not mistakes_in(changed.join("\n")).any(mistake => mistake.starts_with(place)) {
        missed.push(changed[number])
      }
    }
  }

  expect missed == []
}

test "whichever line of a scene slips to the margin, it's pointed out, or the story is the same" {
  line = each(
    "lit = True",
    "seen = True",
    "seen = False",
    "seen = (True); lit = False",
    "seen = lit",
    "if lit: seen = True",
    "choice('Go', start, seen=True)",
    "goto(start)",
    "ending('Home')",
    "say('Prose')",
    "'Prose'",
  )

  above = "lit = False\n{each("", "def hall(): pass\n")}def start():\n  choice('Stay', start)\n"
  below = each("", "\ndef attic(): pass")
  slipped = Reader.read("{above}{line}{below}") catch e {
    expect e.mistakes.all(mistake => mistake.line == above.count("\n") + 1)
    return
  }

  expect slipped == Reader.read("{above}  {line}{below}")
}

type MarginLine = scene | prose | value(flag: u8, is_true: Bool)

test "the starting values are those above the first scene, and each one below it is pointed out" (
  above: Map<u8, Bool>,
  below: List<MarginLine>,
) {
  var lines = above.map((flag, is_true) => flag_line(flag, is_true))
  lines.push("def first(): pass")
  var misplaced = List<Text>()
  for at, line in below {
    lines.push(match line {
      :scene => "def scene{at}(): pass"
      :prose => "'Prose'"
      :value(flag, is_true) => flag_line(flag, is_true)
    })

    if line is :value(_, _) {
      misplaced.push("{lines.size}: indent this flag change, or move it")
    }
  }

  source = "{lines.join("\n")}\ndef start(): pass"
  expect mistakes_in(source).map(mistake => copy mistake.cut_text(" above").0) == misplaced
  if misplaced.is_empty() {
    expect Reader.read(source).flags.map(flag => (flag.name, flag.initial else panic("no value")))
      == above.map((flag, is_true) => ("flag{flag}", is_true))
  }
}

fn flag_line(flag: u8, is_true: Bool) -> Text {
  "flag{flag} = {if is_true { "True" } else { "False" }}"
}

// Python and its tools give a meaning to some comments, by their words and by where they are.
test "whatever a comment says, and wherever it is, the story is the same" {
  source = "\n\n{spaced_story}\n  ending ( 'Été \\\\n ☃ +AGE-' )"
  expected = Reader.read(source)

  topic = each("", "!", "type", "noqa", "encoding", "-*- coding", "vim: set fileencoding")
  joint = each(": ", "=", " \\n")
  words = each("ignore", "goto(pit)", "\"\"\"", "\\", "é", "ascii", "cp1252", "utf-7", "rot13")
  lines = source.lines()
  for number, line in lines {
    var changed = lines.map(each_line => "{each_line}")
    changed[number] = "{line}# {topic}{joint}{words}"
    expect Reader.read(changed.join("\n")) == expected
  }
}

test "a flag can't have two starting values" {
  expect mistakes_in("lit = True\nlit = False\ndef start(): pass")
    == ["2: the flag lit already has a starting value"]
}

test "the lines of a scene that's written twice are read too" {
  expect mistakes_in("def start(): pass\ndef start():\n  goto()")
    == ["2: the scene start is already written on line 1", "3: expected goto(scene)"]
}

test "every mistake is pointed out in one run" {
  expect mistakes_in("def hall():\n  if 1:\n    hall()\n  goto(start)") == [
    "2: a condition can only have flags, True, False, and, or and not",
    "3: to jump to that scene, write goto(hall)",
    "0: the story needs a scene named start",
  ]
}

test "odd text is read" {
  story = Reader.read("\u{feff}def start():\r\n  ending('\\ud800 \\d é')\r\n")
  expect story.endings[0].title == `\ud800 \d é`
}

test "a comment that looks like an encoding's name does nothing" {
  comment = each("# Decoding: a spy story", "# coding: latin-1", "# coding: unicode_escape")
  story = Reader.read("{comment}\ndef start():\n  # \\n  ending('Hidden')\n  ending('Café')")
  expect story.endings == [Ending { title: "Café", scene: 0, line: 4 }]
}

test "a story that isn't UTF-8 can name its encoding" {
  accent = [u8(0xe9)]
  source =
    concat(["# By Ren", accent, "\n# coding: latin-1\ndef start(): ending('Caf", accent, "')"])
  expect Reader.read(source).endings[0].title == "Café"
}

test "a Windows apostrophe in the middle of some prose is blamed on its own line" {
  source = concat(["def start():\n  '''It", [u8(0x92)], "s dark.\n  And cold.\n  '''"])
  expect mistakes_in(source) == ["2: this line isn't UTF-8 text, so save the story as UTF-8"]
}

test "a story that was saved as UTF-16 is refused in plain words" {
  source = concat([[u8(0xff), 0xfe], "def start(): pass".bytes.flat_map(byte => [byte, 0])])
  expect mistakes_in(source) == ["1: this line isn't UTF-8 text, so save the story as UTF-8"]
}

test "wherever a byte that isn't text is put, its line is pointed out" {
  newline = each("\n", "\r\n", "\r")
  beginning = each("", "\u{feff}", "# coding: utf-8", "# coding: ascii", "# Decoding: a tale")
  byte = each(u8(0), 0x80, 0xc3, 0xff)
  lines = "{beginning}\n'''Été\n\u{c}\u{2028}\n'''\n# A note\n{spaced_story}".lines()
  for number, line in lines {
    above = lines[..number].map(earlier => "{earlier}{newline}").join("")
    below = lines[number + 1..].map(later => "{newline}{later}").join("")
    for at in 0..=line.size {
      source = concat([above, line.bytes[..at], [byte], line.bytes[at..], below])
      expect mistakes_in(source) is [mistake] and mistake.starts_with("{number + 1}: ")
    }
  }
}

test "damaged source is read or refused, and never panics" (position: u16, byte: u8?) {
  var source = copy "a = True\ndef start():\n  if not a: choice('é', start, a=True)\n".bytes
  index = Int(position) % source.size
  if byte is some(changed) { source[index] = changed } else { source.truncate(index) }
  _ = Reader.read(source) catch e {
    expect not e.mistakes.is_empty()
    return
  }
}

// A condition inside as many ifs as Python allows.
fn nested(depth: Int) -> Text {
  var source = "def start():\n"
  for level in 1..=98 { source.add("{" ".repeat(level)}if a:\n") }
  "{source}{" ".repeat(99)}b = {"(a or ".repeat(depth)}a{")".repeat(depth)}"
}

test "deep nesting is read or refused, and never panics" {
  expect mistakes_in(nested(40)).is_empty()
  expect mistakes_in(nested(41)) == ["100: a condition can't be nested more than 40 deep"]
  expect mistakes_in("def start():\n  b = {"not ".repeat(400)}a").size == 1
  expect mistakes_in("def start():\n  b = {"not ".repeat(100_000)}a")
    == ["0: the story is nested too deeply for Python to read"]
}
