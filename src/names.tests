import ./helpers { one_scene_story }
import ./reader { Reader }

fn suspects(top: Str, lines: [Str]) -> List<Text> {
  story = one_scene_story(lines, top)
  suspect_flags(story).map(suspect => {
    other = if suspect.resembles is some(number) { story.flags[number].name } else { "nothing" }
    "{story.flags[suspect.flag].name} {suspect.suspicion.name} like {other}"
  })
}

// Each of these flags is both set and tested.
fn suspects_among(top: Str, names: [Str]) -> List<Text> {
  lines = names.map(name => "{name} = not {name}")
  suspects(top, lines.map(line => line[..]))
}

test "a flag that's only set or only tested is suspect" {
  expect suspects("", ["has_key = True", "if has_kye or cursed: pass"]) == [
    "has_key never_tested like has_kye",
    "has_kye never_set like has_key",
    "cursed never_set like nothing",
  ]
}

test "a starting value vouches for a flag that a scene uses" {
  expect suspects("hard = True\nmet = False", ["if hard: met = True"]).is_empty()
  expect suspects("hard = True", ["pass"]) == ["hard never_tested like nothing"]
}

test "of two spellings that are both in use, the less established one is suspect" {
  later = "metKeeper near_duplicate like met_keeper"
  earlier = "met_keeper near_duplicate like metKeeper"
  expect suspects_among("", ["met_keeper", "metKeeper"]) == [later]
  expect suspects_among("", ["met_keeper", "metKeeper", "metKeeper"]) == [earlier]
  expect suspects_among("metKeeper = False", ["met_keeper", "met_keeper", "metKeeper"]) == [earlier]
  expect suspects_among("", ["clé_or", "cle_or"]) == ["cle_or near_duplicate like clé_or"]
}

test "a closer flag that's never set doesn't hide one that's in full use" {
  lines = ["if hasRope or hasRope or hasRope: has_ropes = has_ropes", "has_rope = has_rope"]
  expect suspects("", lines)
    == ["hasRope never_set like has_rope", "has_rope near_duplicate like has_ropes"]
}

test "numbered, short and vouched-for flags may look alike" {
  expect suspects_among("", ["door1", "door2", "wet", "met"]).is_empty()
  expect suspects_among("door_a = False\ndoor_b = False", ["door_a", "door_b"]).is_empty()
}

test "flags that are numbered in another script may look alike too" {
  (first, second) = each(("द्वार१", "द्वार२"), ("باب١", "باب٢"), ("ประตู๑", "ประตู๒"))
  expect suspects_among("", [first, second]).is_empty()
}

test "a missing scene is matched with the closest written one" {
  source = """
    def start():
      choice("", lamp_rom)
      choice("", attic)
      choice("", attik)
    def damp_room(): pass
    def lamp_room(): pass
    """
  expect missing_scenes(Reader.read(source)).map(missing => (missing.scene, missing.resembles))
    == [(3, 2), (4, none), (5, none)]
}

// The textbook table of edit distances.
fn distance(a: [Char], b: [Char]) -> Int {
  var cost = List.filled_by(a.size + 1, i => List.filled_by(b.size + 1, j => i + j))
  for i in 1..=a.size {
    for j in 1..=b.size {
      change = if a[i - 1] == b[j - 1] { 0 } else { 1 }
      cost[i][j] = min(min(cost[i - 1][j], cost[i][j - 1]) + 1, cost[i - 1][j - 1] + change)
      if i > 1 and j > 1 and a[i - 1] == b[j - 2] and a[i - 2] == b[j - 1] {
        cost[i][j] = min(cost[i][j], cost[i - 2][j - 2] + 1)
      }
    }
  }

  cost[a.size][b.size]
}

test "typos are counted as the textbook counts them, for all short words" {
  words = List.filled_by(243, n => n.to_radix(3).char_list()) + [[]]
  for a in words {
    for b in words {
      expected = distance(a, b)
      for typos in 0..=2 { expect is_within(a, b, typos) == (expected <= typos) }
    }
  }
}

// Python changes each of these as it reads it: a separate accent, a micro sign and a Thai vowel.
test "a scene is found by its name as it's written, or as it's printed" {
  name = each("fore\u{302}t", "\u{b5}_lab", "\u{e19}\u{e49}\u{e33}")
  story = Reader.read("def start(): pass\ndef {name}(): pass")
  expect story.scenes[1].name != name
  expect written_scene(story, name) == 1 and written_scene(story, story.scenes[1].name) == 1
  expect written_scene(story, each("", "foret", "FOR\u{ca}T", "start ")) is none
}
