// The value of every flag, a bit for each, since a search may keep a million of these.

pub type Flags { words: List<u64> }

pub fn Flags.all_false(count: Size) -> Flags {
  claim every flag: Size { not result.is_true(flag) }
  claim every flag in 0..count { result.has_room_for(flag) }

  Flags { words: List.filled(count.ceil_div(64), u64(0)) }
}

pub fn Flags.get(self, flag: Size) -> Bool {
  claim result == @is_true(flag)

  has_bit(@words[flag / 64], flag % 64)
}

pub fn Flags.set(edit self, flag: Size, value: Bool) {
  claim self == (old self).changed(flag, value)
  claim (old self).has_room_for(flag)

  @words[flag / 64] = with_bit(@words[flag / 64], flag % 64, value)
}

// Returns the flags that are true in either.
pub fn Flags.union(take self, other: Flags) -> Flags {
  claim result.room() == (old self).room()
  claim every flag: Size {
    result.is_true(flag) == ((old self).is_true(flag) or other.is_true(flag))
  }

  for at, word in other.words { @words[at] = in_either(@words[at], word) }
  self
}

// Returns the flags that are true in both.
pub fn Flags.intersection(take self, other: Flags) -> Flags {
  claim result.room() == (old self).room()
  claim every flag: Size {
    result.is_true(flag) == ((old self).is_true(flag) and other.is_true(flag))
  }

  for at, edit word in @words { word = in_both(word, other.words[at]) }
  self
}

// Returns the flags that are true here, and not in the other.
pub fn Flags.without(take self, other: Flags) -> Flags {
  claim result.room() == (old self).room()
  claim every flag: Size {
    result.is_true(flag) == ((old self).is_true(flag) and not other.is_true(flag))
  }

  for at, edit word in @words { word = in_first_only(word, other.words[at]) }
  self
}

type Bit = Int where 0 <= it < 64

fn has_bit(word: u64, bit: Bit) -> Bool { (word >> bit) & 1 == 1 }

fn with_bit(word: u64, bit: Bit, value: Bool) -> u64 {
  claim every other in 0..64 {
    has_bit(result, other) == if other == bit { value } else { has_bit(word, other) }
  } by bits

  if value { word | (u64(1) << bit) } else { word & ~(u64(1) << bit) }
}

fn in_either(a: u64, b: u64) -> u64 {
  claim every bit in 0..64 { has_bit(result, bit) == (has_bit(a, bit) or has_bit(b, bit)) } by bits

  a | b
}

fn in_both(a: u64, b: u64) -> u64 {
  claim every bit in 0..64 {
    has_bit(result, bit) == (has_bit(a, bit) and has_bit(b, bit))
  } by bits

  a & b
}

fn in_first_only(a: u64, b: u64) -> u64 {
  claim every bit in 0..64 {
    has_bit(result, bit) == (has_bit(a, bit) and not has_bit(b, bit))
  } by bits

  a & ~b
}

pub spec fn Flags.room(self) -> Int { 64 * @words.size }

pub spec fn Flags.has_room_for(self, flag: Size) -> Bool { flag / 64 < @words.size }

pub spec fn Flags.is_true(self, flag: Size) -> Bool {
  @has_room_for(flag) and has_bit(@words[flag / 64], flag % 64)
}

pub spec fn Flags.is_blank(self) -> Bool {
  every flag: Size { not @is_true(flag) }
}

pub spec fn Flags.changed(self, flag: Size, value: Bool) -> Flags {
  // A change sets that flag, and leaves every other one alone.
  claim if @has_room_for(flag) { result.is_true(flag) == value }
  claim every other: Size { other == flag or result.is_true(other) == @is_true(other) }
  claim every other: Size { result.has_room_for(other) == @has_room_for(other) }
  claim result.room() == @room()

  if not @has_room_for(flag) { return self }
  Flags { words: @words.with_item_at(flag / 64, with_bit(@words[flag / 64], flag % 64, value)) }
}

pub proof fn same_values_are_equal(a: Flags, b: Flags) {
  require a.room() == b.room() and every flag: Size { a.is_true(flag) == b.is_true(flag) }
  claim a == b

  prove every at in 0..a.words.size { a.words[at] == b.words[at] } by {
    same_bits_are_equal(a.words[at], b.words[at])
  }
}

proof fn same_bits_are_equal(a: u64, b: u64) {
  claim if every bit in 0..64 { has_bit(a, bit) == has_bit(b, bit) } { a == b } by bits
}

test "flags on both sides of a word's edge are kept apart" {
  chosen = each(0, 63, 64, 128)
  var flags = Flags.all_false(129)
  flags.set(chosen, true)
  for flag in 0..129 { expect flags.get(flag) == (flag == chosen) }
  flags.set(chosen, false)
  expect flags == Flags.all_false(129)
}

test "sets of flags are combined flag by flag" {
  var one = Flags.all_false(129), other = Flags.all_false(129)
  for flag in 0..129 {
    one.set(flag, flag % 2 == 0)
    other.set(flag, flag % 3 == 0)
  }

  either = one.union(other)
  both = one.intersection(other)
  only_one = one.without(other)
  for flag in 0..129 {
    expect either.get(flag) == (flag % 2 == 0 or flag % 3 == 0)
    expect both.get(flag) == (flag % 6 == 0)
    expect only_one.get(flag) == (flag % 6 is 2 | 4)
  }
}
