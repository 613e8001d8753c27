// A slow and obvious parser to compare the real one with, and random grammars to compare them on.

import random { Rng }
import ../pattern { Pattern, digits, names, number, one_of, optional, repeat, sequence, text }
import ./marks { with_marks }

// One way to read a line up to `end`.
data Reading { end: Size, choices: List<Size> }

fn Reading.then(self, bytes: Size, choices: [Size]) -> Reading {
  Reading { end: @end + bytes, choices: @choices + choices }
}

// The ways in which the pattern can follow `before`, in order of preference. Of those that end at
// the same place only the first is kept, since the others could never be preferred to it.
fn readings(pattern: Pattern, line: [u8], before: Reading) -> List<Reading> {
  rest = line[before.end..]
  var found = List<Reading>()
  match pattern {
    :text(wording) => if rest.starts_with(wording) { found.push(before.then(wording.size, [])) }
    :sequence(parts) => {
      found.push(before)
      for part in parts {
        found = found.flat_map(reading => readings(part, line, reading))
      }
    }
    :one_of(alternatives) => for i, alternative in alternatives {
      found.append(readings(alternative, line, before.then(0, [i])))
    }
    :names(list) => for i, name in list {
      if rest.starts_with(name) { found.push(before.then(name.size, [i])) }
    }
    :repeat(part, times) => {
      if times.max != 0 {
        others = repeat(part, max(times.min - 1, 0), times.max.map(most => most - 1))
        found = readings(sequence([part, others]), line, before.then(0, [0]))
      }

      if times.min == 0 { found.push(before.then(0, [1])) }
    }
    :number(range) => {
      narrowest = range.width else "{range.low}".size
      widest = range.width else "{range.high}".size
      for width in reverse narrowest..min(widest, rest.size) + 1 {
        value = rest[..width].to_u64() else continue
        if not u64(range.low) <= value <= u64(range.high) { continue }
        spelled = rest[..width].map(byte => Size(byte - '0'))
        found.push(before.then(0, [width - narrowest]).then(width, spelled))
      }
    }
    :field(_, part) | :given(_, part) => found = readings(part, line, before)
  }

  var ends = Set<Size>()
  found.filter(reading => ends.add(reading.end))
}

// The line's form and choices.
pub fn plain_parse(forms: [Pattern], line: [u8]) -> (Size, List<Size>)? {
  for form, pattern in forms {
    for reading in readings(pattern, line, Reading { end: 0, choices: [] }) {
      if reading.end == line.size { return (form, reading.choices) }
    }
  }

  none
}

// With so few words, most random grammars are ambiguous.
const words: List<Text> = ["A", "B", "AB", "AA", "0", "1", "10", "é"]

fn random_word(edit rng: Rng) -> Text { words[rng.below(words.size)] }

pub fn random_forms(edit rng: Rng) -> List<Pattern> {
  forms = random_patterns(edit rng, 3)
  if rng.chance(0.5) { with_marks(edit rng, forms) } else { forms }
}

fn random_patterns(edit rng: Rng, depth: Int, may_be_empty: Bool = true) -> List<Pattern> {
  count = rng.between(1, 3)
  List.filled_by(count, _ => random_pattern(edit rng, depth, may_be_empty))
}

fn random_pattern(edit rng: Rng, depth: Int, may_be_empty: Bool) -> Pattern {
  low = rng.below(15)
  high = low + rng.below(120)
  match rng.below(if depth == 0 { 4 } else { 12 }) {
    0 => text(random_word(edit rng))
    1 => names(List.filled_by(3, _ => if may_be_empty and rng.chance(0.1) {
      ""
    } else {
      random_word(edit rng)
    }))
    2 => number(low, high)
    3 => digits("{high}".size + rng.below(2), low, high)
    4 | 5 => one_of(random_patterns(edit rng, depth - 1, may_be_empty))
    6 | 7 => {
      fewest = rng.between(if may_be_empty { 0 } else { 1 }, 2)
      most: Size? = if rng.chance(0.3) { none } else { fewest + rng.below(3) }
      repeat(random_pattern(edit rng, depth - 1, false), fewest, most)
    }
    8 if may_be_empty => optional(random_pattern(edit rng, depth - 1, true))
    else => sequence(random_patterns(edit rng, depth - 1, may_be_empty))
  }
}

// Some text that the pattern matches.
pub fn random_match(edit rng: Rng, pattern: Pattern) -> Text {
  match pattern {
    :text(wording) => wording
    :sequence(parts) => parts.map(part => random_match(edit rng, part)).join("")
    :one_of(alternatives) => {
      chosen = rng.below(alternatives.size)
      random_match(edit rng, alternatives[chosen])
    }
    :names(list) => list[rng.below(list.size)]
    :repeat(part, times) => {
      rounds = rng.between(times.min, times.max else (times.min + 2))
      List.filled_by(rounds, _ => random_match(edit rng, part)).join("")
    }
    :number(range) => {
      width = range.width else rng.between(1, "{range.high}".size)
      rng.between(range.low, range.high).zero_pad(width)
    }
    :field(_, part) | :given(_, part) => random_match(edit rng, part)
  }
}

// A line in one of the forms, which sometimes has a typing mistake.
pub fn random_line(edit rng: Rng, forms: [Pattern]) -> Text {
  line = random_match(edit rng, one_of(forms))
  start = line.first_bytes(rng.between(0, line.size))
  match rng.below(6) {
    0 => start
    1 => "{start}{random_word(edit rng)}{line[start.size..]}"
    else => line
  }
}

// A few such lines, with endings of every kind.
pub fn random_message(edit rng: Rng, forms: [Pattern]) -> Text {
  endings = ["\n", "\n", "\r\n", "\r\n", "\r\r\n", "\n\n", "\r", ""]
  var message = ""
  for _ in 0..rng.below(5) {
    message.add(random_line(edit rng, forms))
    message.add(endings[rng.below(endings.size)])
  }

  message
}
