// Random grammars for tests, and lines and messages that fit them or nearly do.

import random { Rng }
import ../pattern { Pattern, digits, names, number, one_of, optional, repeat, sequence, text }
import ./marks { with_marks }

// With so few words, most random grammars are ambiguous.
const words: List<Text> = ["A", "B", "AB", "AA", "0", "1", "10", "é"]

fn random_word(edit rng: Rng) -> Text { words[rng.below(words.size)] }

pub fn random_forms(edit rng: Rng) -> List<Pattern> {
  forms = random_patterns(edit rng, 3)
  if rng.chance(0.5) { with_marks(edit rng, forms) } else { forms }
}

fn random_patterns(edit rng: Rng, depth: Int, may_be_empty: Bool = true) -> List<Pattern> {
  count = rng.between(1, 3)
  List.filled_by(count, _ => random_pattern(edit rng, depth, may_be_empty))
}

fn random_pattern(edit rng: Rng, depth: Int, may_be_empty: Bool) -> Pattern {
  low = rng.below(15)
  high = low + rng.below(120)
  match rng.below(if depth == 0 { 4 } else { 12 }) {
    0 => text(random_word(edit rng))
    1 => names(List.filled_by(3, _ => if may_be_empty and rng.chance(0.1) {
      ""
    } else {
      random_word(edit rng)
    }))
    2 => number(low, high)
    3 => digits("{high}".size + rng.below(2), low, high)
    4 | 5 => one_of(random_patterns(edit rng, depth - 1, may_be_empty))
    6 | 7 => {
      fewest = rng.between(if may_be_empty { 0 } else { 1 }, 2)
      most: Size? = if rng.chance(0.3) { none } else { fewest + rng.below(3) }
      repeat(random_pattern(edit rng, depth - 1, false), fewest, most)
    }
    8 if may_be_empty => optional(random_pattern(edit rng, depth - 1, true))
    else => sequence(random_patterns(edit rng, depth - 1, may_be_empty))
  }
}

// Some text that the pattern matches.
pub fn random_match(edit rng: Rng, pattern: Pattern) -> Text {
  match pattern {
    :text(wording) => wording
    :sequence(parts) => parts.map(part => random_match(edit rng, part)).join("")
    :one_of(alternatives) => {
      chosen = rng.below(alternatives.size)
      random_match(edit rng, alternatives[chosen])
    }
    :names(list) => list[rng.below(list.size)]
    :repeat(part, times) => {
      rounds = rng.between(times.min, times.max else (times.min + 2))
      List.filled_by(rounds, _ => random_match(edit rng, part)).join("")
    }
    :number(range) => {
      width = range.width else rng.between(1, "{range.high}".size)
      rng.between(range.low, range.high).zero_pad(width)
    }
    :field(_, part) | :given(_, part) => random_match(edit rng, part)
  }
}

// A line in one of the forms, which sometimes has a typing mistake.
pub fn random_line(edit rng: Rng, forms: [Pattern]) -> Text {
  line = random_match(edit rng, one_of(forms))
  start = line.first_bytes(rng.between(0, line.size))
  match rng.below(6) {
    0 => start
    1 => "{start}{random_word(edit rng)}{line[start.size..]}"
    else => line
  }
}

// A few such lines, with endings of every kind.
pub fn random_message(edit rng: Rng, forms: [Pattern]) -> Text {
  endings = ["\n", "\n", "\r\n", "\r\n", "\r\r\n", "\n\n", "\r", ""]
  var message = ""
  for _ in 0..rng.below(5) {
    message.add(random_line(edit rng, forms))
    message.add(endings[rng.below(endings.size)])
  }

  message
}

// Repeats inside repeats, of parts that overlap. A line then has many readings, which reach the
// same place with different numbers of rounds left.
pub fn nested_repeats(edit rng: Rng, depth: Int) -> Pattern {
  if depth == 0 {
    return match rng.below(5) {
      0 => text("1")
      1 => names(["1", "11", "2"])
      2 => names(["111", "12", "1", "21"])
      3 => one_of([text("11"), text("2"), text("1")])
      else => number(1, 21)
    }
  }

  inner = nested_repeats(edit rng, depth - 1)
  part = match rng.below(5) {
    0 => sequence([inner, optional(text("2"))])
    1 => sequence([inner, nested_repeats(edit rng, 0)])
    2 => one_of([nested_repeats(edit rng, depth - 1), inner])
    else => inner
  }

  fewest = rng.between(1, 3)
  repeat(part, fewest, if rng.chance(0.2) { none } else { fewest + rng.below(1 + 12 / depth) })
}

// A match of the pattern, except that a repeat sometimes has a round too few or a few too many.
pub fn near_match(edit rng: Rng, pattern: Pattern) -> Text {
  :repeat(part, times) = pattern else return random_match(edit rng, pattern)
  most = times.max else (times.min + 4)
  rounds = match rng.below(8) {
    0 => times.min - 1
    1 | 2 => times.min
    3 | 4 => most
    5 => most + rng.between(1, 3)
    else => rng.between(times.min, most)
  }

  List.filled_by(rounds, _ => near_match(edit rng, part)).join("")
}
