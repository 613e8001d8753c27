// The proofs say that parsing ends, but not when. These tests limit its time and memory.

import bitset { BitSet }
import opsgram { Codec, Grammar }
import random { Rng }
import opsgram/pattern {
  Pattern, digits, field, given, names, number, one_of, optional, repeat, sequence, text,
}
import ../demo/effort {
  Runner, long_lists_given, names_of_every_length, nest_of_as, promised_time, round_of, run_of_as,
  then_one_or_two_bs,
}

// Holds every call to the limits, with no samples and with the message as the only one.
fn expect_forms(forms: [Pattern], message: Str, expected: [Size?], cpu: Duration = promised_time) {
  var runner = Runner { cpu }
  untrained = runner.train(forms, [])
  trained = runner.train(forms, [message])
  for codec in [untrained, trained] {
    outcome = runner.send(codec, message)
    expect outcome.forms == expected
    expect outcome.fields.all(found => expected[found.line] is not none)
  }
}

test "a short line with a stray byte doesn't use up the memory" {
  expect_forms([nest_of_as(6)], run_of_as(60) + "!", [none])
}

test "a long line with a stray byte doesn't take quadratic time" {
  words = repeat(names(["A", "AA"]), 0, 25_000)
  expect_forms([words], run_of_as(50_000) + "!", [none], cpu: 5s)
}

// Repeats inside repeats, with any limits, which can share out a run of ones in very many ways.
fn ambiguous_nest(edit rng: Rng, depth: Int) -> Pattern {
  words = [text("1"), names(["1", "11"]), names(["111", "1"]), number(1, 111)]
  word = words[rng.below(words.size)]
  if depth == 0 { return word }

  inner = ambiguous_nest(edit rng, depth - 1)
  part = match rng.below(4) {
    0 => one_of([word, inner])
    1 => one_of([inner, word])
    2 => sequence([word, optional(inner)])
    else => inner
  }

  fewest = rng.between(1, if rng.chance(0.2) { 50 } else { 3 })
  repeat(part, fewest, if rng.chance(0.2) { none } else { fewest + rng.below(100) })
}

test "a stray byte rules out a pattern quickly, whatever its limits" (seed: Int) {
  var rng = random.new(seed)
  depth = rng.between(1, 8)
  nest = ambiguous_nest(edit rng, depth)
  line = "1".repeat(rng.below(200)) + "!" + "1".repeat(rng.below(5))
  expect_forms([nest], line, [none])
  expect_forms([one_of([nest, repeat(names(["1", "!"]), 1, 300)])], line, [0])
}

test "a line with one round too many is plain text" {
  expect_forms([then_one_or_two_bs(nest_of_as(6))], run_of_as(60) + "BBB", [none])
}

test "a line that breaks one form's limit takes the next form that fits" {
  forms = [
    then_one_or_two_bs(nest_of_as(6)),
    sequence([repeat(text("A"), 1), text("BBB")]),
    sequence([repeat(text("A"), 1), repeat(text("B"), 1)]),
  ]

  expect_forms(forms, run_of_as(60) + "BBB", [1])
  expect_forms(forms, run_of_as(60) + "BB", [0])
}

test "a line that breaks a limit doesn't hold up the lines around it" {
  forms = [then_one_or_two_bs(nest_of_as(6)), text("MVT")]
  expect_forms(forms, "MVT\n{run_of_as(247)}BBB\nMVT", [1, none, 1])
}

test "a hard form is found after an empty one" {
  hard = sequence([nest_of_as(6), repeat(text("A"), 50, 60)])
  expect_forms([text("MVT"), text(""), hard], "\n" + run_of_as(51), [1, 2])
}

test "twenty levels of small limits don't multiply the work" {
  var nest = text("A")
  for _ in 0..20 { nest = repeat(nest, 1, 2) }
  expect_forms([then_one_or_two_bs(nest)], run_of_as(100) + "BBB", [none])
  expect_forms([then_one_or_two_bs(nest)], run_of_as(100) + "BB", [0])
}

test "a reading that's hard to find is still found" {
  forms = [sequence([nest_of_as(6), repeat(text("A"), 50, 60)]), repeat(text("A"), 1)]
  expect_forms(forms, run_of_as(50), [1])
  expect_forms(forms, run_of_as(110), [0])
}

test "a repeat can need thousands of rounds" {
  forms = [repeat(repeat(text("A"), 1), 4000)]
  expect_forms(forms, run_of_as(4000), [0], cpu: 5s)
  expect_forms(forms, run_of_as(3999), [none], cpu: 5s)
}

fn marked(part: Pattern) -> Pattern { given("x", field("x", part)) }

test "hard lines stay within the limits with a field and a given at each level" {
  var nest = text("A")
  for _ in 0..6 {
    nest = marked(repeat(one_of([marked(text("A")), nest]), 1, 30))
  }

  forms = [then_one_or_two_bs(nest), sequence([nest, repeat(text("A"), 50, 60)])]
  expect_forms(forms, "{run_of_as(247)}BBB\n{run_of_as(250)}", [none, 1])

  rounds = [marked(repeat(marked(repeat(marked(text("A")), 1)), 4000))]
  expect_forms(rounds, run_of_as(4000), [0], cpu: 5s)
  expect_forms(rounds, run_of_as(3999), [none], cpu: 5s)
}

test "names that start with each other don't stall a short line" {
  round = round_of(96, names_of_every_length())

  // A test counts steps, which overstate this work's time. test/hard_lines.sh holds it to a second.
  expect_forms([repeat(round, 250, 250)], run_of_as(250), [0], cpu: 3s)
  expect_forms([repeat(round, 1)], run_of_as(249) + "!", [none], cpu: 3s)
}

// Any pattern that matches only runs of ones, made of at most `size` patterns.
fn tangle(edit rng: Rng, size: Int) -> Pattern {
  if size < 4 {
    if rng.chance(0.8) { return ambiguous_nest(edit rng, 0) }
    step = rng.between(1, 3)
    return names(List.filled_by(80, i => "1".repeat((i + 1) * step)))
  }

  share = if rng.chance(0.7) { 1 } else { rng.between(1, size - 3) }
  kind = rng.below(10)
  if kind < 4 {
    small = tangle(edit rng, share)
    large = tangle(edit rng, size - share - 2)
    return match kind {
      0 => one_of([small, large])
      1 => one_of([large, small])
      2 => sequence([small, optional(large)])
      else => sequence([large, optional(small)])
    }
  }

  fewest = if rng.chance(0.8) {
    1
  } else {
    rng.between(2, if rng.chance(0.2) { 60 } else { 3 })
  }

  more = rng.below(if rng.chance(0.5) { 3 } else { 300 })
  repeat(tangle(edit rng, size - 1), fewest, if rng.chance(0.1) { none } else { fewest + more })
}

// The lengths, up to `longest`, of the runs of ones that a tangle matches.
fn run_lengths(pattern: Pattern, longest: Size) -> BitSet {
  var lengths = BitSet.new()
  match pattern {
    :text(wording) => lengths.add(wording.size)
    :names(list) => for name in list { lengths.add(name.size) }
    :number(range) => for width in 1..="{range.high}".size { lengths.add(width) }
    :one_of(alternatives) => for part in alternatives {
      lengths.add_all(run_lengths(part, longest))
    }
    :sequence(parts) => {
      lengths.add(0)
      for part in parts { lengths = sums(lengths, run_lengths(part, longest), longest) }
    }
    :repeat(part, times) => {
      round = run_lengths(part, longest)
      var latest = BitSet.of([0])
      for rounds in 0..=min(times.max else longest, longest) {
        if rounds >= times.min {
          latest.remove_all(lengths)
          lengths.add_all(latest)
        }

        latest = sums(latest, round, longest)
      }
    }
    :field(_, part) | :given(_, part) => lengths = run_lengths(part, longest)
  }

  lengths
}

fn sums(firsts: BitSet, seconds: BitSet, longest: Size) -> BitSet {
  var found = BitSet.new()
  for first in firsts.iter() {
    for second in seconds.iter() {
      if first + second > longest { break }
      found.add(first + second)
    }
  }

  found
}

test "with any 100 patterns, a line of 250 bytes takes its earliest form within the limits" {
  set_time_limit(300s)

  var rng = random.new(1), taken = Map<Size?, Int>()
  for _ in 0..60 {
    ones = rng.between(100, 246)
    bs = rng.between(2, 4)
    owed = rng.between(1, 100)
    first = tangle(edit rng, rng.between(10, 60))
    second = sequence([tangle(edit rng, 28), repeat(text("1"), owed, owed + 2)])
    forms = [then_one_or_two_bs(first), sequence([second, repeat(text("B"), 2, 3)])]
    expected: Size? = if bs == 2 and run_lengths(first, ones).has(ones) {
      0
    } else if bs <= 3 and run_lengths(second, ones).has(ones) {
      1
    } else {
      none
    }

    expect_forms(forms, "1".repeat(ones) + "B".repeat(bs), [expected])
    taken.increment(expected)
  }

  expect taken.size == 3
}

// Making the tables for long lists is outside the limits. Each sample counts twice, so that its
// value can be trusted. test/hard_lines.sh has this with lists of 100,000.
test "long lists inside a given don't stall a short line" {
  samples: List<Text> = ["K{run_of_as(249)}", "J{"N1".repeat(90)}A"]
  codec = Codec.train(long_lists_given(names(["K", "J"]), 10_000), samples.repeat(2))
  var runner = Runner {}
  expect runner.send(codec, samples[0]).forms == [0]
}

// A line of 250 bytes on 100 patterns has up to 25,000 choices, so that many get a second here.
test "a choice by value is quick, however long its list and however much the value has had" {
  size = each(10, 1000, 40_000)
  words = List.filled_by(size, i => i.zero_pad(5))
  (part, choices_per_round) = each((names(words), 2), (digits(5, 0, size - 1), 6))
  forms = [field("k", names(["K", "J"])), given("k", repeat(part, 1))]

  // Each key has had one word of its own, or half of them all.
  had = each(1, size / 2)
  samples: List<Text> = ["K\n{words[..had].join("")}", "J\n{words[size - had..].join("")}"]
  codec = Codec.train(Grammar.new(forms), samples.repeat(2))

  var rng = random.new(1), runner = Runner {}
  rounds = List.filled_by(25_000 / choices_per_round, _ => words[rng.below(size)])
  expect runner.send(codec, "K\n{rounds.join("")}").forms == [0, 1]
}
