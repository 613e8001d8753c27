// The proofs say that parsing ends, but not when. These tests limit its time and memory.

import opsgram { Codec, Grammar }
import random { Rng }
import tasks
import opsgram/pattern { Pattern, names, number, one_of, optional, repeat, sequence, text }

// Each line here needs less than a tenth of these.
const limits = tasks.Limits { cpu: :total(5s), memory: 256 << 20 }

fn form_within_limits(form: Pattern, line: Str) -> Size? {
  codec = Codec.train(Grammar.new([form]), [])
  tasks.isolated(limits: limits, () => codec.classify(line)[0].form)
}

test "a short line with a stray byte doesn't use up the memory" {
  var nest = text("A")
  for _ in 0..6 { nest = repeat(one_of([text("A"), nest]), 1, 30) }
  expect form_within_limits(nest, "A".repeat(60) + "!") is none
}

test "a long line with a stray byte doesn't take quadratic time" {
  words = repeat(names(["A", "AA"]), 0, 25_000)
  expect form_within_limits(words, "A".repeat(50_000) + "!") is none
}

// Repeats inside repeats, with any limits, which can share out a run of ones in very many ways.
fn ambiguous_nest(edit rng: Rng, depth: Int) -> Pattern {
  words = [text("1"), names(["1", "11"]), names(["111", "1"]), number(1, 111)]
  word = words[rng.below(words.size)]
  if depth == 0 { return word }

  inner = ambiguous_nest(edit rng, depth - 1)
  part = match rng.below(4) {
    0 => one_of([word, inner])
    1 => one_of([inner, word])
    2 => sequence([word, optional(inner)])
    else => inner
  }

  fewest = rng.between(1, if rng.chance(0.2) { 50 } else { 3 })
  repeat(part, fewest, if rng.chance(0.2) { none } else { fewest + rng.below(100) })
}

test "a stray byte rules out a pattern quickly, whatever its limits" (seed: Int) {
  var rng = random.new(seed)
  depth = rng.between(1, 8)
  nest = ambiguous_nest(edit rng, depth)
  line = "1".repeat(rng.below(200)) + "!" + "1".repeat(rng.below(5))
  expect form_within_limits(nest, line) is none
  expect form_within_limits(one_of([nest, repeat(names(["1", "!"]), 1, 300)]), line) == 0
}
