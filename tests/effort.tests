// The proofs say that parsing ends, but not when. These tests limit its time and memory.

import opsgram { Codec, Grammar }
import tasks
import opsgram/pattern { Pattern, names, one_of, repeat, text }

// Each line here needs less than a tenth of these.
const limits = tasks.Limits { cpu: :total(5s), memory: 256 << 20 }

fn form_within_limits(form: Pattern, line: Str) -> Size? {
  codec = Codec.train(Grammar.new([form]), [])
  tasks.isolated(limits: limits, () => codec.classify(line)[0].form)
}

test "a short line with a typo doesn't use up the memory" {
  var nest = text("A")
  for _ in 0..6 { nest = repeat(one_of([text("A"), nest]), 1, 30) }
  expect form_within_limits(nest, "A".repeat(60) + "!") is none
}

test "a long line with a typo doesn't take quadratic time" {
  words = repeat(names(["A", "AA"]), 0, 25_000)
  expect form_within_limits(words, "A".repeat(50_000) + "!") is none
}
