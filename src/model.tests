import random
import ../pattern { Pattern, digits, names, number, repeat, text }
import ./grammar { Grammar, kind_site, plain_byte_site }
import ./recorder { real_choices }

// The mean bits that the lines' own choices cost, after learning from the samples.
fn mean_bits(pattern: Pattern, samples: [Text], lines: [Text]) -> F64 {
  grammar = Grammar.new([pattern])
  model = Model.new(grammar, Counts.of(grammar, samples))
  var bits = 0.0
  for line in lines {
    for (question, option) in real_choices(grammar, line) {
      if question.site >= plain_byte_site { bits += exact_bits(model, question, option) }
    }
  }

  bits / F64(lines.size)
}

fn exact_bits(model: Model, question: Question, option: Size) -> F64 {
  bounds = model.bounds(question)
  at = option - question.first
  (F64(bounds[bounds.size - 1] - bounds[0]) / F64(bounds[at + 1] - bounds[at])).log2()
}

test "with no samples, options are equally likely" {
  expect mean_bits(names(["A", "B", "C", "D"]), [], ["C"]) == 2.0
}

test "a choice costs what its frequency says" {
  samples: List<Text> = List.filled_by(800, i => if i % 8 == 0 { "JFK" } else { "LHR" })
  airports = names(["JFK", "LHR", "SIN"])
  expect (mean_bits(airports, samples, ["JFK"]) - 3.0).abs() < 0.05
  expect (mean_bits(airports, samples, ["LHR"]) - 0.19).abs() < 0.05
}

test "a repeat's usual count is learned" {
  samples = List.filled(100, "X".repeat(5))
  expect mean_bits(repeat(text("X")), samples, ["XXXXX"]) < 0.1
}

test "favorite numbers are learned, with their zeros" {
  flights: List<Text> = ["0117", "2490", "15", "2761"]
  samples = List.filled_by(200, i => flights[i % 4])
  expect mean_bits(number(1, 9999), samples, flights) < 2.1
}

test "round numbers are learned, even those that weren't seen" {
  var rng = random.new(1)
  fuel = List.filled_by(600, _ => "{rng.between(100, 999)}00")
  expect mean_bits(number(0, 99_999), fuel[..300], fuel[300..]) < F64(900).log2() + 0.2
}

test "noise isn't learned" {
  var rng = random.new(2)
  noise = List.filled_by(600, _ => rng.below(10_000).zero_pad(4))
  expect mean_bits(digits(4, 0, 9999), noise[..300], noise[300..]) < F64(10_000).log2() + 0.2
}

test "no choice costs much over a byte more than at even odds" (counts: [Size; 6]) {
  var tallies = List<Tally>()
  for i, count in counts {
    if count > 0 {
      tallies.push(Tally { context: i / 3 * 2, option: i % 3, count })
    }
  }

  // With two forms there are four kinds of line, so even odds cost two bits.
  model =
    Model.new(Grammar.new([text("A"), text("B")]), Counts { by_site: [tallies, [], [], [], []] })
  for context in 0..4 {
    for option in 0..4 {
      expect exact_bits(model, Question { site: kind_site, context, last: 3 }, option) < 10.01
    }
  }
}

test "the integer logarithm is close to the real one" (value: u32) {
  if value == 0 { return }
  expect (F64(scaled_log2(value)) / 4096.0 - F64(value).log2()).abs() < 0.0003
}

test "the largest counts that can be loaded leave every option a share" {
  grammar = Grammar.new([text("A"), text("B")])
  heavy = each(0..4)
  tallies = List.filled_by(4, option => {
    Tally { context: 0, option, count: if option == heavy { max_total - 3 } else { 1 } }
  })

  model = Model.new(grammar, Counts { by_site: [tallies, [], [], [], []] })
  bounds = model.bounds(Question { site: kind_site, context: each(0, 1), last: 3 })
  expect every i in 0..4 { bounds[i] < bounds[i + 1] }
}
