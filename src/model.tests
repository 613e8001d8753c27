import random
import ../opsgram { Codec }
import ../pattern { Pattern, digits, field, given, names, number, one_of, repeat, sequence, text }
import ./grammar { Grammar, kind_site, plain_byte_site }
import ./recorder { real_choices }

// The mean bits that the lines' own choices cost, after learning from the samples.
fn mean_bits(pattern: Pattern, samples: [Text], lines: [Text]) -> F64 {
  grammar = Grammar.new([pattern])
  model = Model.new(grammar, Census.of(grammar, samples).counts)
  var bits = 0.0
  for line in lines {
    for (question, option) in real_choices(grammar, line) {
      if question.site >= plain_byte_site { bits += exact_bits(model, question, option) }
    }
  }

  bits / F64(lines.size)
}

fn exact_bits(model: Model, question: Question, option: Size) -> F64 {
  bounds = model.bounds(question)
  at = option - question.first
  (F64(bounds[bounds.size - 1] - bounds[0]) / F64(bounds[at + 1] - bounds[at])).log2()
}

test "with no samples, options are equally likely" {
  expect mean_bits(names(["A", "B", "C", "D"]), [], ["C"]) == 2.0
}

test "a choice costs what its frequency says" {
  samples: List<Text> = List.filled_by(800, i => if i % 8 == 0 { "JFK" } else { "LHR" })
  airports = names(["JFK", "LHR", "SIN"])
  expect (mean_bits(airports, samples, ["JFK"]) - 3.0).abs() < 0.05
  expect (mean_bits(airports, samples, ["LHR"]) - 0.19).abs() < 0.05
}

test "a repeat's usual count is learned" {
  samples = List.filled(100, "X".repeat(5))
  expect mean_bits(repeat(text("X")), samples, ["XXXXX"]) < 0.1
}

test "favorite numbers are learned, with their zeros" {
  flights: List<Text> = ["0117", "2490", "15", "2761"]
  samples = List.filled_by(200, i => flights[i % 4])
  expect mean_bits(number(1, 9999), samples, flights) < 2.1
}

test "round numbers are learned, even those that weren't seen" {
  var rng = random.new(1)
  fuel = List.filled_by(600, _ => "{rng.between(100, 999)}00")
  expect mean_bits(number(0, 99_999), fuel[..300], fuel[300..]) < F64(900).log2() + 0.2
}

test "noise isn't learned" {
  var rng = random.new(2)
  noise = List.filled_by(600, _ => rng.below(10_000).zero_pad(4))
  expect mean_bits(digits(4, 0, 9999), noise[..300], noise[300..]) < F64(10_000).log2() + 0.2
}

test "no choice costs much over a byte more than at even odds" (counts: [Size; 6]) {
  var tallies = List<Tally>()
  for i, count in counts {
    if count > 0 {
      tallies.push(Tally { row_id: i / 3 * 2, option: i % 3, count })
    }
  }

  // With two forms there are four kinds of line, so even odds cost two bits.
  model =
    Model.new(Grammar.new([text("A"), text("B")]), Counts { by_site: [tallies, [], [], [], []] })
  for context in 0..4 {
    for option in 0..4 {
      expect exact_bits(model, Question { site: kind_site, context, last: 3 }, option) < 10.01
    }
  }
}

test "the integer logarithm is close to the real one" (value: u32) {
  if value == 0 { return }
  expect (F64(scaled_log2(value)) / 4096.0 - F64(value).log2()).abs() < 0.0003
}

test "the largest counts that can be loaded leave every option a share" {
  grammar = Grammar.new([text("A"), text("B")])
  heavy = each(0..4)
  tallies = List.filled_by(4, option => {
    Tally { row_id: 0, option, count: if option == heavy { max_total - 3 } else { 1 } }
  })

  model = Model.new(grammar, Counts { by_site: [tallies, [], [], [], []] })
  bounds = model.bounds(Question { site: kind_site, context: each(0, 1), last: 3 })
  expect every i in 0..4 { bounds[i] < bounds[i + 1] }
}

// As `mean_bits`, but measured on one long packet of a trained codec, so that its choices are given
// their values.
fn sent_bits(pattern: Pattern, sample_lines: [Text], lines: [Text]) -> F64 {
  codec = Codec.train(Grammar.new([pattern]), dealt_into_samples(sample_lines))
  sent = lines.repeat(1000 / lines.size)
  F64(8 * codec.encode(sent.join("\n")).size) / F64(sent.size)
}

// Trust comes from different samples that agree, so there have to be several. But the more often
// the samples end, the more each line of the long packet pays for saying that another follows.
fn dealt_into_samples(lines: [Text]) -> List<Text> {
  var samples: List<Text> = List.filled(3, "")
  for i, line in lines { samples[i % samples.size].add("{line}\n") }
  samples
}

fn keyed(part: Pattern) -> Pattern { sequence([field("key", digits(3, 0, 999)), text(" "), part]) }

test "every kind of choice is learned for each value" {
  (part, a, b) = each(
    (one_of([text("A"), text("B")]), "A", "B"),
    (names(["A", "B"]), "A", "B"),
    (repeat(text("A")), "AA", "AAAAA"),
    (number(0, 999), "17", "017"),
    (number(0, 999), "170", "171"),
  )

  // The key costs a bit, and without `given` the part costs another.
  lines: List<Text> = ["000 {a}", "001 {b}"]
  expect sent_bits(keyed(given("key", part)), lines.repeat(200), lines) < 1.1
  expect sent_bits(keyed(part), lines.repeat(200), lines) > 2.0
}

test "a value that was seen once is trusted if the others kept to their choices" {
  part = digits(1, 0, 9)
  samples = List.filled_by(101, i => "{(i / 10).zero_pad(3)} {i / 10 % 10}")
  expect sent_bits(keyed(given("key", part)), samples, samples[100..])
    < sent_bits(keyed(part), samples, samples[100..]) - 2.0
}

test "one chance agreement doesn't get every value trusted" {
  part = digits(1, 0, 9)
  samples = List.filled_by(101, i => "{(i % 100).zero_pad(3)} {i % 10}")
  lines = List.filled_by(1000, i => "{(i / 10).zero_pad(3)} {i % 10}")
  expect sent_bits(keyed(given("key", part)), samples, lines)
    < sent_bits(keyed(part), samples, lines) + 0.01
}

test "a value that the samples only had elsewhere costs what no given would" {
  part = digits(1, 0, 9)
  samples = List.filled_by(100, i => if i % 3 == 0 { "002 -" } else { "00{i % 2} {i % 2}" })
  expect sent_bits(keyed(one_of([text("-"), given("key", part)])), samples, ["002 1"])
    == sent_bits(keyed(one_of([text("-"), part])), samples, ["002 1"])
}

fn random_row(edit rng: random.Rng, options: Size) -> List<Tally> {
  var row = List<Tally>()
  largest = 1 << rng.below(50)
  for option in 0..options {
    if rng.chance(0.3) {
      row.push(Tally { row_id: 0, option, count: 1 + rng.below(largest) })
    }
  }

  row
}

fn random_table(edit rng: random.Rng, options: Size) -> List<u32> {
  site = Site { options, contexts: 1 }
  tallies = random_row(edit rng, options)
  SiteTables.new(site, tallies, Overall.new(site, tallies)).bounds
}

// The row is put between two others, which mustn't affect it.
fn blended_bounds(row: [Tally], usual: [u32], weight: Weight, question: Question) -> List<u32>? {
  site = Site { options: usual.size - 1, contexts: 3 }
  tallies = [Tally { row_id: 0, option: 0, count: 5 }].list()
    + row.map(tally => Tally { ..tally, row_id: 1 })
    + [Tally { row_id: 2, option: 0, count: 7 }]
  counts = WeightedCounts.new(site, tallies, weight)
  shares = ValueShares.new(try counts.row(1), usual, question)
  List.filled_by(shares.symbols() + 1, at => shares.bound(at))
}

// Every bound in turn, as the builds that made a whole table for each choice worked them out.
fn whole_table(row: [Tally], usual: [u32], weight: Weight) -> List<u32> {
  options = usual.size - 1
  whole = i128(row.sum(tally => tally.count)) + weight
  left = certain - (whole - weight) * certain / whole
  scale = (left << 32) / usual[options]
  List.filled_by(usual.size, option => {
    counted = row.filter(tally => tally.option < option).sum(tally => i128(tally.count))
    floors = option * (reserve / options + 1)
    u32(((usual[option] * scale) >> 32) + counted * certain / whole + floors)
  })
}

test "a value's bounds are exactly those of its whole table" (seed: Int) {
  var rng = random.new(seed)
  options = rng.between(2, 60)
  usual = random_table(edit rng, options)
  row = random_row(edit rng, options)
  weight = 1 << rng.below(17)
  first = rng.below(options)
  last = rng.between(first, options - 1)
  bounds = blended_bounds(row, usual, weight, Question { site: 0, first, last })
  expect (bounds is none) == row.is_empty()
  if bounds is some(found) {
    expect found == whole_table(row, usual, weight)[first..last + 2]
  }
}

test "a value's table blends its counts with the usual odds, and starves no option" (seed: Int) {
  var rng = random.new(seed)
  options = rng.between(2, 60)
  usual = random_table(edit rng, options)
  row = random_row(edit rng, options)
  weight = 1 << rng.below(17)
  bounds = blended_bounds(row, usual, weight, Question { site: 0, last: options - 1 }) else return
  for option in 0..options {
    count = row.first_where(tally => tally.option == option)?.count else 0
    prior = F64(usual[option + 1] - usual[option]) / F64(usual[options])
    blended = (F64(count) + prior * F64(weight)) / F64(row.sum(tally => tally.count) + weight)
    chance = F64(bounds[option + 1] - bounds[option]) / F64(bounds[options])
    expect (chance - (256.0 * blended + 1.0 / F64(options)) / 257.0).abs() < 0.000_001
    expect -chance.log2() < F64(options).log2() + 8.01
  }
}
