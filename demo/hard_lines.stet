// Times the lines that are hardest to parse, and fails if one takes more than README.md allows.

import opsgram { Codec, Grammar }
import tasks
import opsgram/pattern { Pattern, field, given, names, one_of, repeat, sequence, text }

fn measure(title: Str, form: Pattern, line: Str, parses: Bool, cpu: Duration = 1s) {
  codec = Codec.train(Grammar.new([form]), [])
  limits = tasks.Limits { cpu: :total(cpu), memory: 256 << 20 }
  started = Clock.monotonic()
  taken = tasks.isolated(limits: limits, () => codec.classify(line)[0].form)
  Console.print("{title}: {Clock.monotonic() - started}")
  if (taken is not none) != parses { panic("a line took the wrong form") }
}

// The calls that follow a line's fields, each of which has the limits to itself.
fn measure_marked(title: Str, form: Pattern, line: Text, fields: Size) {
  limits = tasks.Limits { cpu: :total(1s), memory: 256 << 20 }
  grammar = Grammar.new([form])
  started = Clock.monotonic()
  codec = tasks.isolated(limits: limits, () => Codec.train(grammar, [line]))
  packet = tasks.isolated(limits: limits, () => codec.encode(line))
  found = tasks.isolated(limits: limits, () => codec.fields(line))
  Console.print("{title}, trained, encoded and listed: {Clock.monotonic() - started}")
  if found.size != fields { panic("a line had the wrong number of fields") }
  if codec.decode(packet) != line { panic("a line didn't come back") }
}

// Each sample counts twice, so that its values can be trusted. The first is the line that's sent.
fn measure_packet(title: Str, form: Pattern, samples: [Text]) {
  limits = tasks.Limits { cpu: :total(1s), memory: 256 << 20 }
  codec = Codec.train(Grammar.new([form]), samples.repeat(2))
  line = samples[0]
  started = Clock.monotonic()
  packet = tasks.isolated(limits: limits, () => codec.encode(line))
  received = tasks.isolated(limits: limits, () => codec.decode(packet))
  Console.print("{title}, encoded and decoded: {Clock.monotonic() - started}")
  if received != line { panic("a line didn't come back") }
}

fn run_of_as(count: Size) -> Text { "A".repeat(count) }

fn nest_then_bs(depth: Int) -> Pattern {
  var nest = text("A")
  for _ in 0..depth { nest = repeat(one_of([text("A"), nest]), 1, 30) }
  sequence([nest, repeat(text("B"), 1, 2)])
}

fn main() {
  for depth in [6, 12, 24] {
    form = nest_then_bs(depth)
    measure("{depth} deep, 250 bytes", form, run_of_as(247) + "BBB", parses: false)
    measure("{depth} deep, 1,000 bytes", form, run_of_as(997) + "BBB", parses: false, cpu: 5s)
  }

  rounds = repeat(repeat(text("A"), 1), 4000)
  measure("4,000 rounds", rounds, run_of_as(4000), parses: true, cpu: 5s)
  measure("a round too few", rounds, run_of_as(3999), parses: false, cpu: 5s)

  var deepest = text("A")
  for _ in 0..98 { deepest = repeat(deepest, 1, 249) }
  measure("99 deep", repeat(deepest, 250, 250), run_of_as(250), parses: true)

  runs = names(List.filled_by(250, i => run_of_as(249 - i)))
  round = sequence(List.filled(97, runs) + [text("A")])
  measure("names of every length", repeat(round, 250, 250), run_of_as(250), parses: true)
  measure("the same with a typo", repeat(round, 1), run_of_as(249) + "!", parses: false)

  var fields = text("A")
  for _ in 0..48 { fields = field("x", repeat(fields, 1, 249)) }
  nested = given("x", repeat(fields, 250, 250))
  measure_marked("48 fields deep", nested, run_of_as(250), fields: 48 * 250)

  named_round = sequence(List.filled(47, field("x", runs)) + [text("A")])
  in_a_row = given("x", repeat(named_round, 250, 250))
  measure_marked("47 fields in a row", in_a_row, run_of_as(250), fields: 47 * 250)
  measure_marked("the same with a typo", in_a_row, run_of_as(249) + "!", fields: 0)

  // A long value mustn't be looked up again for each choice.
  long = sequence([field("x", repeat(text("A"))), given("x", repeat(text("B")))])
  measure_marked("a long value", long, run_of_as(200_000) + "B".repeat(200_000), fields: 1)

  big = names(List.filled_by(100_000, i => if i == 0 { "" } else { "N{i}" }))
  big_round = sequence(List.filled(90, big) + [text("A")])
  keyed = sequence([field("k", text("K")), given("k", repeat(big_round, 1))])
  line = "K" + run_of_as(249)
  measure_packet("90 lists of 100,000 names", keyed, [line])

  // Here the key does predict the names, so its counts can't be left out of the model.
  two_keys = sequence([field("k", names(["K", "J"])), given("k", repeat(big_round, 1))])
  measure_packet("the same with two keys", two_keys, [line, "J{"N1".repeat(90)}A"])
}
