// Times the hardest lines that we know of, and fails if one takes more than README.md allows.

import opsgram { Codec }
import opsgram/pattern { Pattern, field, given, names, repeat, sequence, text }
import ./effort {
  Runner, long_lists_given, names_of_every_length, nest_of_as, promised_time, round_of, run_of_as,
  then_one_or_two_bs,
}

fn measure(
  title: Str,
  form: Pattern,
  line: Text,
  parses: Bool,
  fields: Size = 0,
  cpu: Duration = promised_time,
) {
  var runner = Runner { cpu }
  codec = runner.train([form], [line])
  outcome = runner.send(codec, line)
  Console.print("{title}: {runner.slowest_call}")
  if (outcome.forms[0] is not none) != parses { panic("a line took the wrong form") }
  if outcome.fields.size != fields { panic("a line had the wrong number of fields") }
}

fn main() {
  Console.print("The slowest call on each line:")
  for depth in [6, 12, 24] {
    form = then_one_or_two_bs(nest_of_as(depth))
    measure("{depth} deep, 250 bytes", form, run_of_as(247) + "BBB", parses: false)
    measure("{depth} deep, 1,000 bytes", form, run_of_as(997) + "BBB", parses: false, cpu: 5s)
  }

  rounds = repeat(repeat(text("A"), 1), 4000)
  measure("4,000 rounds", rounds, run_of_as(4000), parses: true, cpu: 5s)
  measure("a round too few", rounds, run_of_as(3999), parses: false, cpu: 5s)

  line = run_of_as(250)
  typo = run_of_as(249) + "!"
  var deepest = text("A")
  for _ in 0..98 { deepest = repeat(deepest, 1, 249) }
  measure("99 deep", repeat(deepest, 250, 250), line, parses: true)

  round = round_of(97, names_of_every_length())
  measure("names of every length", repeat(round, 250, 250), line, parses: true)
  measure("the same with a typo", repeat(round, 1), typo, parses: false)

  var fields = text("A")
  for _ in 0..48 { fields = field("x", repeat(fields, 1, 249)) }
  nested = given("x", repeat(fields, 250, 250))
  measure("48 fields deep", nested, line, parses: true, fields: 48 * 250)

  in_a_row = given("x", repeat(round_of(47, field("x", names_of_every_length())), 250, 250))
  measure("47 fields in a row", in_a_row, line, parses: true, fields: 47 * 250)
  measure("the same with a typo", in_a_row, typo, parses: false)

  // A long value mustn't be looked up again for each choice.
  long = sequence([field("x", repeat(text("A"))), given("x", repeat(text("B")))])
  measure("a long value", long, run_of_as(200_000) + "B".repeat(200_000), parses: true, fields: 1)

  // With two keys, the key does predict the names, so its counts can't be left out of the model.
  // Making the tables for such long lists is outside the limits.
  samples: List<Text> = ["K{run_of_as(249)}", "J{"N1".repeat(90)}A"]
  for (key, keys) in [(text("K"), 1), (names(["K", "J"]), 2)] {
    codec = Codec.train(long_lists_given(key, 100_000), samples[..keys].repeat(2))
    var runner = Runner {}
    _ = runner.send(codec, samples[0])
    Console.print(
      "90 lists of 100,000 names, {keys.with_noun("key", "keys")}: {runner.slowest_call}"
    )
  }
}
