// Times the lines that are hardest to parse, and fails if one takes more than README.md allows.

import opsgram { Codec, Grammar }
import tasks
import opsgram/pattern { Pattern, names, one_of, repeat, sequence, text }

fn measure(title: Str, form: Pattern, line: Str, parses: Bool, cpu: Duration = 1s) {
  codec = Codec.train(Grammar.new([form]), [])
  limits = tasks.Limits { cpu: :total(cpu), memory: 256 << 20 }
  started = Clock.monotonic()
  taken = tasks.isolated(limits: limits, () => codec.classify(line)[0].form)
  Console.print("{title}: {Clock.monotonic() - started}")
  if (taken is not none) != parses { panic("a line took the wrong form") }
}

fn run_of_as(count: Size) -> Text { "A".repeat(count) }

fn nest_then_bs(depth: Int) -> Pattern {
  var nest = text("A")
  for _ in 0..depth { nest = repeat(one_of([text("A"), nest]), 1, 30) }
  sequence([nest, repeat(text("B"), 1, 2)])
}

fn main() {
  for depth in [6, 12, 24] {
    form = nest_then_bs(depth)
    measure("{depth} deep, 250 bytes", form, run_of_as(247) + "BBB", parses: false)
    measure("{depth} deep, 1,000 bytes", form, run_of_as(997) + "BBB", parses: false, cpu: 5s)
  }

  rounds = repeat(repeat(text("A"), 1), 4000)
  measure("4,000 rounds", rounds, run_of_as(4000), parses: true, cpu: 5s)
  measure("a round too few", rounds, run_of_as(3999), parses: false, cpu: 5s)

  var deepest = text("A")
  for _ in 0..98 { deepest = repeat(deepest, 1, 249) }
  measure("99 deep", repeat(deepest, 250, 250), run_of_as(250), parses: true)

  runs = names(List.filled_by(250, i => run_of_as(249 - i)))
  round = sequence(List.filled(97, runs) + [text("A")])
  measure("names of every length", repeat(round, 250, 250), run_of_as(250), parses: true)
  measure("the same with a typo", repeat(round, 1), run_of_as(249) + "!", parses: false)
}
