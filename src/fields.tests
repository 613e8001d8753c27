import random
import ../pattern { digits, field, one_of, repeat, sequence, text }
import ./plain_fields { findings_in }
import ./random_grammars { random_forms, random_message }

test "fields are listed as they end, and only for the reading that's chosen" {
  form = sequence([
    one_of([field("x", text("A")), field("y", text("AB"))]),
    text("C"),
    field("all", repeat(field("d", digits(1, 0, 9)))),
  ])

  expect of_message(Grammar.new([form]), "ABC12\nAC") == [
    Field { line: 0, name: "y", text: "AB" },
    Field { line: 0, name: "d", text: "1" },
    Field { line: 0, name: "d", text: "2" },
    Field { line: 0, name: "all", text: "12" },
    Field { line: 1, name: "x", text: "A" },
    Field { line: 1, name: "all", text: "" },
  ]
}

test "the fields are those that a plain search finds" (seed: Int) {
  var rng = random.new(seed)
  forms = random_forms(edit rng)
  grammar = Grammar.new(forms)
  for _ in 0..5 {
    message = random_message(edit rng, forms)
    expect of_message(grammar, message) == findings_in(forms, message).fields
  }
}
