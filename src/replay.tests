import ../pattern { digits, repeat, text }
import ./recorder { real_choices }

// The first and last option of each question that has more than one.
fn options_offered(grammar: Grammar, message: Str) -> List<(Size, Size)> {
  offered = real_choices(grammar, message).map(((question, _)) => (question.first, question.last))
  offered[1..offered.size - 1]
}

test "only what the grammar allows is asked about" {
  hours = Grammar.new([digits(3, 6, 23)])
  expect options_offered(hours, "007") == [(0, 2), (6, 9)]
  expect options_offered(hours, "017") == [(0, 2), (0, 9)]
  expect options_offered(hours, "021") == [(0, 2), (0, 3)]
  expect options_offered(Grammar.new([repeat(text("A"), 2, 3)]), "AAA") == [(0, 1)]
}
