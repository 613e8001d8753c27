import ../pattern { digits, field, given, names, number, one_of, optional, repeat, sequence, text }

fn mistake_in(pattern: Pattern) -> Mistake? {
  _ = Grammar.new([pattern]) catch error { return error.mistake }
  none
}

test mistake_in {
  one_of([])                               => :nothing_to_choose
  names([])                                => :nothing_to_choose
  text("A\nB")                             => :line_break
  names(["A", "B\n"])                      => :line_break
  number(5, 4)                             => :bad_range
  number(-1, 4)                            => :bad_range
  digits(2, 0, 100)                        => :too_narrow
  digits(0, 0, 0)                          => :too_narrow
  repeat(text("A"), 3, 2)                  => :bad_times
  repeat(optional(text("A")))              => :repeats_nothing
  repeat(repeat(text("A")))                => :repeats_nothing
  repeat(names(["A", ""]))                 => :repeats_nothing
  repeat(sequence([]))                     => :repeats_nothing
  repeat(field("x", optional(text("A"))))  => :repeats_nothing
  field("", text("A"))                     => :unnamed_field
  field("x", number(5, 4))                 => :bad_range
  field("x", text(""))                     => none
  given("", text("A"))                     => :unnamed_field
  given("x", text("A"))                    => :unknown_field
  given("X", field("x", text("A")))        => :unknown_field
  given("y", field("x", text("A")))        => :unknown_field
  field("x", repeat(given("x", text("")))) => :repeats_nothing
  given("x", field("x", text("A")))        => none
  sequence([])                             => none
  number(0, Int.max_value())               => none
  digits(30, 99, 99)                       => none
  repeat(repeat(text("A"), 1), 0, 0)       => none
}

test "a mistake is reported with its form, however deep it is" {
  forms = [text("MVT"), sequence([text("DL"), optional(repeat(number(9, 1)))])]
  error = GrammarError { form: 1, mistake: :bad_range }
  expect Grammar.new(forms) fails GrammarError { form: 1, mistake: :bad_range }
  expect "{error}" == "in form 1 of the grammar, a number's range is empty or goes below zero"
}

test "of two forms that are wrong, the earlier is reported" {
  expect Grammar.new([text("MVT"), number(5, 4), names([])]) fails GrammarError {
    form: 1,
    mistake: :bad_range,
  }

  expect Grammar.new([text("MVT"), names([]), number(5, 4)]) fails GrammarError {
    form: 1,
    mistake: :nothing_to_choose,
  }
}

test "fixed wording has no choices" {
  fixed = Grammar.new([sequence([text("REQUEST "), text("FUEL FIGURES")])])
  expect fixed.sites == Grammar.new([text("")]).sites
}

test "a given needs a field with its name, in any form" {
  forms = [text("MVT"), given("flight", number(0, 9))]
  expect Grammar.new(forms) fails GrammarError { form: 1, mistake: :unknown_field }
  expect Grammar.new([field("", text("A"))]) fails GrammarError { form: 0, mistake: :unnamed_field }
  expect Grammar.new([given("x", number(0, 9)), field("x", text("A"))]) succeeds
}

test "only the innermost given applies to a choice" {
  choice = names(["A", "B"])
  form = sequence([choice, given("x", sequence([choice, given("y", choice), choice])), choice])
  grammar = Grammar.new([field("x", field("y", form))])
  expect grammar.sites.last_items(5).map(site => site.given) == [none, 0, 1, 0, none]
}
