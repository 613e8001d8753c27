import ../pattern { digits, field, names, number, one_of, optional, repeat, sequence, text }

fn mistake_in(pattern: Pattern) -> Mistake? {
  _ = Grammar.new([pattern]) catch error { return error.mistake }
  none
}

test mistake_in {
  one_of([])                              => :nothing_to_choose
  names([])                               => :nothing_to_choose
  text("A\nB")                            => :line_break
  names(["A", "B\n"])                     => :line_break
  number(5, 4)                            => :bad_range
  number(-1, 4)                           => :bad_range
  digits(2, 0, 100)                       => :too_narrow
  digits(0, 0, 0)                         => :too_narrow
  repeat(text("A"), 3, 2)                 => :bad_times
  repeat(optional(text("A")))             => :repeats_nothing
  repeat(repeat(text("A")))               => :repeats_nothing
  repeat(names(["A", ""]))                => :repeats_nothing
  repeat(sequence([]))                    => :repeats_nothing
  repeat(field("x", optional(text("A")))) => :repeats_nothing
  field("", text("A"))                    => :unnamed_field
  field("x", number(5, 4))                => :bad_range
  field("x", text(""))                    => none
  sequence([])                            => none
  number(0, Int.max_value())              => none
  digits(30, 99, 99)                      => none
  repeat(repeat(text("A"), 1), 0, 0)      => none
}

test "a mistake is reported with its form, however deep it is" {
  forms = [text("MVT"), sequence([text("DL"), optional(repeat(number(9, 1)))])]
  error = GrammarError { form: 1, mistake: :bad_range }
  expect Grammar.new(forms) fails GrammarError { form: 1, mistake: :bad_range }
  expect "{error}" == "in form 1 of the grammar, a number's range is empty or goes below zero"
}

test "fixed wording has no choices" {
  fixed = Grammar.new([sequence([text("REQUEST "), text("FUEL FIGURES")])])
  expect fixed.sites == Grammar.new([text("")]).sites
}
