import random
import tasks
import ../pattern { Pattern, digits, names, number, one_of, optional, repeat, sequence, text }
import ./marks { with_marks }
import ./plain_parser { plain_parse }
import ./random_grammars { near_match, nested_repeats, random_forms, random_line }
import ./table_parser { table_parse }

fn Parser.form_and_choices(edit self, grammar: Grammar, line: Str) -> (Size, List<Size>)? {
  var choices = List<Size>()
  form = try @parse(grammar, line, edit choices)
  (form, choices)
}

fn choices_in(pattern: Pattern, line: Str) -> List<Size>? {
  var parser = Parser.new()
  (try parser.form_and_choices(Grammar.new([pattern]), line)).1
}

test "the earliest alternative, name or form that parses is chosen" {
  expect choices_in(one_of([text("X"), text("12"), number(0, 99)]), "12") == [1]
  expect choices_in(one_of([number(0, 99), text("12")]), "12") == [0, 1, 1, 2]
  expect choices_in(names(["JFK", "LHR", "LHR"]), "LHR") == [1]
  expect choices_in(sequence([names(["BA", "BAW"]), optional(text("W"))]), "BAW") == [0, 0]
  expect choices_in(sequence([names(["BAW", "BA"]), optional(text("W"))]), "BAW") == [0, 1]

  var parser = Parser.new()
  grammar = Grammar.new([text("X"), number(0, 9), text("7")])
  expect parser.form_and_choices(grammar, "7") is some((1, _))
}

test "an alternative is passed over if the rest of the line doesn't parse with it" {
  expect choices_in(one_of([text("DEL"), text("DELAY")]), "DELAY") == [1]
  expect choices_in(sequence([names(["BA", "BAW"]), text("1")]), "BAW1") == [1]
  expect choices_in(sequence([number(0, 999), digits(2, 0, 59)]), "745") == [0, 7, 0, 4, 5]
  expect choices_in(sequence([repeat(text("A")), text("AB")]), "AAB") == [0, 1]
}

test "a number has to be in its range and width" {
  expect choices_in(number(5, 120), each("5", "05", "005", "120")) is not none
  expect choices_in(number(5, 120), each("", "4", "004", "121", "0005", "+5")) is none
  expect choices_in(digits(2, 0, 59), each("7", "007", "60")) is none
}

test "the largest numbers don't overflow" {
  expect choices_in(number(0, Int.max_value()), "9223372036854775807") is not none
  expect choices_in(number(0, Int.max_value()), "9223372036854775808") is none
  expect choices_in(digits(30, 0, Int.max_value()), "9".repeat(30)) is none
}

test "a repeat has to be within its limits" {
  rounds = each(0..7)
  expect (choices_in(repeat(text("AB"), 2, 4), "AB".repeat(rounds)) is not none)
    == (2 <= rounds <= 4)
}

test "an ambiguous grammar doesn't take exponential time" {
  line = "A".repeat(200) + "!"
  a = text("A")
  expect choices_in(repeat(one_of([a, a, text("AA")])), line) is none
  expect choices_in(repeat(repeat(repeat(a, 1), 1)), line) is none
  expect choices_in(repeat(repeat(repeat(a, 1, 999), 1, 999), 1, 999), line) is none
  expect choices_in(repeat(repeat(a, 1, 10), 1, 20), line) is none
  expect choices_in(sequence(List.filled(100, optional(a))), line) is none
}

test "the limits of nested repeats don't multiply the search" {
  grammar = Grammar.new([repeat(repeat(text("A"), 1, 30), 1, 30)])
  var parser = Parser.new()
  expect parser.form_and_choices(grammar, "A".repeat(900)) is not none
  expect parser.form_and_choices(grammar, "A".repeat(901)) is none
  expect parser.dead_ends.size <= 4 * 901
}

test "a dead end is tried again if more rounds are left" {
  words = repeat(names(["A", "AA", "B"]), 0, 3)
  expect choices_in(words, "AABB") == [0, 1, 0, 2, 0, 2, 1]
}

test "the earliest reading is chosen, however hard it is to find" {
  var nest = text("A")
  for _ in 0..6 { nest = repeat(one_of([text("A"), nest]), 1, 30) }
  form = sequence([nest, repeat(text("A"), 50, 60)])
  limits = tasks.Limits { cpu: :total(1s), memory: 256 << 20 }
  choices = tasks.isolated(limits: limits, () => choices_in(form, "A".repeat(110)))

  // The nest's first 29 rounds take an A, and its last takes the next level, which takes 30 As.
  takes_an_a: List<Size> = [another_round, 0]
  expect choices
    == List.filled(29, takes_an_a).flat_map(round => round)
      + [another_round, 1]
      + List.filled(30, takes_an_a).flat_map(round => round)
      + [stop_repeating, stop_repeating]
      + List.filled(51, Size(another_round))
      + [stop_repeating]
}

test "a long line doesn't overflow the stack" {
  expect choices_in(repeat(text("A")), "A".repeat(200_000))?.size == 200_001
}

test "the parser agrees with a plain one" (seed: Int) {
  var rng = random.new(seed), parser = Parser.new()
  forms = random_forms(edit rng)
  grammar = Grammar.new(forms)
  for _ in 0..20 {
    // The plain parser is too slow for long lines.
    whole_line = random_line(edit rng, forms)
    line = whole_line.first_bytes(12)
    expect parser.form_and_choices(grammar, line) == plain_parse(forms, line)
    expect table_parse(forms, line) == plain_parse(forms, line)
    expect parser.form_and_choices(grammar, whole_line) == table_parse(forms, whole_line)
  }
}

test "the earliest alternatives are chosen all along a long line" (seed: Int) {
  var rng = random.new(seed), parser = Parser.new()
  fields = List.filled_by(12, _ => one_of(random_forms(edit rng)))

  // The first form can only be ruled out near the line's end.
  forms = [sequence(fields + [text("A")]), sequence(fields)]
  grammar = Grammar.new(forms)
  for _ in 0..2 {
    line = random_line(edit rng, forms)
    expect parser.form_and_choices(grammar, line) == table_parse(forms, line)
  }
}

test "dead ends and quotas never hide the earliest reading of nested repeats" {
  set_time_limit(120s)

  var rng = random.new(1), parsed_lines = 0, refused_lines = 0
  for i in 0..200 {
    forms = [nested_repeats(edit rng, 1 + i % 3)]
    grammar = Grammar.new(forms)
    var parser = Parser.new()
    for typo in ["", "", "", "0"] {
      whole_line = near_match(edit rng, forms[0])
      line = whole_line.first_bytes(160) + typo
      parsed = parser.form_and_choices(grammar, line)
      expect parsed == table_parse(forms, line)
      if line.size < 40 or parser.dead_ends.size < 20 { continue }
      if parsed is none { refused_lines += 1 } else { parsed_lines += 1 }
    }
  }

  // Plenty of the lines were long, and made the search turn back often.
  expect parsed_lines >= 50 and refused_lines >= 50
}

// Few lines need a guide, so this gives one to every form.
fn guided_parse(grammar: Grammar, line: Str) -> (Size, List<Size>)? {
  var parser = Parser.new(), choices = List<Size>()
  for form, start in grammar.forms {
    is_found = parser.search_guided(grammar, line, 0, start)

    // A guide that let the search into a dead end could have given the right answer slowly.
    expect parser.dead_ends.is_empty()
    if not is_found { continue }
    parser.add_choices(grammar, line, edit choices)
    return (form, choices)
  }

  none
}

test "a guide leads straight to the earliest reading" (seed: Int) {
  var rng = random.new(seed)
  forms = random_forms(edit rng)
  grammar = Grammar.new(forms)
  for _ in 0..10 {
    line = random_line(edit rng, forms)
    expect guided_parse(grammar, line) == table_parse(forms, line)
  }
}

test "a guide leads straight through nested repeats" (seed: Int) {
  var rng = random.new(seed)
  depth = rng.between(1, 3)
  nest = nested_repeats(edit rng, depth)
  rest = nested_repeats(edit rng, 1)
  forms = [sequence([nest, rest]), nest]
  whole_line = near_match(edit rng, nest) + near_match(edit rng, rest)
  line = whole_line.first_bytes(80)
  expect guided_parse(Grammar.new(forms), line) == table_parse(forms, line)
}

test "marks don't change how nested repeats parse, with or without a guide" (seed: Int) {
  var rng = random.new(seed), parser = Parser.new()
  depth = rng.between(1, 3)
  nest = nested_repeats(edit rng, depth)
  whole_line = near_match(edit rng, nest)
  line = whole_line.first_bytes(80)
  expected = parser.form_and_choices(Grammar.new([nest]), line)

  marked = Grammar.new(with_marks(edit rng, [nest]))
  expect parser.form_and_choices(marked, line) == expected
  expect guided_parse(marked, line) == expected
}
