// Which value a choice is given, and what's learned from it, as packets' sizes show them.

import codec { hex }
import opsgram { Grammar }
import opsgram/pattern { digits, field, given, names, number, repeat, sequence, text }
import ./helpers { Link }

test "a field can be given its own previous value" {
  stops = given("stop", repeat(field("stop", names(["A", "B", "C", "D"])), 40, 40))
  link = Link.new(Grammar.new([stops]), List.filled(1000, "ABCD".repeat(10)))
  expect link.send("ABCD".repeat(10)).size <= 2
  expect link.receiver.classify("A".repeat(40))[0].form == 0

  // Even odds would cost 10 bytes, and each choice may cost a byte more.
  expect link.send("A".repeat(40)).size <= 50
}

fn key_then_codes(keys: [Text]) -> Grammar {
  Grammar.new([
    sequence([text("K"), field("k", names(keys))]),
    given("k", repeat(digits(3, 0, 999), 20, 20)),
  ])
}

const mixed: Text = "111222".repeat(10)
const threes: Text = "333".repeat(20)

test "values differ by a leading zero, can be empty, and last across a plain line" {
  key = each("01", "")
  messages: List<Text> = ["K1\nSI\n{mixed}", "K{key}\nSI\n{threes}"]
  link = Link.new(key_then_codes(["1", key]), messages.repeat(500))
  expect link.send(messages[1]).size <= 2
}

test "a later value replaces an earlier one, even if the samples never had it" {
  messages: List<Text> = ["K1\nK1\n{mixed}", "K2\nK2\n{threes}"]
  link = Link.new(key_then_codes(["1", "2", "3"]), messages.repeat(500))
  expect link.send("K1\nK2\n{threes}").size == 1

  // Each code costs a bit without a value, and over a byte with the wrong one.
  expect link.send("K2\nK3\n{threes}").size == 5
  expect link.send("K1\nK3\n{threes}").size == 5
  expect link.send("K2\nK1\n{threes}").size > 20
}

test "each digit of an unusual number costs at most about a byte over even odds" {
  flight = number(1, 9999)
  fuel = sequence([text("FUEL "), digits(5, 0, 99_999)])
  usual: Text = "BA117\nFUEL 06400"
  forms = [sequence([text("BA"), field("flight", flight)]), given("flight", fuel)]
  marked = Link.new(Grammar.new(forms), List.filled(365, usual))
  expect marked.send(usual).size == 1
  expect marked.send("BA117\nFUEL 12355").size == 7
  for figure in 0..100_000 {
    expect marked.send("BA117\nFUEL {figure.zero_pad(5)}").size <= 8
  }

  unmarked = Link.new(Grammar.new([sequence([text("BA"), flight]), fuel]), List.filled(365, usual))
  expect hex(unmarked.send("BA117\nFUEL 12355")) == "fc01b41560b1a6"
}
