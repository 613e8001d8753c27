// Which value a choice is given, and what's learned from it, as packets' sizes show them.

import codec { hex }
import opsgram { Codec, Grammar }
import opsgram/pattern { Pattern, digits, field, given, names, number, repeat, sequence, text }

fn trained(forms: [Pattern], messages: [Text], copies: Size) -> Codec {
  grammar = Grammar.new(forms)
  Codec.load(grammar, Codec.train(grammar, messages.repeat(copies)).save())
}

fn size_of(message: Str, codec: Codec) -> Size {
  packet = codec.encode(message)
  expect codec.decode(packet) == message
  packet.size
}

test "a field can be given its own previous value" {
  stops = given("stop", repeat(field("stop", names(["A", "B", "C", "D"])), 40, 40))
  codec = trained([stops], ["ABCD".repeat(10)], 1000)
  expect size_of("ABCD".repeat(10), codec) <= 2
  expect codec.classify("A".repeat(40))[0].form == 0

  // Even odds would cost 10 bytes, and each choice may cost a byte more.
  expect size_of("A".repeat(40), codec) <= 50
}

fn key_then_codes(keys: [Text]) -> List<Pattern> {
  [sequence([text("K"), field("k", names(keys))]), given("k", repeat(digits(3, 0, 999), 20, 20))]
}

const mixed: Text = "111222".repeat(10)
const threes: Text = "333".repeat(20)

test "values differ by a leading zero, can be empty, and last across a plain line" {
  key = each("01", "")
  messages: List<Text> = ["K1\nSI\n{mixed}", "K{key}\nSI\n{threes}"]
  expect size_of(messages[1], trained(key_then_codes(["1", key]), messages, 500)) <= 2
}

test "a later value replaces an earlier one, even if the samples never had it" {
  messages: List<Text> = ["K1\nK1\n{mixed}", "K2\nK2\n{threes}"]
  codec = trained(key_then_codes(["1", "2", "3"]), messages, 500)
  expect size_of("K1\nK2\n{threes}", codec) == 1

  // Each code costs a bit without a value, and over a byte with the wrong one.
  expect size_of("K2\nK3\n{threes}", codec) == 5
  expect size_of("K1\nK3\n{threes}", codec) == 5
  expect size_of("K2\nK1\n{threes}", codec) > 20
}

test "each digit of an unusual number costs at most about a byte over even odds" {
  flight = number(1, 9999)
  fuel = sequence([text("FUEL "), digits(5, 0, 99_999)])
  usual: Text = "BA117\nFUEL 06400"
  marked =
    trained([sequence([text("BA"), field("flight", flight)]), given("flight", fuel)], [usual], 365)
  expect size_of(usual, marked) == 1
  expect size_of("BA117\nFUEL 12355", marked) == 7
  for figure in 0..100_000 {
    expect size_of("BA117\nFUEL {figure.zero_pad(5)}", marked) <= 8
  }

  unmarked = trained([sequence([text("BA"), flight]), fuel], [usual], 365)
  expect hex(unmarked.encode("BA117\nFUEL 12355")) == "fc01b41560b1a6"
}
