// Messages that make one choice several times, as a load message names its airport on each line.

import opsgram { Codec, Grammar }
import random { Rng }
import opsgram/pattern { Pattern, digits, field, given, names, number, sequence, text }

fn mean_size(forms: [Pattern], samples: [Text], messages: [Text]) -> F64 {
  sender = Codec.train(Grammar.new(forms), samples)
  receiver = Codec.load(Grammar.new(forms), sender.save())
  packets = messages.map(sent => sender.encode(sent))
  expect packets.map(packet => receiver.decode(packet)) == messages
  F64(packets.sum(packet => packet.size)) / F64(packets.size)
}

fn airport(number: Int) -> Text { "A{(number % 100).zero_pad(2)}" }

fn load_forms(is_marked: Bool) -> List<Pattern> {
  flight = number(1, 9999)
  load = sequence([names(List.filled_by(100, i => airport(i))), text(" "), digits(3, 0, 999)])
  if not is_marked { return [sequence([text("BA"), flight]), load] }
  [sequence([text("BA"), field("flight", flight)]), given("flight", load)]
}

// Flights 1 to 200 take turns. Each of a message's `airports` has a line, with a random weight.
fn loads(seed: Int, count: Size, airports: fn(edit Rng, Int) -> List<Int>) -> List<Text> {
  var rng = random.new(seed), messages = List<Text>()
  for i in 0..count {
    flight = 1 + i % 200
    var message = "BA{flight}"
    for one in airports(edit rng, flight) {
      message.add("\n{airport(one)} {rng.below(1000).zero_pad(3)}")
    }

    messages.push(message)
  }

  messages
}

// The mean size of 1,000 fresh load messages, with so many samples of each flight.
fn load_size(is_marked: Bool, samples: Size, airports: fn(edit Rng, Int) -> List<Int>) -> F64 {
  mean_size(load_forms(is_marked), loads(1, 200 * samples, airports), loads(2, 1000, airports))
}

test "an airport that its flight doesn't predict does next to no harm on any number of lines" {
  samples = each(5, 50)
  lines = each(2, 4, 8)
  marked = load_size(true, samples, (edit rng, _) => List.filled(lines, rng.below(100)))
  unmarked = load_size(false, samples, (edit rng, _) => List.filled(lines, rng.below(100)))
  expect marked <= unmarked + 0.25
}

test "airports that a flight keeps to cost next to nothing, even in unequal shares" {
  samples = each(5, 50)
  expect load_size(true, samples, (edit _, n) => List.filled(4, 7 * n)) <= 7.25
  expect load_size(true, samples, (edit _, n) => List.filled(7, 7 * n) + [13 * n + 1]) <= 13.25
}
