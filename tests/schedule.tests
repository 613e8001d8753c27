// Flights that keep to a schedule, so that a flight's number all but settles its message.

import opsgram { Codec, Field, Grammar }
import random { Rng }
import opsgram/pattern { Pattern, digits, field, given, names, number, sequence, text }
import ./helpers { mean_size }

type Marks = unmarked | field_only | both

fn airport(number: Int) -> Text { "A{(number % 100).zero_pad(2)}" }

fn grammar(marks: Marks, name: Str = "flight") -> Grammar {
  airports = names(List.filled_by(100, i => airport(i)))
  time = sequence([digits(2, 0, 23), digits(2, 0, 59)])
  var flight = number(1, 9999), origin = airports
  var times = sequence([text("AD"), time, text(" EA"), time, text(" "), airports])
  if marks is not :unmarked { flight = field(name, flight) }
  if marks is :both {
    origin = given(name, origin)
    times = given(name, times)
  }

  Grammar.new([sequence([text("BA"), flight, text(" "), origin]), times])
}

fn clock(minutes: Int) -> Text {
  "{(minutes / 60 % 24).zero_pad(2)}{(minutes % 60).zero_pad(2)}"
}

// A message for one flight, with the airports and times of flight `route`.
fn message(flight: Int, route: Int, late: Int) -> Text {
  leaves = 300 + 5 * route + late
  "BA{flight} {airport(7 * route)}\n"
    + "AD{clock(leaves)} EA{clock(leaves + 60 + route)} {airport(13 * route + 1)}"
}

expect message(17, 17, 1) == "BA17 A19\nAD0626 EA0743 A22"

fn on_schedule(seed: Int, count: Size) -> List<Text> {
  var rng = random.new(seed)
  List.filled_by(count, i => message(1 + i % 200, 1 + i % 200, rng.below(5)))
}

fn on_random_routes(seed: Int, count: Size, first_flight: Int) -> List<Text> {
  var rng = random.new(seed)
  List.filled_by(count, i => {
    route = rng.between(1, 200)
    message(first_flight + i % 200, route, rng.below(5))
  })
}

fn scheduled_codec(marks: Marks) -> Codec { Codec.train(grammar(marks), on_schedule(1, 10_000)) }

test "a flight that's on schedule costs little more than its number" {
  samples = on_schedule(1, 10_000)
  expect mean_size(grammar(:both), samples, on_schedule(2, 1000)) <= 2.5
  expect mean_size(grammar(:unmarked), samples, on_schedule(2, 1000)).round() == 6.0
}

test "a diversion still parses, and only costs more" {
  diverted = on_schedule(2, 1000).map(sent => sent[..sent.size - 3] + "A00")
  expect mean_size(grammar(:both), on_schedule(1, 10_000), diverted) <= 5.0

  codec = scheduled_codec(:both)
  for sent in diverted { expect codec.classify(sent).map(line => line.form) == [0, 1] }
}

test "a new flight costs what it would unmarked" {
  samples = on_schedule(1, 10_000)
  messages = on_random_routes(2, 1000, first_flight: 201)
  expect mean_size(grammar(:both), samples, messages)
    == mean_size(grammar(:unmarked), samples, messages)
}

test "a flight that predicts nothing does next to no harm, however few its samples" {
  samples = on_random_routes(1, each(100, 200, 203, 400, 1000, 10_000), first_flight: 1)
  messages = on_random_routes(2, 1000, first_flight: 1)
  expect mean_size(grammar(:both), samples, messages)
    <= mean_size(grammar(:unmarked), samples, messages) + 0.25
}

test "the field alone changes no packet" {
  named = scheduled_codec(:field_only)
  unmarked = scheduled_codec(:unmarked)
  for sent in on_schedule(2, 1000) { expect named.encode(sent) == unmarked.encode(sent) }
}

test "a plain line has no fields" {
  expect scheduled_codec(:both).fields("BA017 A19\nBA18 A26 \nSI DEICING\r\nBA19 A33") == [
    Field { line: 0, name: "flight", text: "017" },
    Field { line: 3, name: "flight", text: "19" },
  ]
}

test "no value passes from one message to the next" {
  codec = scheduled_codec(:both)
  times = "AD0626 EA0743 A22"
  expect codec.fields(times).is_empty() and codec.classify(times)[0].form == 1

  alone = codec.encode(times)
  expect codec.decode(codec.encode("BA17 A19")) == "BA17 A19"
  expect codec.encode(times) == alone
  expect codec.decode(alone) == times
  expect scheduled_codec(:unmarked).encode(times) == alone
}

test "a model is refused without its marks, or with another name in them" {
  saved = scheduled_codec(:both).save()
  for other in [grammar(:unmarked), grammar(:field_only), grammar(:both, "service")] {
    expect Codec.load(other, saved) fails :other_grammar
  }
}
