// Flights that keep to a schedule, so that a flight's number all but settles its message.

import opsgram { Codec, Field }
import ../demo/schedule { Marks, Schedule }
import ./helpers { mean_size, timetable }

expect timetable.message(17, route: 17, minutes_late: 1) == "BA17 A19\nAD0626 EA0743 A22"

fn scheduled_codec(marks: Marks) -> Codec {
  Codec.train(timetable.grammar(marks), timetable.messages(1, 10_000))
}

test "a flight that's on schedule costs little more than its number" {
  samples = timetable.messages(1, 10_000)
  messages = timetable.messages(2, 1000)
  expect mean_size(timetable.grammar(:both), samples, messages) <= 2.5
  expect mean_size(timetable.grammar(:unmarked), samples, messages).round() == 6.0
}

test "a diversion still parses, and only costs more" {
  diverted = timetable.messages(2, 1000).map(sent => sent[..sent.size - 3] + "A00")
  expect mean_size(timetable.grammar(:both), timetable.messages(1, 10_000), diverted) <= 5.0

  codec = scheduled_codec(:both)
  for sent in diverted { expect codec.classify(sent).map(line => line.form) == [0, 1] }
}

test "a new flight costs what it would unmarked" {
  samples = timetable.messages(1, 10_000)
  messages = Schedule { ..timetable, first_flight: 201 }.messages(2, 1000, irregular: 1.0)
  expect mean_size(timetable.grammar(:both), samples, messages)
    == mean_size(timetable.grammar(:unmarked), samples, messages)
}

test "a flight that predicts nothing does next to no harm, however few its samples" {
  samples = timetable.messages(1, each(100, 200, 203, 400, 1000, 10_000), irregular: 1.0)
  messages = timetable.messages(2, 1000, irregular: 1.0)
  expect mean_size(timetable.grammar(:both), samples, messages)
    <= mean_size(timetable.grammar(:unmarked), samples, messages) + 0.25
}

test "the field alone changes no packet" {
  named = scheduled_codec(:field_only)
  unmarked = scheduled_codec(:unmarked)
  for sent in timetable.messages(2, 1000) { expect named.encode(sent) == unmarked.encode(sent) }
}

test "a plain line has no fields" {
  expect scheduled_codec(:both).fields("BA017 A19\nBA18 A26 \nSI DEICING\r\nBA19 A33") == [
    Field { line: 0, name: "flight", text: "017" },
    Field { line: 3, name: "flight", text: "19" },
  ]
}

test "no value passes from one message to the next" {
  codec = scheduled_codec(:both)
  times = "AD0626 EA0743 A22"
  expect codec.fields(times).is_empty() and codec.classify(times)[0].form == 1

  alone = codec.encode(times)
  expect codec.decode(codec.encode("BA17 A19")) == "BA17 A19"
  expect codec.encode(times) == alone
  expect codec.decode(alone) == times
  expect scheduled_codec(:unmarked).encode(times) == alone
}

test "a model is refused without its marks, or with another name in them" {
  saved = scheduled_codec(:both).save()
  renamed = timetable.grammar(:both, field_name: "service")
  for other in [timetable.grammar(:unmarked), timetable.grammar(:field_only), renamed] {
    expect Codec.load(other, saved) fails :other_grammar
  }
}
