// A made-up schedule, in which a flight's number all but settles its airports and times.

import opsgram { Grammar }
import random
import opsgram/pattern { Pattern, digits, field, given, names, number, sequence, text }
import ./traffic { clock }

// Which of `field` and `given` a grammar has. It matches the same lines with any of these.
pub type Marks = unmarked | field_only | both

pub fn Marks.as_field(self, name: Str, part: Pattern) -> Pattern {
  if self is :unmarked { part } else { field(name, part) }
}

pub fn Marks.as_given(self, name: Str, part: Pattern) -> Pattern {
  if self is :both { given(name, part) } else { part }
}

pub data Schedule { flights: Size, airports: Size, first_flight: Size = 1 }

pub fn Schedule.grammar(self, marks: Marks, field_name: Str = "flight") -> Grammar {
  airport = @any_airport()
  time = sequence([digits(2, 0, 23), digits(2, 0, 59)])
  flight = marks.as_field(field_name, number(1, 9999))
  Grammar.new([
    // BA17 A19
    sequence([text("BA"), flight, text(" "), marks.as_given(field_name, airport)]),
    // AD0626 EA0743 A22
    marks.as_given(field_name, sequence([text("AD"), time, text(" EA"), time, text(" "), airport])),
  ])
}

// The flights take turns. A share of them, `irregular`, fly a random route at its times.
pub fn Schedule.messages(self, seed: Int, count: Size, irregular: F64 = 0.0) -> List<Text> {
  var rng = random.new(seed)
  List.filled_by(count, i => {
    flight = @first_flight + i % @flights
    route = if rng.chance(irregular) { rng.between(1, @flights) } else { flight }
    @message(flight, route, minutes_late: rng.below(5))
  })
}

// A message for one flight, with the airports and times of flight `route`.
pub fn Schedule.message(self, flight: Int, route: Int, minutes_late: Int) -> Text {
  leaves = 300 + 5 * route + minutes_late
  "BA{flight} {@airport(7 * route)}\n"
    + "AD{clock(leaves)} EA{clock(leaves + 60 + route)} {@airport(13 * route + 1)}"
}

pub fn Schedule.airport(self, number: Int) -> Text { "A{(number % @airports).zero_pad(2)}" }

pub fn Schedule.any_airport(self) -> Pattern { names(List.filled_by(@airports, i => @airport(i))) }
