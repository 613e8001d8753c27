// A made-up schedule, in which a flight's number all but settles its airports and times.

import opsgram { Grammar }
import random
import opsgram/pattern { digits, field, given, names, number, sequence, text }
import ./traffic { clock }

pub data Schedule { flights: Size, airports: Size }

// Unmarked, it matches the same lines, but has no `field` or `given`.
pub fn Schedule.grammar(self, is_marked: Bool) -> Grammar {
  airport = names(List.filled_by(@airports, i => @airport(i)))
  time = sequence([digits(2, 0, 23), digits(2, 0, 59)])
  var flight = number(1, 9999), origin = airport
  var departure = sequence([text("AD"), time, text(" EA"), time, text(" "), airport])
  if is_marked {
    flight = field("flight", flight)
    origin = given("flight", origin)
    departure = given("flight", departure)
  }

  // BA17 A19
  // AD0626 EA0743 A22
  Grammar.new([sequence([text("BA"), flight, text(" "), origin]), departure])
}

// The flights take turns. A share of them, `irregular`, fly another's route at its times.
pub fn Schedule.messages(self, seed: Int, count: Size, irregular: F64 = 0.0) -> List<Text> {
  var rng = random.new(seed)
  List.filled_by(count, i => {
    flight = 1 + i % @flights
    route = if rng.chance(irregular) { rng.between(1, @flights) } else { flight }
    leaves = 300 + 5 * route + rng.below(5)
    "BA{flight} {@airport(7 * route)}\n"
      + "AD{clock(leaves)} EA{clock(leaves + 60 + route)} {@airport(13 * route + 1)}"
  })
}

fn Schedule.airport(self, number: Int) -> Text { "A{(number % @airports).zero_pad(2)}" }
