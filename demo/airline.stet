// A small airline's grammar, loosely after IATA's movement messages.

import opsgram { Grammar }
import opsgram/pattern { digits, names, number, one_of, optional, repeat, sequence, text }

pub fn grammar() -> Grammar {
  airport = names(["AMS", "CDG", "DUB", "EDI", "FRA", "JFK", "LGW", "LHR", "MAD", "SIN"])
  flight = sequence([names(["BA", "EI", "IB"]), number(1, 9999), text("/"), digits(2, 1, 31)])
  time = sequence([digits(2, 0, 23), digits(2, 0, 59)])
  delay = sequence([text(" "), digits(2, 0, 99), text("/"), time])

  Grammar.new([
    // MVT BA117/07 LHR
    sequence([text("MVT "), flight, text(" "), airport]),
    // AD1015 EA1755 JFK
    sequence([text("AD"), time, optional(sequence([text(" EA"), time, text(" "), airport]))]),
    // AA1749
    sequence([text("AA"), time]),
    // DL 93/0015 81/0005
    sequence([text("DL"), repeat(delay, 1, 4)]),
    // FUEL ON BOARD 06400 KG
    sequence([
      text("FUEL "),
      one_of([text("ON BOARD "), text("UPLIFT ")]),
      number(0, 99_999),
      text(" KG"),
    ]),
  ])
}
