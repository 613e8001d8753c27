// Made-up traffic, which stands in for an airline's message log.

import random { Rng }

data Route { flight: Text, origin: Text, destination: Text, minutes: Int }

const routes: List<Route> = [
  Route { flight: "BA117", origin: "LHR", destination: "JFK", minutes: 460 },
  Route { flight: "BA0011", origin: "LHR", destination: "SIN", minutes: 780 },
  Route { flight: "BA304", origin: "LHR", destination: "CDG", minutes: 75 },
  Route { flight: "BA1439", origin: "EDI", destination: "LHR", minutes: 85 },
  Route { flight: "EI152", origin: "DUB", destination: "LHR", minutes: 80 },
  Route { flight: "IB3163", origin: "LHR", destination: "MAD", minutes: 140 },
]

const delay_codes = [93, 93, 93, 81, 81, 41, 71, 15]

const remarks: List<Text> = [
  "SI AWAITING CREW FROM INBOUND FLIGHT",
  "SI DEICING IN PROGRESS",
  "SI LATE BAGS",
  "SI STAND CHANGE",
]

// The same seed gives the same messages.
pub fn messages(seed: Int, count: Size) -> List<Text> {
  var rng = random.new(seed)
  List.filled_by(count, _ => message(edit rng))
}

fn message(edit rng: Rng) -> Text {
  route = routes[rng.below(routes.size)]
  now = rng.between(6 * 60, 22 * 60)
  var text = "MVT {route.flight}/{rng.between(1, 31).zero_pad(2)} "
  match rng.below(4) {
    0 => text.add("{route.destination}\nAA{clock(now)}")
    1 => text.add("{route.origin}\nFUEL ON BOARD {(100 * rng.between(40, 160)).zero_pad(5)} KG")
    else => {
      text.add("{route.origin}\nAD{clock(now)} EA{clock(now + route.minutes)} {route.destination}")
      if rng.chance(0.3) {
        code = delay_codes[rng.below(delay_codes.size)]
        text.add("\nDL {code}/{clock(5 * rng.between(1, 9))}")
      }
    }
  }

  if rng.chance(0.05) { text.add("\n{remarks[rng.below(remarks.size)]}") }
  if rng.chance(0.02) { mistype(edit text, edit rng) }
  text
}

fn mistype(edit text: Text, edit rng: Rng) {
  at = rng.below(text.size)
  text.replace_range(at, at + 1, "{Char('A' + u8(rng.below(26)))}")
}

pub fn clock(minutes: Int) -> Text {
  "{(minutes / 60 % 24).zero_pad(2)}{(minutes % 60).zero_pad(2)}"
}
