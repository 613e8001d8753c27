// The claims allow a parser that misses a reading, and the random grammars are all small. These
// tests try long lists and large numbers.

import opsgram { Codec, Grammar }
import random { Rng }
import opsgram/pattern { digits, names, number, one_of, text }

fn codes(count: Size) -> List<Text> { List.filled_by(count, i => "N{i}") }

test "each of many forms is found, and not its later copy" {
  lines = codes(300)
  codec = Codec.train(Grammar.new((lines + lines).map(line => text(line))), [])
  for form, line in lines {
    expect codec.classify(line)[0].form == form
    expect codec.decode(codec.encode(line)) == line
  }
}

test "each of many alternatives or names is sent as a choice" {
  few = codes(300)
  many = codes(70_000)
  for (form, lines) in [(one_of(few.map(line => text(line))), few), (names(many), many)] {
    codec = Codec.train(Grammar.new([form]), [])
    for line in lines {
      packet = codec.encode(line)
      expect packet.size <= 3
      expect codec.decode(packet) == line
    }
  }
}

// A number of any length, which is often next to a power of ten or to the largest Int.
fn edge_number(edit rng: Rng) -> Int {
  power = 10.pow(rng.below(19))
  match rng.below(4) {
    0 => Int.max_value() - rng.below(12)
    1 => power + rng.between(-1, 1)
    else => rng.below(power)
  }
}

test "a number of any size parses just when it's in its range and width" (seed: Int) {
  var rng = random.new(seed)
  a = edge_number(edit rng)
  b = edge_number(edit rng)
  (low, high) = (min(a, b), max(a, b))
  is_fixed = rng.chance(0.5)
  width = "{high}".size + if is_fixed { rng.below(3) } else { 0 }
  form = if is_fixed { digits(width, low, high) } else { number(low, high) }
  codec = Codec.train(Grammar.new([form]), [low.zero_pad(width), high.zero_pad(width)])

  for middle in [low, high, edge_number(edit rng)] {
    for step in [-1, 0, 1] {
      value = i128(middle) + step
      for padded_to in [1, width - 1, width, width + 1] {
        line = "{value}".pad_start(padded_to, '0')
        has_its_width = if is_fixed { line.size == width } else { line.size <= width }
        expect (codec.classify(line)[0].form == 0) == (has_its_width and low <= value <= high)
        expect codec.decode(codec.encode(line)) == line
      }
    }
  }
}
