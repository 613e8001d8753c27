import random

data Step { bounds: List<u32>, symbol: Size }

fn encode(steps: [Step]) -> List<u8> {
  var encoder = Encoder.new()
  for step in steps { encoder.put(Table { stored: step.bounds }, step.symbol) }
  encoder.finish()
}

fn decode(packet: [u8], steps: [Step]) -> List<Size> {
  var decoder = Decoder.new(packet), symbols = List<Size>()
  for step in steps { symbols.push(decoder.next(Table { stored: step.bounds })) }
  decoder.finish(block: 1)
  symbols
}

// The shares range from even to very lopsided, and unlikely symbols are picked as often as others.
fn random_steps(seed: Int, count: Size) -> List<Step> {
  var rng = random.new(seed)
  List.filled_by(count, _ => {
    symbols = 1 + rng.below(6)
    var bounds: List<u32> = [u32(rng.below(100))]
    for i in 0..symbols {
      bounds.push(bounds[i] + 1 + u32(rng.below(1 << rng.below(29))))
    }

    Step { bounds, symbol: rng.below(symbols) }
  })
}

fn even_steps(options: Size, symbols: [Int]) -> List<Step> {
  symbols.map(symbol => Step { bounds: List.filled_by(options + 1, i => u32(i)), symbol })
}

test "packets worked by hand" {
  expect encode([]) == []
  expect encode(even_steps(1, [0, 0, 0])) == []
  expect encode(even_steps(2, [1, 0, 1])) == [0b1010_0000]
  expect encode(even_steps(256, [0, 255, 7, 0])) == [0, 255, 7, 0]

  // 86/256 is the first fraction of one byte in the middle third.
  expect encode(even_steps(3, [1])) == [86]
}

test "a carry runs back through many bytes" {
  // The middle third always holds one half, so the bytes are 7f ff ff… until a symbol is above it.
  steps = even_steps(3, List.filled(25, 1) + [2])
  packet = encode(steps)
  expect packet[..4] == [0x80, 0, 0, 0]
  expect decode(packet, steps) == steps.map(step => step.symbol)
}

test "symbols come back" (seed: Int, count: u8) {
  steps = random_steps(seed, count)
  expect decode(encode(steps), steps) == steps.map(step => step.symbol)
}

test "a packet is within nine bits of its information" (seed: Int, count: u8) {
  steps = random_steps(seed, count)
  var bits = 0.0
  for Step { bounds, symbol } in steps {
    total = bounds[bounds.size - 1] - bounds[0]
    bits += (F64(total) / F64(bounds[symbol + 1] - bounds[symbol])).log2()
  }

  expect F64(8 * encode(steps).size) < bits + 9.01
}

test "a packet that's shorter or longer is refused" (seed: Int, count: u8, extra: u8) {
  steps = random_steps(seed, count % 32)
  packet = encode(steps)
  for size in 0..packet.size { expect decode(packet[..size], steps) fails Damaged {} }
  expect decode(packet + [extra], steps) fails Damaged {}
}

test "bytes are accepted only if the encoder writes them" {
  steps = even_steps(7, [0, 0])
  var accepted = 0
  for byte in 0..256 {
    symbols = decode([u8(byte)], steps) catch Damaged(_) { continue }
    expect encode(even_steps(7, symbols.map(symbol => Int(symbol)))) == [u8(byte)]
    accepted += 1
  }

  expect accepted == 49
}
