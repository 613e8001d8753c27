import random { Rng }
import tasks
import ./pattern { Pattern, digits, names, number, one_of, optional, repeat, sequence, text }
import ./src/marks { unmarked, with_fields }
import ./src/random_grammars { random_forms, random_message }

fn fuel_codec() -> Codec {
  grammar = Grammar.new([
    sequence([text("FUEL "), number(0, 99_999), text(" KG")]),
    sequence([text("DEP "), names(["LHR", "JFK"]), text(" "), digits(2, 0, 23), digits(2, 0, 59)]),
  ])

  Codec.train(grammar, List.filled_by(50, i => "DEP LHR 09{i.zero_pad(2)}\nFUEL {50 + i}00 KG"))
}

fn random_codec(edit rng: Rng, forms: [Pattern]) -> Codec {
  count = rng.below(8)
  Codec.train(Grammar.new(forms), List.filled_by(count, _ => random_message(edit rng, forms)))
}

test "leading zeros, typing mistakes and line endings all come back" {
  codec = fuel_codec()
  messages = [
    "",
    "\n",
    "\r",
    "\r\n\n\r\r\n",
    "FUEL 0 KG",
    "FUEL 00000 KG",
    "FUEL 00420 KG\n",
    "FUEL 000420 KG",
    "FEUL 420 KG",
    "FUEL 420 KG ",
    "fuel 42O kg",
    "DEP LHR 2400",
    "DEP JFK 0005\r\nZürich ✈\u{0}\nFUEL 1 KG\r",
  ]

  for message in messages { expect codec.decode(codec.encode(message)) == message }
}

test "every message comes back, whatever the grammar and samples" (seed: Int, noise: Text) {
  var rng = random.new(seed)
  forms = random_forms(edit rng)
  codec = random_codec(edit rng, forms)
  for _ in 0..5 {
    message = random_message(edit rng, forms) + noise + random_message(edit rng, forms)
    expect codec.decode(codec.encode(message)) == message
  }
}

test "fixed wording doesn't change a packet" (amount: u16) {
  bare = Codec.train(Grammar.new([number(0, 99_999)]), ["5200", "800"])
  wording = "FUEL ON BOARD ".repeat(20)
  grammar = Grammar.new([sequence([text(wording), number(0, 99_999)])])
  wordy = Codec.train(grammar, ["{wording}5200", "{wording}800"])
  expect wordy.encode("{wording}{amount}") == bare.encode("{amount}")
}

test "fields alone don't change a packet" (seed: Int) {
  var rng = random.new(seed)
  forms = random_forms(edit rng).map(unmarked)
  messages = List.filled_by(12, _ => random_message(edit rng, forms))
  bare = Codec.train(Grammar.new(forms), messages[..8])
  named = Codec.train(Grammar.new(with_fields(edit rng, forms)), messages[..8])
  for message in messages { expect named.encode(message) == bare.encode(message) }
}

test "the earliest alternative is sent even where a later one would be cheaper" {
  grammar = Grammar.new([one_of([digits(9, 0, 999_999_999), repeat(text("7"), 9, 10)])])
  codec = Codec.train(grammar, List.filled(20, "7".repeat(10)))
  expect codec.encode("7".repeat(10)).size == 1
  expect codec.encode("7".repeat(9)).size == 5
}

test "an irregular line adds only its own cost to a message" {
  codec = fuel_codec()
  half = "DEP LHR 0915\nFUEL 5200 KG\n".repeat(10)
  typo = "FEUL 52OO\n"
  expect codec.encode(half + typo + half).size
    <= codec.encode(half + half).size + codec.encode(typo).size
}

test "plain text shrinks if it's like the samples', and hardly grows if it isn't" (noise: Text) {
  remark = "SI AWAITING CREW FROM INBOUND FLIGHT"
  codec = Codec.train(Grammar.new([text("MVT")]), List.filled(50, "MVT\n{remark}"))
  expect codec.encode("MVT\n{remark}").size <= 2

  strange = noise.replace("\n", "") + "東京は雪".repeat(10)
  packet = codec.encode("MVT\n{strange}")
  expect packet.size <= strange.size + 4
  expect codec.decode(packet) == "MVT\n{strange}"
}

test "a packet that's cut short or added to is refused" (seed: Int, extra: u8) {
  var rng = random.new(seed)
  forms = random_forms(edit rng)
  codec = random_codec(edit rng, forms)
  packet = codec.encode(random_message(edit rng, forms))
  for size in 0..packet.size { expect codec.decode(packet[..size]) fails :damaged }
  expect codec.decode(packet + [extra]) fails :damaged
}

test "a block only adds the fewest zeros that fill it" (seed: Int, block: Block) {
  var rng = random.new(seed)
  forms = random_forms(edit rng)
  codec = random_codec(edit rng, forms)
  message = random_message(edit rng, forms)
  var filled = codec.encode(message)
  while filled.size % block != 0 { filled.push(0) }
  expect codec.encode(message, block) == filled
}

test "a filled packet comes back, but not if it's cut short or added to" (seed: Int, block: Block) {
  var rng = random.new(seed)
  forms = random_forms(edit rng)
  codec = random_codec(edit rng, forms)
  message = random_message(edit rng, forms)
  packet = codec.encode(message, block)
  expect codec.decode(packet, message.size, block) == message

  for size in 0..packet.size {
    expect codec.decode(packet[..size], block: block) fails :damaged
  }

  for added in [[0], List.filled(block, u8(0)), rng.bytes(block)] {
    expect codec.decode(packet + added, block: block) fails :damaged
  }
}

test "a spoiled packet is damaged if its message is within the limit" (seed: Int, block: Block) {
  var rng = random.new(seed)
  forms = random_forms(edit rng)
  codec = random_codec(edit rng, forms)
  message = random_message(edit rng, forms)
  packet = codec.encode(message, block)
  wrongly_filled = codec.encode(message) + [1] + rng.bytes(rng.below(block))

  for max_size in [message.size, message.size + rng.below(20)] {
    for size in 0..packet.size {
      expect codec.decode(packet[..size], max_size, block) fails :damaged
    }

    expect codec.decode(packet + rng.bytes(block), max_size, block) fails :damaged
    expect codec.decode(wrongly_filled, max_size, block) fails :damaged
  }
}

test "a cut packet isn't read as the start of a huge message, even with no limit" {
  forms = [sequence([text("B"), digits(4, 0, 9999)]), repeat(text("A"), 1 << 50)]
  codec =
    Codec.train(Grammar.new(if each(true, false) { forms } else { forms.reversed() }), ["B0000"])
  limits = tasks.Limits { cpu: :total(1s), memory: 16 << 20 }
  for code in 0..100 {
    packet = codec.encode("B{code.zero_pad(4)}")
    for size in 0..packet.size {
      expect tasks.isolated(
        limits: limits,
        () => codec.decode(packet[..size]),
      ) fails DecodeError.damaged
    }
  }
}

test "of all the starts of any bytes, at most one is a packet" (seed: Int) {
  var rng = random.new(seed)
  forms = random_forms(edit rng)
  codec = random_codec(edit rng, forms)
  for noise in [rng.bytes(24), List.filled(24, u8(0)), List.filled(24, u8(255))] {
    var accepted = 0
    for size in 0..=noise.size {
      _ = codec.decode(noise[..size]) catch :damaged { continue }
      accepted += 1
    }

    expect accepted <= 1
  }
}

test "decoding stops at the caller's limit" {
  codec = fuel_codec()
  packet = codec.encode("FUEL 5200 KG\n")
  expect codec.decode(packet, 13) == "FUEL 5200 KG\n"
  expect codec.decode(packet, 12) fails :longer_than(12)
  expect "{DecodeError.longer_than(12)}" == "the message is longer than max_size, which is 12 bytes"

  // The limit has to stop a line while it's being built.
  endless = Codec.train(Grammar.new([repeat(text("A"), 1 << 50)]), [])
  expect endless.decode([0xf0], 100) fails :longer_than(100)
}

test "a loaded codec makes and reads the same packets" (seed: Int) {
  var rng = random.new(seed)
  forms = random_forms(edit rng)
  sender = random_codec(edit rng, forms)
  receiver = Codec.load(Grammar.new(forms), sender.save())
  message = random_message(edit rng, forms)
  expect receiver.fingerprint() == sender.fingerprint()
  expect receiver.encode(message) == sender.encode(message)
  expect receiver.decode(sender.encode(message)) == message
}

test "a fingerprint depends on the samples, but not on their order" {
  grammar = Grammar.new([number(0, 99)])
  fingerprint = Codec.train(grammar, ["1", "22", "X"]).fingerprint()
  expect Codec.train(grammar, ["X", "22", "1"]).fingerprint() == fingerprint
  expect Codec.train(grammar, ["1", "23", "X"]).fingerprint() != fingerprint
}

test "only the irregular lines of a message are plain" {
  expect fuel_codec().classify("DEP JFK 0005\r\nFEUL 1 KG\n\nFUEL 01 KG\n") == [
    Line { text: "DEP JFK 0005", form: 1 },
    Line { text: "FEUL 1 KG", form: none },
    Line { text: "", form: none },
    Line { text: "FUEL 01 KG", form: 0 },
  ]
}

test "CR CR LF isn't a line ending, but a form can take the first CR" {
  grammar = Grammar.new([text("MVT"), sequence([text("FUEL"), optional(text("\r"))])])
  message = "MVT\r\r\nFUEL\r\r\n"
  for codec in [Codec.train(grammar, []), Codec.train(grammar, [message])] {
    expect codec.classify(message).map(line => line.form) == [none, 1]
    expect codec.decode(codec.encode(message)) == message
  }
}

test "a packet that isn't UTF-8 text is damaged" {
  // With no forms or samples, a plain line is two bits, and then its bytes as they are.
  codec = Codec.train(Grammar.new([]), [])
  expect codec.decode([0b10_011111, 0b11_000010, 0b10_000000]) == "\u{7f}"
  expect codec.decode([0b10_100000, 0b00_000010, 0b10_000000]) fails :damaged
}

test "a refusal says what's wrong" {
  expect "{DecodeError.damaged}" == "the packet is damaged, or was made by another codec"
  expect "{LoadError.damaged}" == "the saved model is damaged"
  expect "{LoadError.other_grammar}" == "the model was trained with another grammar"
  expect "{LoadError.not_a_model}".starts_with("this isn't a saved model")
}
