// Times the codec on ordinary traffic, and on inputs that are large or awkward.

import opsgram { Codec, Grammar }
import opsgram/pattern { names, number, optional, repeat, sequence, text }
import ./airline
import ./traffic

fn measure(title: Str, grammar: Grammar, samples: [Text], messages: [Text]) {
  started = Clock.monotonic()
  codec = Codec.train(grammar, samples)
  trained = Clock.monotonic()
  packets = messages.map(message => codec.encode(message))
  encoded = Clock.monotonic()
  for i, packet in packets {
    if codec.decode(packet) != messages[i] { panic("a message didn't come back") }
  }

  decoded = Clock.monotonic()
  before = messages.sum(message => message.size).with_commas()
  after = packets.sum(packet => packet.size).with_commas()
  Console.print("{title}: {before} bytes travel as {after}")
  Console.print(
    "  train {trained - started}, encode {encoded - trained}, decode {decoded - encoded}"
  )
}

fn main() {
  grammar = airline.grammar()
  samples = traffic.messages(1, 100_000)
  messages = traffic.messages(2, 1_000_000)
  measure("a million messages", grammar, samples, messages)
  measure("100,000 as one message", grammar, samples, [messages[..100_000].join("\n")])
  measure(
    "100,000 that don't parse",
    grammar,
    samples,
    messages[..100_000].map(message => message.lower_ascii()),
  )

  codes = List.filled_by(50_000, i => "N{i}")
  measure("50,000 names", Grammar.new([names(codes)]), codes, codes)

  forms = List.filled_by(1000, i => sequence([text("F{i} "), number(0, 9999)]))
  lines = List.filled_by(50_000, i => "F{i % 1000} {i % 7919}\nF{i % 997} 1")
  measure("1,000 forms", Grammar.new(forms), lines, lines)

  words = Grammar.new([repeat(sequence([repeat(text("A"), 1), optional(text(" "))]))])
  line = "A".repeat(1_000_000)
  measure("an ambiguous line that parses", words, [], [line])
  measure("the same with a typo at its end", words, [], [line + "!"])

  bounded = Grammar.new([repeat(repeat(text("A"), 1, 100), 1, 100)])
  measure("a line that's just too long for nested repeats", bounded, [], ["A".repeat(10_001)])
}
