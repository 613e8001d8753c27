// What this folder's tests share. They all use the package just as a caller would.

import codec { from_hex, hex }
import opsgram { Block, Codec, Grammar }
import opsgram/pattern { Pattern, digits, names, number, sequence, text }
import ../demo/schedule { Marks, Schedule }

pub const timetable = Schedule { flights: 200, airports: 100 }

// A line with the flight, and then lines that are given it.
pub fn flight_then(line: Pattern, marks: Marks) -> Grammar {
  Grammar.new([
    sequence([text("BA"), marks.as_field("flight", number(1, 9999))]),
    marks.as_given("flight", line),
  ])
}

// The two ends of a link. One was trained, and the other loaded what it saved.
pub data Link { sender: Codec, receiver: Codec }

pub fn Link.new(grammar: Grammar, samples: [Text]) -> Link {
  sender = Codec.train(grammar, samples)
  receiver = Codec.load(grammar, sender.save())
  Link { sender, receiver }
}

// Returns the message's packet, which the other end has to read as that message.
pub fn Link.send(self, message: Str, block: Block = 1) -> List<u8> {
  packet = @sender.encode(message, block)
  expect @receiver.decode(packet, block: block) == message
  packet
}

pub fn mean_size(grammar: Grammar, samples: [Text], messages: [Text]) -> F64 {
  link = Link.new(grammar, samples)
  F64(messages.sum(message => link.send(message).size)) / F64(messages.size)
}

// Each message has to make its packet, which is in hex, and be read back from it.
pub fn expect_packets(codec: Codec, packets: [(Str, Str)]) {
  for (message, packet) in packets {
    expect hex(codec.encode(message)) == packet
    expect codec.decode(bytes_of(packet)) == message
  }
}

pub fn bytes_of(hex_digits: Str) -> List<u8> { from_hex(hex_digits) else panic("it's all hex") }

// The grammar, samples and message of README.md's first example.
pub fn example_grammar() -> Grammar {
  time = sequence([digits(2, 0, 23), digits(2, 0, 59)])
  Grammar.new([
    sequence([text("DEPARTED "), names(["LHR", "JFK", "SIN"]), text(" AT "), time]),
    sequence([text("FUEL "), number(0, 99_999), text(" KG")]),
  ])
}

pub const example_samples: List<Text> = [
  "DEPARTED LHR AT 0915\nFUEL 06400 KG",
  "DEPARTED JFK AT 1840\nFUEL 07100 KG",
]

pub const departure = "DEPARTED LHR AT 0705\nFUEL 05200 KG"

pub fn example_codec() -> Codec { Codec.train(example_grammar(), example_samples) }
