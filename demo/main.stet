// Trains a codec at a control center, and sends a few messages to an outstation.

import codec
import opsgram { Codec }
import ./airline
import ./traffic

const examples: List<Text> = [
  "MVT BA117/07 LHR\nAD1015 EA1755 JFK\nDL 93/0015",
  "MVT BA0011/07 LHR\nFUEL ON BOARD 06400 KG",
  "MVT EI152/07 DUB\nAD1O15\nDL 81/0005",
]

fn main() {
  center = Codec.train(airline.grammar(), traffic.messages(1, 2000))

  // The outstation has the same grammar, and is given the saved model once.
  outstation = Codec.load(airline.grammar(), center.save())

  for message in examples {
    packet = center.encode(message)
    received = outstation.decode(packet, max_size: 4096)

    Console.print("{message.size} bytes travel as {packet.size}: {codec.hex(packet)}")
    for line in outstation.classify(received) {
      Console.print("  {if line.form is none { "plain " } else { "parsed" }}  {line.text}")
    }
  }
}
