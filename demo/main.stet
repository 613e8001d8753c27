// Trains a codec at a control center, and sends a few messages to an outstation.

import codec
import opsgram { Codec }
import ./airline
import ./schedule { Marks, Schedule }
import ./traffic

const examples: List<Text> = [
  "MVT BA117/07 LHR\nAD1015 EA1755 JFK\nDL 93/0015",
  "MVT BA0011/07 LHR\nFUEL ON BOARD 06400 KG",
  "MVT EI152/07 DUB\nAD1O15\nDL 81/0005",
]

fn main() {
  center = Codec.train(airline.grammar(), traffic.messages(1, 2000))

  // The outstation has the same grammar, and is given the saved model once.
  outstation = Codec.load(airline.grammar(), center.save())

  for message in examples {
    packet = center.encode(message)
    received = outstation.decode(packet, max_size: 4096)

    Console.print("{message.size} bytes travel as {packet.size}: {codec.hex(packet)}")
    for line in outstation.classify(received) {
      Console.print("  {if line.form is none { "plain " } else { "parsed" }}  {line.text}")
    }
  }

  show_schedule()
}

const timetable = Schedule { flights: 300, airports: 100 }

fn scheduled_codec(marks: Marks) -> Codec {
  Codec.train(timetable.grammar(marks), timetable.messages(1, 50 * timetable.flights))
}

fn mean_size(sender: Codec) -> F64 {
  messages = timetable.messages(2, 10 * timetable.flights)
  F64(messages.sum(message => sender.encode(message).size)) / F64(messages.size)
}

// With `field` and `given`, a flight's usual airports and times cost next to nothing.
fn show_schedule() {
  marked = scheduled_codec(:both)
  before = mean_size(scheduled_codec(:unmarked))
  after = mean_size(marked)
  saving = 100.0 * (1.0 - after / before)
  Console.print("\nWith {timetable.flights} flights, a message takes {before.to_fixed(2)} bytes.")
  Console.print("Given its flight, it takes {after.to_fixed(2)}, or {saving.to_fixed(0)}% less.")

  for found in marked.fields("BA17 A19\nAD0626 EA0743 A22") {
    Console.print("  line {found.line} sets {found.name} to {found.text}")
  }
}
