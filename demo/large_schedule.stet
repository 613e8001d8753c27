// Times a large schedule, and fails if training or loading takes more than README.md allows.

import opsgram { Codec }
import tasks
import ./effort
import ./schedule { Schedule }

const limits = effort.limits(cpu: 10s)

fn measure(title: Str, irregular: F64) {
  large = Schedule { flights: 3000, airports: 1000 }
  grammar = large.grammar(:both)
  samples = large.messages(1, 150_000, irregular)
  messages = large.messages(2, 30_000, irregular)

  started = Clock.monotonic()
  sender = tasks.isolated(limits: limits, () => Codec.train(grammar, samples))
  trained = Clock.monotonic()
  saved = sender.save()
  receiver = tasks.isolated(limits: limits, () => Codec.load(grammar, saved))
  loaded = Clock.monotonic()
  packets = messages.map(message => sender.encode(message))
  encoded = Clock.monotonic()
  if packets.map(packet => receiver.decode(packet)) != messages {
    panic("a message didn't come back")
  }

  sent = packets.sum(packet => packet.size).with_commas()
  Console.print(
    "{title}: 30,000 messages take {sent} bytes, and the model {saved.size.with_commas()}"
  )
  Console.print("  train {trained - started}, load {loaded - trained}, encode {encoded - loaded}")
}

fn main() {
  measure("on schedule", irregular: 0.0)
  measure("on random routes", irregular: 1.0)
}
