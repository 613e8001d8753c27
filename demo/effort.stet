// The limits that README.md promises, a way to hold a codec to them, and patterns that strain them.
// hard_lines.stet uses these with real time, and tests/effort.tests with counted steps.

import opsgram { Codec, Field, Grammar }
import tasks
import opsgram/pattern { Pattern, field, given, names, one_of, repeat, sequence, text }

// What a call may take on a line of up to 250 bytes. Larger work gets more time, but no more
// memory.
pub const promised_time = 1s
const promised_memory = 256 << 20

pub fn limits(cpu: Duration) -> tasks.Limits {
  tasks.Limits { cpu: :total(cpu), memory: promised_memory }
}

// Gives each call the limits to itself, and fails if one goes over them.
pub data Runner { cpu: Duration = promised_time, slowest_call: Duration = 0s }

// The form that each of a message's lines took, and the fields that they set.
pub data Outcome { forms: List<Size?>, fields: List<Field> }

pub fn Runner.train(edit self, forms: [Pattern], samples: [Text]) -> Codec {
  grammar = Grammar.new(forms)
  @call(() => Codec.train(grammar, samples))
}

// Puts a message through `encode`, `decode`, `classify` and `fields`.
pub fn Runner.send(edit self, codec: Codec, message: Str) -> Outcome {
  packet = @call(() => codec.encode(message))
  if @call(() => codec.decode(packet)) != message { panic("a message didn't come back") }
  forms = @call(() => codec.classify(message).map(line => line.form))
  fields = @call(() => codec.fields(message))
  Outcome { forms, fields }
}

fn Runner.call<R: Copy + Owned, E: Copy>(edit self, work: concurrent fn() -> R fails E) -> R {
  started = Clock.monotonic()
  returned = tasks.isolated(limits: limits(@cpu), work)
  @slowest_call = max(@slowest_call, Clock.monotonic() - started)
  returned
}

pub fn run_of_as(count: Size) -> Text { "A".repeat(count) }

// This can share out a run of As in very many ways.
pub fn nest_of_as(depth: Size) -> Pattern {
  var nest = text("A")
  for _ in 0..depth { nest = repeat(one_of([text("A"), nest]), 1, 30) }
  nest
}

pub fn then_one_or_two_bs(first: Pattern) -> Pattern { sequence([first, repeat(text("B"), 1, 2)]) }

// From 249 As down to none.
pub fn names_of_every_length() -> Pattern { names(List.filled_by(250, i => run_of_as(249 - i))) }

// So many copies of a part that can be empty, and then an A.
pub fn round_of(copies: Size, part: Pattern) -> Pattern {
  sequence(List.filled(copies, part) + [text("A")])
}

// A key, and then rounds of 90 lists that are given it. Each list has "", "N1", "N2" and so on.
pub fn long_lists_given(key: Pattern, list_size: Size) -> Grammar {
  list = names(List.filled_by(list_size, i => if i == 0 { "" } else { "N{i}" }))
  Grammar.new([sequence([field("k", key), given("k", repeat(round_of(90, list), 1))])])
}
