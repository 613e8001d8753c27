// How far training trusts a `given` when messages make one choice several times, as a load message
// names its airport on each line.

import opsgram { Codec, Grammar }
import random { Rng }
import opsgram/pattern { Pattern, digits, names, one_of, repeat, sequence, text }
import ../demo/schedule { Marks }
import ./helpers { flight_then, mean_size, timetable }

// The flights take turns. Each of a message's `airports` has a line, with a random weight.
fn loads(seed: Int, count: Size, airports: fn(edit Rng, Int) -> List<Int>) -> List<Text> {
  var rng = random.new(seed), messages = List<Text>()
  for i in 0..count {
    flight = 1 + i % timetable.flights
    var message = "BA{flight}"
    for one in airports(edit rng, flight) {
      message.add("\n{timetable.airport(one)} {rng.below(1000).zero_pad(3)}")
    }

    messages.push(message)
  }

  messages
}

// The mean size of 1,000 fresh load messages, with so many samples of each flight.
fn load_size(marks: Marks, samples: Size, airports: fn(edit Rng, Int) -> List<Int>) -> F64 {
  load = sequence([timetable.any_airport(), text(" "), digits(3, 0, 999)])
  count = timetable.flights * samples
  mean_size(flight_then(load, marks), loads(1, count, airports), loads(2, 1000, airports))
}

test "an airport that its flight doesn't predict does next to no harm on any number of lines" {
  samples = each(5, 50)
  lines = each(2, 4, 8)
  marked = load_size(:both, samples, (edit rng, _) => List.filled(lines, rng.below(100)))
  unmarked = load_size(:unmarked, samples, (edit rng, _) => List.filled(lines, rng.below(100)))
  expect marked <= unmarked + 0.25
}

test "airports that a flight keeps to cost next to nothing, even in unequal shares" {
  samples = each(5, 50)
  expect load_size(:both, samples, (edit _, n) => List.filled(4, 7 * n)) <= 7.25
  expect load_size(:both, samples, (edit _, n) => List.filled(7, 7 * n) + [13 * n + 1]) <= 13.25
}

// Some ways for a message to make the choices of `part` again and again, given its key.
type Layout = line_each | rounds | key_on_each_line

// Messages that have one of `keys` keys, and then one of `options` words several times over.
data Traffic { layout: Layout, part: Pattern, options: Size, keys: Size, most_repeats: Size }

fn Traffic.random(edit rng: Rng) -> Traffic {
  options = [2, 10, 100, 500][rng.below(4)]
  words = List.filled_by(options, i => word(i))
  parts = [names(words), one_of(words.map(one => text(one))), digits(3, 0, options - 1)]
  Traffic {
    layout: Layout.all[rng.below(Layout.all.size)],
    part: parts[rng.below(parts.size)],
    options,
    keys: rng.between(40, 80),
    most_repeats: [2, 4, 16][rng.below(3)],
  }
}

fn word(number: Int) -> Text { number.zero_pad(3) }

fn Traffic.grammar(self, marks: Marks) -> Grammar {
  key = sequence([text("K"), marks.as_field("key", digits(3, 0, 999))])
  part = marks.as_given("key", @part)
  match @layout {
    :line_each => Grammar.new([key, part])
    :rounds => Grammar.new([sequence([key, repeat(part)])])
    :key_on_each_line => Grammar.new([sequence([key, part])])
  }
}

// The keys take turns. Those below `steady` always have their own word, and the rest any at all.
fn Traffic.messages(self, edit rng: Rng, count: Size, steady: Size) -> List<Text> {
  List.filled_by(count, i => {
    key = i % @keys
    chosen = word(if key < steady { key % @options } else { rng.below(@options) })
    repeats = rng.between(@most_repeats / 2, @most_repeats)
    match @layout {
      :line_each => "K{word(key)}" + "\n{chosen}".repeat(repeats)
      :rounds => "K{word(key)}" + chosen.repeat(repeats)
      :key_on_each_line => "K{word(key)}{chosen}\n".repeat(repeats)
    }
  })
}

// The seeds are fixed, since a few samples will now and then agree by chance.
test "a key that predicts nothing does next to no harm, whatever is repeated" {
  var rng = random.new(each(0..100))
  traffic = Traffic.random(edit rng)

  // Each key may have just one sample, or a few of them may have a second.
  count = traffic.keys * [1, 1, 2, 5, 20][rng.below(5)] + rng.below(4)
  samples = traffic.messages(edit rng, count, steady: 0)
  messages = traffic.messages(edit rng, 200, steady: 0)
  expect mean_size(traffic.grammar(:both), samples, messages)
    <= mean_size(traffic.grammar(:field_only), samples, messages) + 0.25
}

test "keys whose samples agree keep their saving, however few of the others' do" {
  var rng = random.new(each(0..30))
  words = names(List.filled_by(100, i => word(i)))
  traffic = Traffic { ..Traffic.random(edit rng), part: words, options: 100 }
  steady = rng.between(1, traffic.keys)
  samples = traffic.messages(edit rng, 20 * traffic.keys, steady)

  // The words cost next to nothing, just as if every key kept to its own.
  ideal = traffic.messages(edit rng, 20 * traffic.keys, steady: traffic.keys)
  messages = Traffic { ..traffic, keys: steady }.messages(edit rng, 200, steady)
  grammar = traffic.grammar(:both)
  expect mean_size(grammar, samples, messages) <= mean_size(grammar, ideal, messages) + 0.25
}

test "what's trusted doesn't depend on the samples' order" (seed: Int) {
  var rng = random.new(seed)
  traffic = Traffic.random(edit rng)
  steady = rng.below(traffic.keys)
  var samples = traffic.messages(edit rng, 3 * traffic.keys, steady)
  grammar = traffic.grammar(:both)
  saved = Codec.train(grammar, samples).save()
  rng.shuffle(edit samples)
  expect Codec.train(grammar, samples).save() == saved
}
