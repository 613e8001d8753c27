// Messages that make one choice several times, as a load message names its airport on each line.

import opsgram { Codec, Grammar }
import random { Rng }
import opsgram/pattern {
  Pattern, digits, field, given, names, number, one_of, repeat, sequence, text,
}
import ./helpers { mean_size }

fn airport(number: Int) -> Text { "A{(number % 100).zero_pad(2)}" }

fn load_grammar(is_marked: Bool) -> Grammar {
  flight = number(1, 9999)
  load = sequence([names(List.filled_by(100, i => airport(i))), text(" "), digits(3, 0, 999)])
  if not is_marked { return Grammar.new([sequence([text("BA"), flight]), load]) }
  Grammar.new([sequence([text("BA"), field("flight", flight)]), given("flight", load)])
}

// Flights 1 to 200 take turns. Each of a message's `airports` has a line, with a random weight.
fn loads(seed: Int, count: Size, airports: fn(edit Rng, Int) -> List<Int>) -> List<Text> {
  var rng = random.new(seed), messages = List<Text>()
  for i in 0..count {
    flight = 1 + i % 200
    var message = "BA{flight}"
    for one in airports(edit rng, flight) {
      message.add("\n{airport(one)} {rng.below(1000).zero_pad(3)}")
    }

    messages.push(message)
  }

  messages
}

// The mean size of 1,000 fresh load messages, with so many samples of each flight.
fn load_size(is_marked: Bool, samples: Size, airports: fn(edit Rng, Int) -> List<Int>) -> F64 {
  mean_size(load_grammar(is_marked), loads(1, 200 * samples, airports), loads(2, 1000, airports))
}

test "an airport that its flight doesn't predict does next to no harm on any number of lines" {
  samples = each(5, 50)
  lines = each(2, 4, 8)
  marked = load_size(true, samples, (edit rng, _) => List.filled(lines, rng.below(100)))
  unmarked = load_size(false, samples, (edit rng, _) => List.filled(lines, rng.below(100)))
  expect marked <= unmarked + 0.25
}

test "airports that a flight keeps to cost next to nothing, even in unequal shares" {
  samples = each(5, 50)
  expect load_size(true, samples, (edit _, n) => List.filled(4, 7 * n)) <= 7.25
  expect load_size(true, samples, (edit _, n) => List.filled(7, 7 * n) + [13 * n + 1]) <= 13.25
}

// Some ways for a message to make the choices of `part` again and again, given its key.
type Layout = line_each | rounds | key_on_each_line

// Messages that have one of `keys` keys, and then one of `options` words several times over.
data Traffic { layout: Layout, part: Pattern, options: Size, keys: Size, most_repeats: Size }

fn Traffic.random(edit rng: Rng) -> Traffic {
  options = [2, 10, 100, 500][rng.below(4)]
  words = List.filled_by(options, i => word(i))
  parts = [names(words), one_of(words.map(one => text(one))), digits(3, 0, options - 1)]
  Traffic {
    layout: Layout.all[rng.below(Layout.all.size)],
    part: parts[rng.below(parts.size)],
    options,
    keys: rng.between(40, 80),
    most_repeats: [2, 4, 16][rng.below(3)],
  }
}

fn word(number: Int) -> Text { number.zero_pad(3) }

fn Traffic.grammar(self, is_marked: Bool) -> Grammar {
  key = sequence([text("K"), field("key", digits(3, 0, 999))])
  part = if is_marked { given("key", @part) } else { @part }
  match @layout {
    :line_each => Grammar.new([key, part])
    :rounds => Grammar.new([sequence([key, repeat(part)])])
    :key_on_each_line => Grammar.new([sequence([key, part])])
  }
}

// The keys take turns. Those below `steady` always have their own word, and the rest any at all.
fn Traffic.messages(self, edit rng: Rng, count: Size, steady: Size) -> List<Text> {
  List.filled_by(count, i => {
    key = i % @keys
    chosen = word(if key < steady { key % @options } else { rng.below(@options) })
    repeats = rng.between(@most_repeats / 2, @most_repeats)
    match @layout {
      :line_each => "K{word(key)}" + "\n{chosen}".repeat(repeats)
      :rounds => "K{word(key)}" + chosen.repeat(repeats)
      :key_on_each_line => "K{word(key)}{chosen}\n".repeat(repeats)
    }
  })
}

// The seeds are fixed, since a few samples will now and then agree by chance.
test "a key that predicts nothing does next to no harm, whatever is repeated" {
  var rng = random.new(each(0..100))
  traffic = Traffic.random(edit rng)

  // Each key may have just one sample, or a few of them may have a second.
  count = traffic.keys * [1, 1, 2, 5, 20][rng.below(5)] + rng.below(4)
  samples = traffic.messages(edit rng, count, steady: 0)
  messages = traffic.messages(edit rng, 200, steady: 0)
  expect mean_size(traffic.grammar(true), samples, messages)
    <= mean_size(traffic.grammar(false), samples, messages) + 0.25
}

test "keys whose samples agree keep their saving, however few of the others' do" {
  var rng = random.new(each(0..30))
  words = names(List.filled_by(100, i => word(i)))
  traffic = Traffic { ..Traffic.random(edit rng), part: words, options: 100 }
  steady = rng.between(1, traffic.keys)
  samples = traffic.messages(edit rng, 20 * traffic.keys, steady)

  // The words cost next to nothing, just as if every key kept to its own.
  ideal = traffic.messages(edit rng, 20 * traffic.keys, steady: traffic.keys)
  messages = Traffic { ..traffic, keys: steady }.messages(edit rng, 200, steady)
  grammar = traffic.grammar(true)
  expect mean_size(grammar, samples, messages) <= mean_size(grammar, ideal, messages) + 0.25
}

test "what's trusted doesn't depend on the samples' order" (seed: Int) {
  var rng = random.new(seed)
  traffic = Traffic.random(edit rng)
  steady = rng.below(traffic.keys)
  var samples = traffic.messages(edit rng, 3 * traffic.keys, steady)
  grammar = traffic.grammar(true)
  saved = Codec.train(grammar, samples).save()
  rng.shuffle(edit samples)
  expect Codec.train(grammar, samples).save() == saved
}
