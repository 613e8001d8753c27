import random
import ../pattern { Pattern, digits, field, given, names, number, one_of, repeat, sequence, text }
import ./census { Census }
import ./model { Model }

fn airports() -> Grammar { Grammar.new([names(["LHR", "JFK"])]) }

fn routes() -> Grammar {
  Grammar.new([given("stop", field("stop", names(["LHR", "JFK"])))])
}

fn with_checksum(contents: [u8]) -> List<u8> { contents + crc.crc32(0, contents).le_bytes() }

test "counts come back, and any damage is noticed" {
  grammar = if each(true, false) { airports() } else { routes() }
  counts = Census.of(grammar, ["LHR\nJFK", "LHR", "LGW"]).counts
  saved = write(grammar, counts)
  expect read(grammar, saved) == counts

  for at in 0..saved.size {
    var changed = copy saved
    changed[at] ^= 0x10
    for damaged in [changed[..], saved[..at]] {
      if at < 4 {
        expect read(grammar, damaged) fails :not_a_model
      } else {
        expect read(grammar, damaged) fails :damaged
      }
    }
  }
}

test "a model is refused by every other grammar" {
  a = text("A")
  patterns = [
    a,
    text("B"),
    names(["A", "BC"]),
    names(["AB", "C"]),
    names(["BC", "A"]),
    one_of([a, a]),
    sequence([a, a]),
    repeat(a),
    repeat(a, 1),
    repeat(a, 0, 0),
    number(10, 98),
    number(10, 99),
    number(11, 99),
    digits(2, 10, 99),
    field("x", a),
    field("y", a),
    field("x", sequence([a, a])),
    sequence([field("x", a), a]),
    sequence([a, field("x", a)]),
    field("x", field("x", a)),
    field("x", given("x", a)),
    given("x", field("x", a)),
    given("x", field("x", field("y", a))),
    given("y", field("x", field("y", a))),
  ]

  grammars = patterns.map(pattern => Grammar.new([pattern]))
  for i, trained in grammars {
    saved = write(trained, Census.of(trained, []).counts)
    for j, other in grammars {
      if i != j { expect read(other, saved) fails :other_grammar }
    }
  }
}

// The other end would decode every packet, but write the wrong word.
test "a model is refused if one byte changes anywhere in a large grammar" (seed: Int) {
  var rng = random.new(seed)
  words = List.filled_by(100, i => "{i}".pad_end(40, '.'))
  var changed = copy words
  at = rng.below(40)
  changed[rng.below(words.size)].replace_range(at, at + 1, "X")

  depth = rng.below(20)
  others = grammars_of(changed, depth)
  for i, trained in grammars_of(words, depth) {
    counts = Census.of(trained, []).counts
    expect read(others[i], write(trained, counts)) fails :other_grammar
    expect checksum(others[i], counts) != checksum(trained, counts)
  }
}

// One grammar has the words as its forms, and the others have them in each kind of list.
fn grammars_of(words: [Text], depth: Int) -> List<Grammar> {
  texts = words.map(word => text(word))
  var lists = [sequence(texts), one_of(texts), names(words)]
  for edit list in lists {
    for _ in 0..depth { list = repeat(list, 1) }
  }

  [Grammar.new(texts)] + lists.map(list => Grammar.new([list]))
}

// A saved model with a good checksum, whose first site has these rows, options and counts.
fn forged(tallies: [[Int; 3]], extra: [u8] = []) -> List<u8> {
  grammar = airports()
  var out = concat([magic, grammar.digest.le_bytes()])
  leb128.put(edit out, u64(tallies.size))
  for tally in tallies {
    for value in tally { leb128.put(edit out, u64.wrap(value)) }
  }

  out.grow_by(grammar.sites.size - 1, 0)
  with_checksum(out + extra)
}

test "impossible counts are refused even with a good checksum" {
  grammar = airports()
  expect Model.new(grammar, read(grammar, forged([[0, 0, 1], [2, 2, 1 << 55]]))) succeeds
  expect read(grammar, forged([[3, 0, 1]])) fails :damaged
  expect read(grammar, forged([[0, 3, 1]])) fails :damaged
  expect read(grammar, forged([[0, 0, 0]])) fails :damaged
  expect read(grammar, forged([[0, 0, -1]])) fails :damaged
  expect read(grammar, forged([[0, 1, 1], [0, 1, 1]])) fails :damaged
  expect read(grammar, forged([[1, 0, 1], [0, 1, 1]])) fails :damaged
  expect read(grammar, forged([[0, 0, 1 << 55], [0, 1, 1 << 55], [0, 2, 1]])) fails :damaged
  expect read(grammar, forged([], [0])) fails :damaged
  expect read(grammar, with_checksum(magic)) fails :damaged
}

// A model of `routes` with a good checksum, which has one tally by value, at this site.
fn forged_values(values: [Text], site: Size, row_id: Size, option: Size) -> List<u8> {
  var counts = Census.of(routes(), []).counts
  counts.values = values.map(value => copy value.bytes)
  counts.by_value[site] = [Tally { row_id, option, count: 1 }]
  write(routes(), counts)
}

test "impossible values, or counts for them, are refused even with a good checksum" {
  grammar = routes()
  stop = grammar.sites.size - 1
  expect read(grammar, forged_values(["", "LHR"], stop, 1, 1)) succeeds
  expect read(grammar, forged_values(["LHR", ""], stop, 1, 1)) fails :damaged
  expect read(grammar, forged_values(["LHR", "LHR"], stop, 1, 1)) fails :damaged
  expect read(grammar, forged_values(["", "LHR"], stop, 2, 1)) fails :damaged
  expect read(grammar, forged_values(["", "LHR"], stop, 1, 2)) fails :damaged
  expect read(grammar, forged_values(["", "LHR"], 0, 0, 0)) fails :damaged

  // A count of values that the bytes couldn't hold mustn't be believed.
  var endless = concat([magic, grammar.digest.le_bytes()])
  endless.grow_by(grammar.sites.size, 0)
  leb128.put(edit endless, 1 << 50)
  expect read(grammar, with_checksum(endless)) fails :damaged
}
