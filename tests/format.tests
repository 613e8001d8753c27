// The two ends of a link may run different builds. Earlier builds gave these bytes and answers, so
// don't regenerate them. If a packet or a model has to change, so must a saved model's version.

import codec { hex }
import opsgram { Codec, Grammar }
import opsgram/pattern {
  digits, field, given, names, number, one_of, optional, repeat, sequence, text,
}
import ../demo/schedule { Marks }
import ./helpers {
  Link, bytes_of, departure, example_codec, example_grammar, example_samples, expect_packets,
  flight_then, timetable,
}

// This has every kind of pattern but `field` and `given`.
fn grammar() -> Grammar {
  Grammar.new([
    sequence([text("DEP "), names(["LHR", "JFK", "SIN"]), optional(text(" LATE"))]),
    sequence([text("DL"), repeat(sequence([text(" "), digits(2, 0, 99)]), 1, 3)]),
    sequence([one_of([text("FUEL "), text("UPLIFT ")]), number(5, 1200)]),
  ])
}

const samples: List<Text> = [
  "DEP LHR\r\nFUEL 0640\r\nSI BAGS",
  "DEP LHR LATE\r\nDL 93 81\r\nSI BAGS",
  "DEP JFK\nFUEL 0650\n",
]

const saved_model: Text = "4f504731637f1c1b06000203020301020402030101040001040101060500020601010602"
  + "020b02010d01010e0201010000020008005302534902c2404102c782015302c184014702d38e010a02a092014202c9"
  + "a601200202000001000102020000020001010208010109030102000801000901000201000102010100000000000002"
  + "400001410001020604010605010100060201000002010003020100000228b804cc"

fn loaded() -> Codec { Codec.load(grammar(), bytes_of(saved_model)) }

test "an earlier build's model loads, and is what this build would save" {
  expect loaded().fingerprint() == 3_422_861_352
  expect hex(loaded().save()) == saved_model
  expect hex(Codec.train(grammar(), samples).save()) == saved_model
}

test "an earlier build's packets are read, and are what this build would send" {
  packets = [
    ("", "00"),
    ("\n", "14d7"),
    ("\r\n", "1510"),
    ("DEP LHR", "47"),
    ("DEP LHR\n", "4898"),
    ("DEP LHR\r\n", "523f"),
    ("DEP SIN LATE\r\nDL 93 07 81\nUPLIFT 1200", "b17ee629067b"),
    ("FUEL 5", "eb67"),
    ("FUEL 0005", "efb7ed"),
    // A plain line that's spelled by the learned odds.
    ("SI BAGS", "1de1"),
    ("DEP LHR\r\nSI BAGS\r\nFUEL 0640", "5449791d"),
    // A verbatim line.
    ("東京は雪", "28dae44ba6df913d36ca45adcb686a"),
    ("DEP LHR\r\n東京は雪\r\nFUEL 0640", "54ef968bdd6a683e0223a963f07c9344"),
    // A stray CR.
    ("DEP LHR\r\r\n", "26a92c620031616ec471a8"),
  ]

  expect_packets(loaded(), packets)
  expect_packets(Codec.train(grammar(), samples), packets)
}

const marked_model: Text = "4f50473115676dd902000228020328020601280a002800000001000714010007140100"
  + "0014020000140001140100041402010514010614010001280200001400012802000028000114020100140101140202"
  + "303701370000000000000000000100041402010614e907051402000114e8070114030000140001140101140300001400011401001402010014410114275f3678"

test "a model and packets with fields and givens don't change either" {
  marked = Grammar.new([
    sequence([text("BA"), field("flight", number(1, 99))]),
    given("flight", repeat(sequence([names(["LHR", "JFK"]), number(0, 99)]), 1, 2)),
  ])

  flights: List<Text> = ["BA7\nLHR15", "BA07\nJFK4LHR16"]
  expect hex(Codec.train(marked, flights.repeat(20)).save()) == marked_model

  current = Codec.load(marked, bytes_of(marked_model))
  expect current.fingerprint() == 2_016_829_223
  expect_packets(current, [
    ("BA7\nLHR15", "0c"),
    ("BA07\nJFK4LHR16", "c8"),
    // Choices that are new for the value, a new value, and no value.
    ("BA7\nJFK4LHR16", "7a2376"),
    ("BA8\nLHR15", "7e79"),
    ("LHR15", "fdc9"),
  ])
}

// Each value had only one sample, so training wouldn't trust them today.
test "a model that trusts the repeats within a sample still loads, with the same packets" {
  marked = Grammar.new([
    sequence([text("BA"), field("flight", names(["1", "2"]))]),
    given("flight", names(["LHR", "JFK"])),
  ])

  saved = "4f50473110a55ec10300020202030203030e030601020a00020a010e00000002000001000101020000080001"
    + "0802013101320000000000000200000801010825c1ae54"
  current = Codec.load(marked, bytes_of(saved))
  expect current.fingerprint() == 1_420_738_853
  expect hex(current.save()) == saved
  expect_packets(current, [
    ("BA1" + "\nLHR".repeat(8), "37"),
    ("BA2" + "\nJFK".repeat(8), "a2"),
    ("BA1" + "\nJFK".repeat(8), "5b1e4eb415"),
  ])
}

fn four_lines(flight: Int, airport: Int) -> Text {
  "BA{flight}" + "\n{timetable.airport(airport)}".repeat(4)
}

// Each of 40 flights has five samples, and only the first `steady` flights keep to one airport.
fn five_samples_each(steady: Size) -> List<Text> {
  List.filled_by(5 * 40, i => {
    (flight, day) = (1 + i / 5, i % 5)
    four_lines(flight, 7 * flight + if flight <= steady { 0 } else { 13 * day })
  })
}

// Each of 40 flights has one sample, and the first `copied` flights have a second that's the same.
fn one_sample_each(copied: Size) -> List<Text> {
  List.filled_by(40 + copied, i => four_lines(1 + i % 40, 7 * (1 + i % 40)))
}

// The saved model's size and fingerprint, and the packets of the first flight and the last.
fn what_training_trusts(marks: Marks, flights: [Text]) -> (Size, u32, Text, Text) {
  link = Link.new(flight_then(timetable.any_airport(), marks), flights)
  first = link.send("BA1\nA07\nA07\nA07\nA07")
  last = link.send("BA40\nA80\nA80\nA80\nA80")
  (link.sender.save().size, link.sender.fingerprint(), hex(first), hex(last))
}

test what_training_trusts {
  :both, five_samples_each(steady: 40) => (561, 819_261_442, "03ef", "f692")
  :both, five_samples_each(steady: 3)  => (630, 3_894_831_031, "03f2", "f6ad05c1bc")
  :both, five_samples_each(steady: 0)  => (621, 3_343_572_348, "00ffc4356c", "f6ad08189a")
  :both, one_sample_each(copied: 1)    => (434, 1_529_590_537, "0107f8f1", "eb4301ddf3")
  :both, one_sample_each(copied: 20)   => (556, 1_893_728_759, "04a0", "f12a")
}

test "where no flight keeps to its airport, the packets are those of an unmarked grammar" {
  (_, _, first, last) = what_training_trusts(:unmarked, five_samples_each(steady: 0))
  expect first == "00ffc4356c" and last == "f6ad08189a"
}

fn with_cr_lf(message: Str) -> Text { message.replace("\n", "\r\n") + "\r\n" }

test "line endings cost more if the samples didn't have them" {
  expect_packets(example_codec(), [
    (departure, "1970cf"),
    ("{departure}\n", "1970d34a"),
    (with_cr_lf(departure), "19738b9a2c"),
  ])

  retrained = Codec.train(example_grammar(), example_samples.map(sample => with_cr_lf(sample)))
  expect_packets(retrained, [(with_cr_lf(departure), "3a173e")])
}

test "a CR alone doesn't end a line" {
  link = Link.new(example_grammar(), example_samples)
  message = departure.replace("\n", "\r")
  expect link.sender.classify(message).map(line => line.form) == [none]
  expect link.send(message).size == 37
}

// README.md warns of this.
test "a packet has no checksum, so a changed one can be another message" {
  codec = example_codec()
  expect codec.decode(bytes_of("1971cf")) == "DEPARTED LHR AT 0705\nFUEL 07500 KG"
  expect codec.decode(bytes_of("09129633"), block: 4) == "DEPARTED LHR AT 0001\nFUEL 11500 KG"
  expect codec.decode(bytes_of("09000000"), block: 4) == "DEPARTED LHR AT 0000"
  expect codec.decode(bytes_of("09")) fails :damaged
}

test "a saved model is refused with anything after it, or with another version" {
  saved = example_codec().save()
  expect Codec.load(example_grammar(), saved + [0]) fails :damaged
  expect Codec.load(example_grammar(), saved + saved) fails :damaged
  expect Codec.load(example_grammar(), concat(["OPG2", saved[4..]])) fails :not_a_model
}

// README.md warns that such a remark can be read back from these bytes.
test "a plain line is saved as each of its bytes, with the two before it" {
  messages: List<Text> = List.filled(1000, "MVT") + ["SI DOOR CODE 4719"]
  expect hex(Codec.train(Grammar.new([text("MVT")]), messages).save())
    == "4f504731506f6020020001010002e807020300010600e807010000010012005301534901b4403701c3404f01c4"
      + "404f01b9620a01b7683101b16e3901cf86014401c588012001cf88014f01a08a013401a092014401c49e014501cf"
      + "9e015201d29e012001a0a4014301c9a6012001823cb29d"
}
