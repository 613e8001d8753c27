// The two ends of a link may run different builds. The first build that had their patterns wrote
// these bytes, so don't regenerate them. If they have to change, so must a saved model's version.

import codec { hex }
import opsgram { Codec, Grammar }
import opsgram/pattern {
  digits, field, given, names, number, one_of, optional, repeat, sequence, text,
}
import ./helpers { bytes_of, expect_packets }

// This has every kind of pattern but `field` and `given`.
fn grammar() -> Grammar {
  Grammar.new([
    sequence([text("DEP "), names(["LHR", "JFK", "SIN"]), optional(text(" LATE"))]),
    sequence([text("DL"), repeat(sequence([text(" "), digits(2, 0, 99)]), 1, 3)]),
    sequence([one_of([text("FUEL "), text("UPLIFT ")]), number(5, 1200)]),
  ])
}

const samples: List<Text> = [
  "DEP LHR\r\nFUEL 0640\r\nSI BAGS",
  "DEP LHR LATE\r\nDL 93 81\r\nSI BAGS",
  "DEP JFK\nFUEL 0650\n",
]

const saved_model: Text = "4f504731637f1c1b06000203020301020402030101040001040101060500020601010602"
  + "020b02010d01010e0201010000020008005302534902c2404102c782015302c184014702d38e010a02a092014202c9"
  + "a601200202000001000102020000020001010208010109030102000801000901000201000102010100000000000002"
  + "400001410001020604010605010100060201000002010003020100000228b804cc"

fn loaded() -> Codec { Codec.load(grammar(), bytes_of(saved_model)) }

test "an earlier build's model loads, and is what this build would save" {
  expect loaded().fingerprint() == 3_422_861_352
  expect hex(loaded().save()) == saved_model
  expect hex(Codec.train(grammar(), samples).save()) == saved_model
}

test "an earlier build's packets are read, and are what this build would send" {
  packets = [
    ("", "00"),
    ("\n", "14d7"),
    ("\r\n", "1510"),
    ("DEP LHR", "47"),
    ("DEP LHR\n", "4898"),
    ("DEP LHR\r\n", "523f"),
    ("DEP SIN LATE\r\nDL 93 07 81\nUPLIFT 1200", "b17ee629067b"),
    ("FUEL 5", "eb67"),
    ("FUEL 0005", "efb7ed"),
    // A plain line that's spelled by the learned odds.
    ("SI BAGS", "1de1"),
    ("DEP LHR\r\nSI BAGS\r\nFUEL 0640", "5449791d"),
    // A verbatim line.
    ("東京は雪", "28dae44ba6df913d36ca45adcb686a"),
    ("DEP LHR\r\n東京は雪\r\nFUEL 0640", "54ef968bdd6a683e0223a963f07c9344"),
    // A stray CR.
    ("DEP LHR\r\r\n", "26a92c620031616ec471a8"),
  ]

  expect_packets(loaded(), packets)
  expect_packets(Codec.train(grammar(), samples), packets)
}

const marked_model: Text = "4f50473115676dd902000228020328020601280a002800000001000714010007140100"
  + "0014020000140001140100041402010514010614010001280200001400012802000028000114020100140101140202"
  + "303701370000000000000000000100041402010614e907051402000114e8070114030000140001140101140300001400011401001402010014410114275f3678"

test "a model and packets with fields and givens don't change either" {
  marked = Grammar.new([
    sequence([text("BA"), field("flight", number(1, 99))]),
    given("flight", repeat(sequence([names(["LHR", "JFK"]), number(0, 99)]), 1, 2)),
  ])

  flights: List<Text> = ["BA7\nLHR15", "BA07\nJFK4LHR16"]
  expect hex(Codec.train(marked, flights.repeat(20)).save()) == marked_model

  current = Codec.load(marked, bytes_of(marked_model))
  expect current.fingerprint() == 2_016_829_223
  expect_packets(current, [
    ("BA7\nLHR15", "0c"),
    ("BA07\nJFK4LHR16", "c8"),
    // Choices that are new for the value, a new value, and no value.
    ("BA7\nJFK4LHR16", "7a2376"),
    ("BA8\nLHR15", "7e79"),
    ("LHR15", "fdc9"),
  ])
}

// Each value had only one sample, so training wouldn't trust them today.
test "a model that trusts the repeats within a sample still loads, with the same packets" {
  marked = Grammar.new([
    sequence([text("BA"), field("flight", names(["1", "2"]))]),
    given("flight", names(["LHR", "JFK"])),
  ])

  saved = "4f50473110a55ec10300020202030203030e030601020a00020a010e00000002000001000101020000080001"
    + "0802013101320000000000000200000801010825c1ae54"
  current = Codec.load(marked, bytes_of(saved))
  expect current.fingerprint() == 1_420_738_853
  expect hex(current.save()) == saved
  expect_packets(current, [
    ("BA1" + "\nLHR".repeat(8), "37"),
    ("BA2" + "\nJFK".repeat(8), "a2"),
    ("BA1" + "\nJFK".repeat(8), "5b1e4eb415"),
  ])
}

// README.md warns that such a remark can be read back from these bytes.
test "a plain line is saved as each of its bytes, with the two before it" {
  messages: List<Text> = List.filled(1000, "MVT") + ["SI DOOR CODE 4719"]
  expect hex(Codec.train(Grammar.new([text("MVT")]), messages).save())
    == "4f504731506f6020020001010002e807020300010600e807010000010012005301534901b4403701c3404f01c4"
      + "404f01b9620a01b7683101b16e3901cf86014401c588012001cf88014f01a08a013401a092014401c49e014501cf"
      + "9e015201d29e012001a0a4014301c9a6012001823cb29d"
}
