# Reviews
Each is of the commit that it names. The four bugs below have since been mended, in the code or in
README.md.

## 2027-01-08, of 9e8c212
One bug, in which a refusal gives the wrong reason. No message that arrived whole was lost or
changed, and nothing panicked. Packets are in hex, and use the codec of README.md's first example.

### Bug: a packet that was cut short can be reported as too long
**Input.** "DEPARTED LHR AT 0705" has 20 bytes, and its packet is `19 6a`. Drop the last byte, and
call `decode([0x19], max_size: 20)`.

**Right answer.** `:damaged`. README.md says that a packet that's cut short "fails with `:damaged`,
and not `:longer_than`, if its message is within `max_size`".

**What it did.** It failed with `:longer_than`, as it does with a `max_size` of 25 or 28, or with
`block: 4`. So a receiver that asks again for damaged packets, and drops long ones, would drop a good
message.

Likewise, "DEPARTED LHR AT 0031\nFUEL 12100 KG" (34 bytes) is `0a 3b 37 5d`, and `0a 3b 37` is
`:longer_than` with a `max_size` of 40. Of 10,747 cuts of such messages, 286 got that answer with a
limit of 34, 73 with 40, and none with 64, 128 or 4,096.

### Gaps for the owner to decide
1. **Can a link cut a packet short, and then fill out its block with zeros?** That can be read as
   another message, with no warning. With a block of 4, "DEPARTED LHR AT 0001\nFUEL 11500 KG" is
   `09 12 96 33`, and `09 00 00 00` decodes as "DEPARTED LHR AT 0000". With a block of 8, 1,341 of
   10,730 such packets were misread. They're valid packets, so only a check on the link can tell.
2. **Does every link check its frames?** Packets have no checksum, and 3% of 120,536 with one flipped
   bit decoded. `19 70 cf` says "FUEL 05200 KG", and `19 71 cf` says "FUEL 07500 KG".
3. **Can a link add blocks of zeros?** With a block of 4, `19 70 cf 00 00 00 00 00` is `:damaged`,
   though the ticket has `decode` pass over the zeros. NOTES.md asks this too. And a block of zeros
   by itself decodes as the empty message.
4. **Can the samples hold the same message twice,** as a log with resent messages would? Then a
   `given` that predicts nothing does more than README.md's "next to no harm". Take one sample for
   each of 300 flights, with two random times and one of 60 airports, all given the flight. Fresh
   messages average 5.0 bytes. With a tenth of the samples repeated they take 5.4, with all of them
   twice 5.8, and with 20 copies 7.4. Without `given` they stay at 5.0.
5. **Can lines run to many thousands of bytes?** README.md's advice to leave out a repeat's limits
   doesn't always help. Put `names` of 1 to 10 As inside three levels of `repeat(…, 1)`. To encode
   20,000 As and a "!" takes about 20 s and 360 MB. With names of 1 to 5 As it takes 0.03 s.
6. **Should `decode` have a limit by default?** A codec that was trained on one long repeat put a
   message of 1.2 MB in 42 bytes.

### Tried, with nothing wrong
- 8,140 random grammars and 101,000 lines, against a parser that was written apart from this one.
  They had ties, nested repeats with limits, numbers up to the largest Int, empty names, NUL and
  non-ASCII text. Every form and field agreed, and the messages came back from a loaded codec.
- Every block from 1 to 256, including on packets that end in a zero of their own. Wrong filling,
  added bytes, and a `max_size` of just the message's size.
- 20,000 saved models with a changed byte and a mended checksum, and as many random packets.
- A saved model, its fingerprint and 200,000 packets are the same as in the build before blocks.
- Hard lines of 250 bytes, with 100 patterns and names of 250 lengths, took at most 0.12 s.
  A message of 15.6 MB came back in 0.4 s.
- An irregular line among regular ones cost its own text and at most 4 bytes.

## 2027-01-08, a second review, of 658b940
The code is the same, so the bug and gaps above still stand. This review looked at what messages
cost, at large grammars, and at use from another project. It found three bugs, all in size or time.
Every message came back from the codec that sent it.

### Bug 1: a `given` that predicts nothing adds up to a quarter, if a message repeats a choice
**Input.** `airport` is `names` of "A00" to "A99", and the forms are:
- `sequence([text("BA"), field("flight", number(1, 9999))])`
- `given("flight", sequence([airport, text(" "), digits(3, 0, 999)]))`

Flights 1 to 200 take turns. Each message picks one airport at random, whatever its flight, and has
several lines with that airport and a random weight, as in "BA17\nA42 310\nA42 905". Train on 50
messages of each flight, and average the packets of 1,000 fresh ones.

**Right answer.** About the same as without `given`. README.md says that one that predicts nothing
"does next to no harm", and the ticket on fields allowed 0.25 bytes on a schedule of this size.

**What it did.** It was much the same with another seed, or with 5 samples of each flight.

| Lines with the airport | Bytes without `given` | With it |
|-|-|-|
| 1 | 4.0 | 4.0 |
| 2 | 6.0 | 6.7 |
| 4 | 10.0 | 12.4 |
| 8 | 18.9 | 22.6 |

This is like gap 4 above, but dropping resent messages wouldn't help. With 2 lines or more, all
10,000 samples were different.

### Bug 2: an unusual number costs several bytes over even odds, and not one
**Input.** Take bug 1's first form, and
`given("flight", sequence([text("FUEL "), digits(5, 0, 99_999)]))`. Train on a year of one flight,
which is "BA117\nFUEL 06400" 365 times. That message takes 1 byte. Encode "BA117\nFUEL 12355".

**Right answer.** At most about 4 bytes. README.md says that a choice that the samples never made
with its value "costs at most about a byte more than if all options were equally likely", and one of
100,000 takes 2.1 bytes. With those 100,000 numbers written as `names`, the packet has 3.

**What it did.** It took 7 bytes, `fb 24 af 96 23 42 6b`, and as many without `given`. A codec with
no samples takes 5. The promise does hold if each digit counts as a choice, but README.md doesn't say
so, and the ticket on fields lists "numbers with their widths" among the choices.

### Bug 3: long lists inside a `given` break the limit of a second for 250 bytes
**Input,** which is contrived. `big` is `names` of "" and "N1" to "N99999". `round` is a `sequence` of
90 `big`s and `text("A")`. The only form has 97 patterns, and is
`sequence([field("k", text("K")), given("k", repeat(round, 1))])`. Train on the line of "K" and 249
As, and encode it.

**Right answer.** At most a second, by rule 7 of NOTES.md. README.md says that a list "can be very
long", and the ticket on fields says that the limits on hard lines hold with the new patterns.

**What it did.** `encode` took 3.6 to 4.7 s, and `decode` as long. With lists of 50,000, `encode` took
1.3 s, and without `given`, 5 ms or less. README.md gives this cost for each choice, but makes no
exception to the limit. A likelier line, a route of 40 out of 250,000 waypoints, takes 19 ms with
`given` and 0.04 ms without.

### More gaps for the owner to decide
7. **Do the samples end their lines just as the link does?** The demo's schedule of 300 flights,
   trained with LF between lines and none at the end, averages 2.0 bytes. The same messages take 4.9
   with a final LF, and 6.0 with CR LF after each line. With CR alone between lines, a whole
   message is one plain line, and 27 bytes become 30.
8. **Are saved models kept as private as the samples?** README.md only says that they hold fields'
   texts, but plain lines can be pieced together from them too. Among 1,000 of the demo's samples I
   put "SI PAX J.OKONKWO DIABETIC" once. Starting from "J.", the saved bytes gave "J.OKONKWO D" as
   one of two readings.
9. **Could anyone choose a grammar's wording on purpose?** A model for `[text("plumless")]` loads with
   `[text("buckeroo")]`, has the same fingerprint, and decodes the one word as the other. Those are a
   known collision of CRC-32. By chance it's one in 4 billion.

### Tried, with nothing wrong
- `stet add` into a new program with `must only panic explicitly`, which built, ran, and was proved
  in 34 s. From there: `Block.of` on 0 and 257, the errors' texts, an empty packet, a saved model cut
  at every byte, and one written twice.
- 20,000 messages with `field` and `given`, through one codec by `tasks.map`. They made the same
  packets as in turn, and all came back.
- Two flights in one message, with a typing mistake in the second one's first line. Its next line
  still parses, and the message costs no more on average than without `given`.
- 10,000 forms trained in 1.6 s and 419 MB, 100,000 lines of random Unicode in 1.1 s, and 150,000
  samples that each had their own value in 1.9 s and 327 MB.
- Remarks of 20,000 bytes in repeats of words, at their limit, a word over it and with a typing
  mistake, took at most 17 ms. A number 10,000 digits wide came back.
- `one_of` nested 100,000 deep works. A million deep uses up the stack, as README.md warns.
