# Notes

## Open questions
None.

## Rules that must always hold
1. Every message comes back character for character, with its leading zeros, typing mistakes and
   line endings.
2. When several alternatives parse, the earliest declared one is chosen, however hard it is to find.
   The parser never gives up, and no grammar is refused for being hard to parse.
3. An irregular line never forces the other lines of its message into plain text.
4. Fixed wording costs nothing, and an ordinary message takes only a few bytes.
5. A packet that was cut short, or has bytes added to its end, is refused and never misread. If its
   message is within `max_size`, it's always `:damaged`, and never `:longer_than`.
6. No message or packet crashes or hangs the codec.
7. With a grammar of up to 100 patterns, a line of up to 250 bytes takes at most a second and 256 MB
   in `encode`, `train`, `classify` or `fields`, however its repeats are nested and limited, and
   however long its lists are. So does its packet in `decode`. That's apart from making the codec's
   own tables. On longer lines, a further level of nesting never multiplies the work.
8. From the same grammar and samples, a later build makes the same saved model, fingerprint and
   packets as today's. Every build loads the models that the others saved, and codes with them alike.
9. `field` and `given` change only what a message costs, and never whether or how a line parses.
   `field` alone changes no packet. A `given` that predicts nothing does next to no harm, however
   often a message repeats a choice, unless its samples are copies or happen to agree.
10. No field's value passes from one message or sample to another, so each packet stands alone.
11. With a `block`, a packet is the usual one and then the fewest zeros that make whole blocks. Those
    zeros are part of the packet, and every rule here holds whatever the block. The block belongs to
    the link, and is no part of a codec, its saved model or its fingerprint.

## Other rules
- Matching is exact. A change of case, a space at the end or a stray CR makes a line irregular.
- A blank line is irregular unless a form matches it. A message's last line ending doesn't start one.
- The order in which forms follow each other is never enforced.
- With `repeat(repeat(text("A"), 1), 4000)`, a line of 4,000 or 3,999 As takes at most 5 seconds and
  256 MB.
- Numbers have no sign, and a range below zero is refused. Write the sign as `optional(text("-"))`.
- A grammar is also refused if it has an empty range or list of options, a width too narrow for its
  range, a line feed in its wording, or a repeat whose limits cross or whose part can be empty. Where
  several forms are wrong, the earliest is reported.
- One choice can have at most 3 billion options, since their shares have to fit in 32 bits.
  `Grammar.new` panics beyond that.
- A grammar with no forms and a codec with no samples both work. So does any choice that the samples
  never made.
- A message is UTF-8 text, and a packet that decodes to anything else is damaged.
- `decode` stops as soon as a message is over `max_size`, so that's `:longer_than` even if the
  packet's filling is wrong too.
- A field's name can be any text but the empty one, and names are compared exactly.
- A `given` may come before its `field`, and is accepted even if no line could ever set that field.
- A value is remembered even if only one sample had it, but if no two samples share a value, a `given`
  saves nothing. Where samples repeat a choice, and most values don't predict it, a value keeps its
  saving only if its own samples agree by more than chance would explain. That takes about three of
  them if the choice has 100 options.
