// Turns choices back into their message, by asking for each of them in turn.
//
// Only `replay` knows which question each choice answers. Training, encoding and decoding all go
// through it, so they can't disagree about that.

part transcript

import ./choices { end_of_plain_line }
import ./grammar {
  Ending, FieldId, Grammar, Number, digit_contexts, ending_site, first_form, is_sound,
  is_verbatim_site, kind_site, no_line, plain_byte_site, plain_line, round_contexts,
  verbatim_byte_site,
}
import ./parser { another_round, stop_repeating }

// Asks for one of a site's options, of which only those from `first` to `last` are possible here.
pub data Question { site: Size, context: Size = 0, first: Size = 0, last: Size }

pub fn Question.has_one_answer(self) -> Bool { @first == @last }

pub spec fn Question.fits(self, grammar: Grammar) -> Bool {
  @site < grammar.sites.size and @first <= @last < grammar.sites[@site].options
}

// The last two bytes of a plain line so far.
pub type RecentBytes { both: u16 = 0 }

pub fn RecentBytes.new() -> RecentBytes { RecentBytes {} }
pub fn RecentBytes.push(edit self, byte: u8) { @both = (@both <<% 8) | byte }

pub fn RecentBytes.next_question(self) -> Question {
  Question { site: plain_byte_site, context: @both, last: 255 }
}

// Where a replay gets its choices from. It's also told of each field, as that ends.
internal trait Answerer {
  type Failure

  spec answers(self) -> [Answer]
  spec settings(self) -> [Setting]

  // It may be asked the next question.
  spec is_ready(self, _grammar: Grammar) -> Bool { true }

  // It has no answer to the next question.
  spec is_stuck(self, _grammar: Grammar) -> Bool { false }

  answer(edit self, grammar: Grammar, question: Question) -> Size fails Self.Failure
    proved require @is_ready(grammar),
      @transcript(grammar).is_valid(),
      @transcript(grammar).asks(question),
      @transcript(grammar).settings() == @settings()
    claim if succeeds {
      question.first <= result <= question.last and @is_ready(grammar)
    }
    claim if succeeds {
      @answers() == (old self).answers() + [Answer { question, option: result }]
    }
    claim if fails { @is_stuck(grammar) and @answers() == (old self).answers() }
    claim @settings() == (old self).settings()

  set_field(edit self, grammar: Grammar, field: FieldId, text: [u8])
    proved require @is_ready(grammar), field < grammar.field_names.size
    claim @is_ready(grammar) and @answers() == (old self).answers()
    claim @settings() == (old self).settings() + [Setting { field, text }]
}

pub spec fn Answerer.transcript(self, grammar: Grammar) -> Transcript {
  Transcript { grammar, answers: @answers() }
}

spec fn has_reached(source: any Answerer, grammar: Grammar, progress: Progress) -> Bool {
  transcript = source.transcript(grammar)
  source.is_ready(grammar) and transcript.is_valid() and transcript.progress() == progress
}

// The same line, once a replay has written this much and told its source of the fields so far.
spec fn Progress.as_of(self, message: [u8], source: any Answerer) -> Progress {
  Progress { ..self, stage: :kind, message, settings: source.settings() }
}

pub spec fn has_outgrown(source: any Answerer, grammar: Grammar, max_size: Int) -> Bool {
  source.is_ready(grammar)
    and source.transcript(grammar).is_valid()
    and source.transcript(grammar).message().size > max_size
}

// The message has more bytes than its caller allows.
pub data TooLong {}

// Most messages fit in this many bytes, so they needn't grow as they're built.
const usual_message_size = 64

// Builds a message by asking for each of its choices in turn.
internal fn replay(grammar: Grammar, max_size: Size, edit source: any Answerer) -> List<u8> {
  proved require source.is_ready(grammar), source.answers().is_empty(), source.settings().is_empty()
  claim if succeeds { result.size <= max_size }
  claim if succeeds {
    source.is_ready(grammar) and source.transcript(grammar).tells(result)
  }

  claim if succeeds { source.settings() == source.transcript(grammar).settings() }

  claim if fails TooLong(_) {
    has_outgrown(source, grammar, max_size)
  } else if fails {
    source.is_stuck(grammar)
  }

  var message = List<u8>(), kind: Size = no_line, ending = Ending.missing
  message.reserve(usual_message_size)
  loop {
    spec settings = source.settings()

    invariant has_reached(source, grammar, Progress { message, settings, kind, ending })
    invariant message.size <= max_size
    decreases max_size - message.size

    kind = source.answer(grammar, Question {
      site: kind_site,
      context: kind,
      last: first_form + grammar.forms.size - 1,
    })

    if kind == no_line { return message }
    if kind == plain_line {
      replay_plain_line(grammar, edit message, max_size, edit source)
    } else {
      replay_form(grammar, kind - first_form, edit message, max_size, edit source)
    }

    context = kind * Ending.all.size + Int(ending)
    ending = Ending.all[
      source.answer(grammar, Question { site: ending_site, context, last: Ending.all.size - 1 })
    ]
    message.extend(ending.spelling)
    if message.size > max_size { fail TooLong {} }
    if ending is :missing { return message }
  }
}

fn replay_plain_line(
  grammar: Grammar,
  edit message: List<u8>,
  max_size: Size,
  edit source: any Answerer,
) {
  spec line = (old source).transcript(grammar).progress()

  proved require has_reached(source, grammar, Progress { ..line, stage: :is_verbatim, message })
  proved require source.settings() == line.settings
  claim source.settings() == line.settings
  claim if succeeds {
    has_reached(source, grammar, Progress { ..line, stage: :ending, message })
  }

  claim message.size >= old message.size
  claim if fails TooLong(_) {
    has_outgrown(source, grammar, max_size)
  } else if fails {
    source.is_stuck(grammar)
  }

  is_verbatim = source.answer(grammar, Question { site: is_verbatim_site, last: 1 }) == 1
  verbatim_byte = Question { site: verbatim_byte_site, last: 255 }
  var recent = RecentBytes.new()
  while message.size <= max_size {
    invariant has_reached(source, grammar, Progress {
      ..line,
      stage: :plain_byte(is_verbatim, recent),
      message,
    })

    invariant source.settings() == line.settings

    byte =
      u8(source.answer(grammar, if is_verbatim { verbatim_byte } else { recent.next_question() }))
    if byte == end_of_plain_line { return }
    message.push(byte)
    recent.push(byte)
  }

  fail TooLong {}
}

fn replay_form(
  grammar: Grammar,
  form: Size,
  edit message: List<u8>,
  max_size: Size,
  edit source: any Answerer,
) {
  spec line = (old source).transcript(grammar).progress().as_of(old message, old source)

  proved require form < grammar.forms.size
  proved require has_reached(source, grammar, line.walk(grammar, Place {
    node: grammar.forms[form],
  }))

  claim if succeeds {
    has_reached(source, grammar, line.as_of(message, source).at(:ending))
  }

  claim message.size >= old message.size
  claim if fails TooLong(_) {
    has_outgrown(source, grammar, max_size)
  } else if fails {
    source.is_stuck(grammar)
  }

  // `rounds` has how many rounds each open repeat has made, and `starts` has where each open field
  // began in the message. The innermost ones are last.
  var node = grammar.forms[form], rounds = List<Size>(), starts = List<Int>()
  while message.size <= max_size {
    spec place = Place { node, rounds, starts }

    invariant node < grammar.nodes.size and rounds.size == grammar.nesting[node].depth
    invariant starts.size == grammar.nesting[node].open_fields
    invariant every start in starts { 0 <= start <= message.size }
    invariant has_reached(source, grammar, line.as_of(message, source).walk(grammar, place))
    invariant message.size >= old message.size

    // Each round writes a byte, so their count can't overflow.
    invariant every made in rounds { made <= message.size + Int(place.must_write(grammar)) }
    decreases (max_size + 1 - message.size, place.levels_to_go(grammar), node)

    node = match grammar.nodes[node] {
      :end_of_line => return
      :wording(wording) => {
        message.extend(wording.text)
        wording.next
      }
      :branch(branch) => {
        branch.targets[
          source.answer(grammar, Question { site: branch.site, last: branch.targets.size - 1 })
        ]
      }
      :names(names) => {
        message.extend(
          names.list[
            source.answer(grammar, Question { site: names.site, last: names.list.size - 1 })
          ]
        )
        names.next
      }
      :number(number) => {
        replay_number(grammar, number, edit message, edit source)
        number.next
      }
      :start_repeat(repeat) => {
        rounds.push(0)
        repeat.next
      }
      :repeat(repeat) => {
        prove grammar.nesting[repeat.next].depth >= 0 by {
          prove is_sound(grammar.nodes[repeat.next], repeat.next, grammar.nesting, grammar.sites)
        }

        made = rounds.pop() else never
        choice = source.answer(grammar, Question {
          site: repeat.site,
          context: min(made, round_contexts - 1),
          first: if repeat.times.max == made { stop_repeating } else { another_round },
          last: if made < repeat.times.min { another_round } else { stop_repeating },
        })

        if choice == stop_repeating {
          repeat.next
        } else {
          rounds.push(made + 1)
          repeat.body
        }
      }
      :start_field(start) => {
        starts.push(message.size)
        start.next
      }
      :end_field(end) => {
        start = starts.pop() else never
        source.set_field(grammar, end.field, message[start..])
        end.next
      }
    }
  }

  fail TooLong {}
}

// Only the digits that keep the number in its range are offered, so no room is spent on the others.
fn replay_number(
  grammar: Grammar,
  number: Number,
  edit message: List<u8>,
  edit source: any Answerer,
) {
  spec start = (old source).transcript(grammar).progress()
  spec next = Place { ..start.place(), node: number.next }

  proved require has_reached(source, grammar, Progress { ..start, message })
  proved require start.stage is :node(place)
    and identical(grammar.nodes.get(place.node), some(:number(number)))
  proved require source.settings() == start.settings
  claim source.settings() == start.settings
  claim if succeeds {
    message.size > old message.size
      and has_reached(
        source,
        grammar,
        Progress { ..start, stage: :kind, message }.walk(grammar, next),
      )
  }

  claim message.size >= old message.size
  claim if fails { source.is_stuck(grammar) }

  extra_width =
    source.answer(grammar, Question { site: number.site, last: number.digits_by_width.size - 1 })
  var value = 0
  places = number.digits_by_width[extra_width]
  for done, place in places {
    spec spelling = Spelling { left: places[done..], value, next }

    invariant has_reached(
      source,
      grammar,
      Progress { ..start, stage: :kind, message }.spell(grammar, spelling),
    )
    invariant if done == 0 {
      value == 0
    } else {
      places[done - 1].low <= value <= places[done - 1].high
    }

    invariant message.size == old message.size + done and source.settings() == start.settings

    // Without this, the search for `decode`'s proof of no panics gets lost.
    prove 0 <= place.low and 0 <= value * 10 <= place.high
    digit = source.answer(grammar, Question {
      site: place.site,
      context: value % digit_contexts,
      first: max(place.low - value * 10, 0),
      last: min(place.high - value * 10, 9),
    })

    message.push('0' + u8(digit))
    value = value * 10 + digit
  }
}
