// Turns a message into a list of choices, and choices back into a message.
//
// Each line is a choice of its kind, then its own choices, and then a choice of its ending. A plain
// line's own choices are whether it's verbatim, and then its bytes, followed by a line feed.
// Training never makes a line verbatim, so a verbatim byte always costs exactly a byte.
//
// Only `replay` knows which question each choice answers. Training, encoding and decoding all go
// through it, so they can't disagree about that.

part transcript

import ./grammar {
  Ending, FieldId, Grammar, Number, digit_contexts, ending_site, first_form, is_sound,
  is_verbatim_site, kind_site, no_line, plain_byte_site, plain_line, round_contexts,
  verbatim_byte_site,
}
import ./parser { Parser, another_round, parse_alone, stop_repeating }

// Asks for one of a site's options, of which only those from `first` to `last` are possible here.
pub data Question { site: Size, context: Size = 0, first: Size = 0, last: Size }

pub fn Question.has_one_answer(self) -> Bool { @first == @last }

pub spec fn Question.fits(self, grammar: Grammar) -> Bool {
  @site < grammar.sites.size and @first <= @last < grammar.sites[@site].options
}

// A line as it stands in its message, before it's parsed.
pub data RawLine { text: Str, ending: Ending }

// Splits off the first line, and returns it with the text after it.
pub fn first_line(text: Str) -> (RawLine, Str) {
  claim result.0.text.bytes + result.0.ending.spelling.bytes + result.1.bytes == text.bytes
  claim not result.0.text.has('\n')
  claim if result.0.ending is :missing { result.1.is_empty() }
  claim if result.0.ending is :lf { not result.0.text.ends_with("\r") }
  claim never panics

  (line, after) = text.cut('\n')
  rest = after else return (RawLine { text: line, ending: :missing }, "")
  if line.strip_suffix("\r") is some(bare) { return (RawLine { text: bare, ending: :cr_lf }, rest) }
  (RawLine { text: line, ending: :lf }, rest)
}

// The choices are those of each of the text's lines in turn, and each line's are its own.
pub spec fn go_line_by_line(choices: [Size], grammar: Grammar, text: Str) -> Bool {
  decreases text.size

  if text.is_empty() { return choices == [no_line] }
  (line, rest) = first_line(text)
  own = of_line(grammar, line, is_verbatim: choices.get(1) == 1)
  if line.ending is :missing { return choices == own }
  own.is_prefix_of(choices) and go_line_by_line(choices[own.size..], grammar, rest)
}

// A line is only plain if it doesn't parse by itself.
spec fn of_line(grammar: Grammar, line: RawLine, is_verbatim: Bool) -> List<Size> {
  ending = Size(Int(line.ending))
  if parse_alone(grammar, line.text) is some(parsed) {
    return [Size(first_form + parsed.form)] + parsed.choices + [ending]
  }

  [Size(plain_line), Size(Int(is_verbatim))]
    + spelled_out(line.text)
    + [Size(end_of_plain_line), ending]
}

spec fn spelled_out(bytes: [u8]) -> List<Size> { bytes.map(byte => Size(byte)) }

// The `is_verbatim` for all but encoding, which alone has a model's odds to decide by.
pub fn never_verbatim(_line: Str) -> Bool { false }

// `is_verbatim` is asked about each line that doesn't parse.
internal fn of_message(grammar: Grammar, message: Str, is_verbatim: fn(Str) -> Bool) -> List<Size> {
  claim go_line_by_line(result, grammar, message)

  var choices = List<Size>(), parser = Parser.new(), rest = message
  while not rest.is_empty() {
    invariant every later: List<Size> {
      if choices.size + later.size <= 1 << 48 and go_line_by_line(later, grammar, rest) {
        go_line_by_line(choices + later, grammar, message)
      }
    }

    (line, after) = first_line(rest)
    spec start = choices.size
    add_line(grammar, line, edit parser, edit choices, is_verbatim)
    spec own = choices[start..]
    prove if line.ending is :missing {
      go_line_by_line(own, grammar, rest)
    } else {
      every later: List<Size> {
        if go_line_by_line(later, grammar, after) { go_line_by_line(own + later, grammar, rest) }
      }
    }

    if line.ending is :missing { return choices }
    rest = after
  }

  choices.push(no_line)
  choices
}

inline fn add_line(
  grammar: Grammar,
  line: RawLine,
  edit parser: Parser,
  edit choices: List<Size>,
  is_verbatim: fn(Str) -> Bool,
) {
  claim choices == old choices + of_line(grammar, line, choices.get(old choices.size + 1) == 1)

  kind_at = choices.size
  choices.push(plain_line)
  if parser.parse(grammar, line.text, edit choices) is some(form) {
    choices[kind_at] = first_form + form
  } else {
    choices.push(Int(is_verbatim(line.text)))
    spec before = choices
    for done, byte in line.text.bytes {
      invariant choices == before + spelled_out(line.text.bytes[..done])

      choices.push(byte)
    }

    choices.push(end_of_plain_line)
  }

  choices.push(Int(line.ending))
}

const end_of_plain_line: u8 = '\n'

// The last two bytes of a plain line so far.
pub type RecentBytes { both: u16 = 0 }

pub fn RecentBytes.new() -> RecentBytes { RecentBytes {} }
pub fn RecentBytes.push(edit self, byte: u8) { @both = (@both <<% 8) | byte }

pub fn RecentBytes.next_question(self) -> Question {
  Question { site: plain_byte_site, context: @both, last: 255 }
}

// Where a replay gets its choices from. It's also told of each field, as that ends.
internal trait Answerer {
  type Failure

  spec answers(self) -> [Answer]
  spec settings(self) -> [Setting]

  // It may be asked the next question.
  spec is_ready(self, _grammar: Grammar) -> Bool { true }

  // It has no answer to the next question.
  spec is_stuck(self, _grammar: Grammar) -> Bool { false }

  answer(edit self, grammar: Grammar, question: Question) -> Size fails Self.Failure
    proved require @is_ready(grammar),
      @transcript(grammar).is_valid(),
      @transcript(grammar).asks(question),
      @transcript(grammar).settings() == @settings()
    claim if succeeds {
      question.first <= result <= question.last and @is_ready(grammar)
    }
    claim if succeeds {
      @answers() == (old self).answers() + [Answer { question, option: result }]
    }
    claim if fails { @is_stuck(grammar) and @answers() == (old self).answers() }
    claim @settings() == (old self).settings()

  set_field(edit self, grammar: Grammar, field: FieldId, text: [u8])
    proved require @is_ready(grammar), field < grammar.field_names.size
    claim @is_ready(grammar) and @answers() == (old self).answers()
    claim @settings() == (old self).settings() + [Setting { field, text }]
}

pub spec fn Answerer.transcript(self, grammar: Grammar) -> Transcript {
  Transcript { grammar, answers: @answers() }
}

spec fn has_reached(source: any Answerer, grammar: Grammar, progress: Progress) -> Bool {
  transcript = source.transcript(grammar)
  source.is_ready(grammar) and transcript.is_valid() and transcript.progress() == progress
}

// The same line, once a replay has written this much and told its source of the fields so far.
spec fn Progress.as_of(self, message: [u8], source: any Answerer) -> Progress {
  Progress { ..self, stage: :kind, message, settings: source.settings() }
}

pub spec fn has_outgrown(source: any Answerer, grammar: Grammar, max_size: Int) -> Bool {
  source.is_ready(grammar)
    and source.transcript(grammar).is_valid()
    and source.transcript(grammar).message().size > max_size
}

// The message has more bytes than its caller allows.
pub data TooLong {}

// Most messages fit in this many bytes, so they needn't grow as they're built.
const usual_message_size = 64

// Builds a message by asking for each of its choices in turn.
internal fn replay(grammar: Grammar, max_size: Size, edit source: any Answerer) -> List<u8> {
  proved require source.is_ready(grammar), source.answers().is_empty(), source.settings().is_empty()
  claim if succeeds { result.size <= max_size }
  claim if succeeds {
    source.is_ready(grammar) and source.transcript(grammar).tells(result)
  }

  claim if succeeds { source.settings() == source.transcript(grammar).settings() }

  claim if fails TooLong(_) {
    has_outgrown(source, grammar, max_size)
  } else if fails {
    source.is_stuck(grammar)
  }

  var message = List<u8>(), kind: Size = no_line, ending = Ending.missing
  message.reserve(usual_message_size)
  loop {
    spec settings = source.settings()

    invariant has_reached(source, grammar, Progress { message, settings, kind, ending })
    invariant message.size <= max_size
    decreases max_size - message.size

    kind = source.answer(grammar, Question {
      site: kind_site,
      context: kind,
      last: first_form + grammar.forms.size - 1,
    })

    if kind == no_line { return message }
    if kind == plain_line {
      replay_plain_line(grammar, edit message, max_size, edit source)
    } else {
      replay_form(grammar, kind - first_form, edit message, max_size, edit source)
    }

    context = kind * Ending.all.size + Int(ending)
    ending = Ending.all[
      source.answer(grammar, Question { site: ending_site, context, last: Ending.all.size - 1 })
    ]
    message.extend(ending.spelling)
    if message.size > max_size { fail TooLong {} }
    if ending is :missing { return message }
  }
}

fn replay_plain_line(
  grammar: Grammar,
  edit message: List<u8>,
  max_size: Size,
  edit source: any Answerer,
) {
  spec line = (old source).transcript(grammar).progress()

  proved require has_reached(source, grammar, Progress { ..line, stage: :is_verbatim, message })
  proved require source.settings() == line.settings
  claim source.settings() == line.settings
  claim if succeeds {
    has_reached(source, grammar, Progress { ..line, stage: :ending, message })
  }

  claim message.size >= old message.size
  claim if fails TooLong(_) {
    has_outgrown(source, grammar, max_size)
  } else if fails {
    source.is_stuck(grammar)
  }

  is_verbatim = source.answer(grammar, Question { site: is_verbatim_site, last: 1 }) == 1
  verbatim_byte = Question { site: verbatim_byte_site, last: 255 }
  var recent = RecentBytes.new()
  while message.size <= max_size {
    invariant has_reached(source, grammar, Progress {
      ..line,
      stage: :plain_byte(is_verbatim, recent),
      message,
    })

    invariant source.settings() == line.settings

    byte =
      u8(source.answer(grammar, if is_verbatim { verbatim_byte } else { recent.next_question() }))
    if byte == end_of_plain_line { return }
    message.push(byte)
    recent.push(byte)
  }

  fail TooLong {}
}

fn replay_form(
  grammar: Grammar,
  form: Size,
  edit message: List<u8>,
  max_size: Size,
  edit source: any Answerer,
) {
  spec line = (old source).transcript(grammar).progress().as_of(old message, old source)

  proved require form < grammar.forms.size
  proved require has_reached(source, grammar, line.walk(grammar, Place {
    node: grammar.forms[form],
  }))

  claim if succeeds {
    has_reached(source, grammar, line.as_of(message, source).at(:ending))
  }

  claim message.size >= old message.size
  claim if fails TooLong(_) {
    has_outgrown(source, grammar, max_size)
  } else if fails {
    source.is_stuck(grammar)
  }

  // `rounds` has how many rounds each open repeat has made, and `starts` has where each open field
  // began in the message. The innermost ones are last.
  var node = grammar.forms[form], rounds = List<Size>(), starts = List<Int>()
  while message.size <= max_size {
    spec place = Place { node, rounds, starts }

    invariant node < grammar.nodes.size and rounds.size == grammar.nesting[node].depth
    invariant starts.size == grammar.nesting[node].open_fields
    invariant every start in starts { 0 <= start <= message.size }
    invariant has_reached(source, grammar, line.as_of(message, source).walk(grammar, place))
    invariant message.size >= old message.size

    // Each round writes a byte, so their count can't overflow.
    invariant every made in rounds { made <= message.size + Int(place.must_write(grammar)) }
    decreases (max_size + 1 - message.size, place.levels_to_go(grammar), node)

    node = match grammar.nodes[node] {
      :end_of_line => return
      :wording(wording) => {
        message.extend(wording.text)
        wording.next
      }
      :branch(branch) => {
        branch.targets[
          source.answer(grammar, Question { site: branch.site, last: branch.targets.size - 1 })
        ]
      }
      :names(names) => {
        message.extend(
          names.list[
            source.answer(grammar, Question { site: names.site, last: names.list.size - 1 })
          ]
        )
        names.next
      }
      :number(number) => {
        replay_number(grammar, number, edit message, edit source)
        number.next
      }
      :start_repeat(repeat) => {
        rounds.push(0)
        repeat.next
      }
      :repeat(repeat) => {
        prove grammar.nesting[repeat.next].depth >= 0 by {
          prove is_sound(grammar.nodes[repeat.next], repeat.next, grammar.nesting, grammar.sites)
        }

        made = rounds.pop() else never
        choice = source.answer(grammar, Question {
          site: repeat.site,
          context: min(made, round_contexts - 1),
          first: if repeat.times.max == made { stop_repeating } else { another_round },
          last: if made < repeat.times.min { another_round } else { stop_repeating },
        })

        if choice == stop_repeating {
          repeat.next
        } else {
          rounds.push(made + 1)
          repeat.body
        }
      }
      :start_field(start) => {
        starts.push(message.size)
        start.next
      }
      :end_field(end) => {
        start = starts.pop() else never
        source.set_field(grammar, end.field, message[start..])
        end.next
      }
    }
  }

  fail TooLong {}
}

// Only the digits that keep the number in its range are offered, so no room is spent on the others.
fn replay_number(
  grammar: Grammar,
  number: Number,
  edit message: List<u8>,
  edit source: any Answerer,
) {
  spec start = (old source).transcript(grammar).progress()
  spec next = Place { ..start.place(), node: number.next }

  proved require has_reached(source, grammar, Progress { ..start, message })
  proved require start.stage is :node(place)
    and identical(grammar.nodes.get(place.node), some(:number(number)))
  proved require source.settings() == start.settings
  claim source.settings() == start.settings
  claim if succeeds {
    message.size > old message.size
      and has_reached(
        source,
        grammar,
        Progress { ..start, stage: :kind, message }.walk(grammar, next),
      )
  }

  claim message.size >= old message.size
  claim if fails { source.is_stuck(grammar) }

  extra_width =
    source.answer(grammar, Question { site: number.site, last: number.digits_by_width.size - 1 })
  var value = 0
  places = number.digits_by_width[extra_width]
  for done, place in places {
    spec spelling = Spelling { left: places[done..], value, next }

    invariant has_reached(
      source,
      grammar,
      Progress { ..start, stage: :kind, message }.spell(grammar, spelling),
    )
    invariant if done == 0 {
      value == 0
    } else {
      places[done - 1].low <= value <= places[done - 1].high
    }

    invariant message.size == old message.size + done and source.settings() == start.settings

    // Without this, the search for `decode`'s proof of no panics gets lost.
    prove 0 <= place.low and 0 <= value * 10 <= place.high
    digit = source.answer(grammar, Question {
      site: place.site,
      context: value % digit_contexts,
      first: max(place.low - value * 10, 0),
      last: min(place.high - value * 10, 9),
    })

    message.push('0' + u8(digit))
    value = value * 10 + digit
  }
}

// Answers with the choices of a message.
pub type Script {
  pub readonly choices: List<Size>,
  answered: Size = 0,
  past_answers: ProofOnly<List<Answer>> = proof_only([]),
  past_settings: ProofOnly<List<Setting>> = proof_only([]),
}
  claim @answered <= @choices.size and options_of(@past_answers) == @choices[..@answered]

pub spec fn options_of(answers: [Answer]) -> List<Size> { answers.map(answer => answer.option) }

internal fn Script.of(grammar: Grammar, message: Str, is_verbatim: fn(Str) -> Bool) -> Script {
  claim result.answers().is_empty() and result.settings().is_empty()
  claim go_line_by_line(result.choices, grammar, message)

  Script { choices: of_message(grammar, message, is_verbatim) }
}

pub Script is Answerer {
  spec fn answers(self) -> [Answer] { @past_answers }
  spec fn settings(self) -> [Setting] { @past_settings }

  inline fn answer(edit self, grammar: Grammar, question: Question) -> Size {
    choice = @choices.get(@answered) else panic("a message had too few choices")
    if not question.first <= choice <= question.last { panic("a choice wasn't among its options") }
    @answered += 1
    @past_answers = proof_only(@past_answers + [Answer { question, option: choice }])
    choice
  }

  inline fn set_field(edit self, grammar: Grammar, field: FieldId, text: [u8]) {
    @past_settings = proof_only(@past_settings + [Setting { field, text }])
  }
}

pub fn Script.finish(self) {
  claim options_of(@answers()) == @choices

  if @answered != @choices.size { panic("a message had too many choices") }
}

// Asks `source`, which follows the message's script, each of the message's questions.
internal fn retell(grammar: Grammar, message: Str, edit source: any Answerer) {
  proved require source.is_ready(grammar), source.answers().is_empty(), source.settings().is_empty()
  claim if succeeds {
    source.is_ready(grammar) and source.transcript(grammar).tells(message)
  }

  claim if succeeds { source.settings() == source.transcript(grammar).settings() }

  replayed = replay(grammar, message.size, edit source) catch TooLong(_) {
    panic("a message's choices made a longer message")
  }

  // The message has been rebuilt anyway, so it costs little to be sure that nothing was lost.
  if replayed != message.bytes { panic("a message's choices made another message") }
}
