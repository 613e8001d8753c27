// Range-codes a message's choices by a model's odds, and reads them back.

part packet_lemmas

import ./choices
import ./grammar { FieldId, Grammar }
import ./model { Model, Values, every_answer_has_a_share }
import ./range_coder { Block, Damaged, Decoder, Encoder, Interval, Shares, Table, rises }
import ./replay { Answer, Answerer, Question, Setting, TooLong, Transcript, replay }
import ./script { Script, options_of, retell }

// The packet is the range coding of some answers that make the message, in whole blocks.
pub spec fn carries(
  grammar: Grammar,
  model: Model,
  packet: [u8],
  message: [u8],
  block: Block,
) -> Bool {
  opaque

  any told: Transcript {
    is_sent_as(grammar, model, told, packet, block) and told.message() == message
  }
}

// The packet is the range coding of the choices that each of the message's lines makes by itself.
pub spec fn is_sent_line_by_line(
  grammar: Grammar,
  model: Model,
  packet: [u8],
  message: Str,
  block: Block,
) -> Bool {
  any told: Transcript {
    is_sent_as(grammar, model, told, packet, block)
      and choices.go_line_by_line(options_of(told.answers), grammar, message)
  }
}

// Whatever follows them, these bytes are the range coding of the start of a message over the limit.
pub spec fn starts_too_long(grammar: Grammar, model: Model, packet: [u8], max_size: Size) -> Bool {
  any told: Transcript {
    identical(told.grammar, grammar)
      and told.is_valid()
      and interval_of(model, told).has(packet)
      and told.message().size > max_size
  }
}

pub spec fn is_sent_as(
  grammar: Grammar,
  model: Model,
  told: Transcript,
  packet: [u8],
  block: Block,
) -> Bool {
  identical(told.grammar, grammar)
    and told.is_complete()
    and interval_of(model, told).ends_as(packet, block)
}

// The range coder's interval after a transcript's answers.
spec fn interval_of(model: Model, transcript: Transcript) -> Interval {
  decreases transcript.answers.size
  claim result.is_valid()

  last = transcript.answers.last() else return Interval {}
  after_answer(interval_of(model, transcript.earlier()), model, transcript.earlier(), last)
}

spec fn after_answer(
  interval: Interval,
  model: Model,
  told: Transcript,
  answer: Answer,
) -> Interval {
  Answer { question, option } = answer
  if question.has_one_answer() {
    interval
  } else {
    interval.narrowed(shares_of(model, told, question), option - question.first)
  }
}

// A question's shares depend on nothing but the model, and the answers before it in its message.
spec fn shares_of(model: Model, told: Transcript, question: Question) -> [u32] {
  opaque

  claim result == model.shares(question)
    or (rises(result) and result.size == question.last - question.first + 2)

  usual = model.shares(question)
  if not model.has_options_for(question) { return usual }
  field = told.grammar.sites.get(question.site)?.given else return usual
  value = model.value_of(field, told.settings()) else return usual
  shares = model.value_shares(question, value) else return usual
  shares.bounds()
}

pub fn write(grammar: Grammar, model: Model, message: Str) -> List<u8> {
  proved require model.covers(grammar)
  claim carries(grammar, model, result, message, block: 1)
  claim is_sent_line_by_line(grammar, model, result, message, block: 1)

  script = Script.of(grammar, message, line => model.prefers_verbatim(line))
  var writer = Writer { model, script, encoder: Encoder.new() }
  retell(grammar, message, edit writer)
  writer.script.finish()
  writer.encoder.finish()
}

pub fn read(
  grammar: Grammar,
  model: Model,
  packet: [u8],
  max_size: Size,
  block: Block,
) -> List<u8> {
  proved require model.covers(grammar)
  claim if succeeds {
    result.size <= max_size and carries(grammar, model, packet, result, block)
  }

  claim every sent: List<u8> {
    if carries(grammar, model, packet, sent, block) {
      if sent.size <= max_size { succeeds and result == sent } else { fails TooLong(_) }
    }
  }

  claim if fails TooLong(_) { starts_too_long(grammar, model, packet, max_size) }
  claim never panics
  claim terminates

  var reader = Reader { model, decoder: Decoder.new(packet) }

  message = replay(grammar, max_size, edit reader) catch error {
    proof reader.is_on_course(grammar, block)
    fail error
  }

  proof reader.is_on_course(grammar, block)
  reader.decoder.finish(block)
  message
}

type Writer { model: read Model, script: Script, encoder: Encoder, values: Values = Values.new() }

Writer is Answerer {
  spec fn answers(self) -> [Answer] { @script.answers() }
  spec fn settings(self) -> [Setting] { @script.settings() }

  spec fn is_ready(self, grammar: Grammar) -> Bool {
    told = @script.transcript(grammar)
    @model.covers(grammar)
      and @encoder.interval() == interval_of(@model, told)
      and @values.follow(@model, @script.settings())
  }

  inline fn answer(edit self, grammar: Grammar, question: Question) -> Size {
    proof every_answer_has_a_share(@model, grammar, question)
    option = @script.answer(grammar, question)
    if question.has_one_answer() { return option }

    if @values.shares_for(@model, grammar, question) is some(shares) {
      @encoder.put(shares, option - question.first)
    } else {
      @encoder.put(Table { stored: @model.bounds(question) }, option - question.first)
    }

    option
  }

  fn set_field(edit self, grammar: Grammar, field: FieldId, text: [u8]) {
    @script.set_field(grammar, field, text)
    @values.set(@model, field, text)
  }
}

type Reader {
  model: read Model,
  decoder: Decoder,
  values: Values = Values.new(),
  past_answers: ProofOnly<List<Answer>> = proof_only([]),
  past_settings: ProofOnly<List<Setting>> = proof_only([]),
}

Reader is Answerer {
  spec fn answers(self) -> [Answer] { @past_answers }
  spec fn settings(self) -> [Setting] { @past_settings }

  spec fn is_ready(self, grammar: Grammar) -> Bool {
    @model.covers(grammar)
      and @decoder.interval() == interval_of(@model, @transcript(grammar))
      and @values.follow(@model, @past_settings)
  }

  spec fn is_stuck(self, grammar: Grammar) -> Bool {
    is_dead_end(@model, @transcript(grammar), @decoder.packet)
  }

  inline fn answer(edit self, grammar: Grammar, question: Question) -> Size fails Damaged {
    claim never panics

    // The usual bounds rise. `Values.shares_for` sees to those for a value.
    proof every_answer_has_a_share(@model, grammar, question)
    option = question.first
      + if question.has_one_answer() {
        0
      } else if @values.shares_for(@model, grammar, question) is some(shares) {
        @decoder.next(shares)
      } else {
        @decoder.next(Table { stored: @model.bounds(question) })
      }

    spec told = @transcript(grammar)

    // Without this, only the longer search proves that the reader is ready for the next question.
    prove @decoder.interval()
      == after_answer(interval_of(@model, told), @model, told, Answer { question, option })
    @past_answers = proof_only(@past_answers + [Answer { question, option }])
    option
  }

  fn set_field(edit self, grammar: Grammar, field: FieldId, text: [u8]) {
    @values.set(@model, field, text)
    @past_settings = proof_only(@past_settings + [Setting { field, text }])
  }
}

// The packet led to these answers, but it's in the share of no answer to the next question.
spec fn is_dead_end(model: Model, told: Transcript, packet: [u8]) -> Bool {
  told.is_valid()
    and interval_of(model, told).has(packet)
    and not told.is_complete()
    and every next: Answer {
      if told.allows(next) {
        not after_answer(interval_of(model, told), model, told, next).has(packet)
      }
    }
}
