// Range-codes a message's choices by a model's odds, and reads them back.

import ./choices { Answerer, Question, Script }
import ./grammar { Grammar }
import ./model { Model }
import ./range_coder { Damaged, Decoder, Encoder }

pub fn write(grammar: Grammar, model: Model, message: Str) -> List<u8> {
  script = Script.of(grammar, message, line => model.prefers_verbatim(line))
  var writer = Writer { model, script, encoder: Encoder.new() }
  choices.retell(grammar, message, edit writer)
  writer.encoder.finish()
}

pub fn read(grammar: Grammar, model: Model, packet: [u8], max_size: Size) -> List<u8> {
  var reader = Reader { model, decoder: Decoder.new(packet) }
  message = choices.replay(grammar, max_size, edit reader)
  reader.decoder.finish()
  message
}

type Writer { model: read Model, script: Script, encoder: Encoder }

Writer is Answerer {
  inline fn answer(edit self, question: Question) -> Size {
    option = @script.answer(question)
    if not question.has_one_answer() {
      @encoder.put(@model.bounds(question), option - question.first)
    }

    option
  }
}

type Reader { model: read Model, decoder: Decoder }

Reader is Answerer {
  inline fn answer(edit self, question: Question) -> Size fails Damaged {
    if question.has_one_answer() { return question.first }
    question.first + @decoder.next(@model.bounds(question))
  }
}
