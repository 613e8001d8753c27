// Lists the questions that a message is asked, for tests to look at.

import ./choices
import ./grammar { FieldId, Grammar }
import ./replay { Answer, Answerer, Question, Setting }
import ./script { Script, retell }

// Each question that has more than one answer, with the message's answer to it.
pub fn real_choices(grammar: Grammar, message: Str) -> List<(Question, Size)> {
  all_choices(grammar, message).filter(((question, _)) => not question.has_one_answer())
}

pub fn all_choices(grammar: Grammar, message: Str) -> List<(Question, Size)> {
  var recorder = Recorder { script: Script.of(grammar, message, choices.never_verbatim) }
  retell(grammar, message, edit recorder)
  recorder.recorded
}

type Recorder { script: Script, recorded: List<(Question, Size)> = [] }

Recorder is Answerer {
  spec fn answers(self) -> [Answer] { @script.answers() }
  spec fn settings(self) -> [Setting] { @script.settings() }

  fn answer(edit self, grammar: Grammar, question: Question) -> Size {
    option = @script.answer(grammar, question)
    @recorded.push((question, option))
    option
  }

  fn set_field(edit self, grammar: Grammar, field: FieldId, text: [u8]) {
    @script.set_field(grammar, field, text)
  }
}
