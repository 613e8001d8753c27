// Lists the questions that a message is asked, for tests to look at.

import ./choices { Answerer, Question, Script }
import ./grammar { Grammar }

// Each question that has more than one answer, with the message's answer to it.
pub fn real_choices(grammar: Grammar, message: Str) -> List<(Question, Size)> {
  var recorder = Recorder { script: Script.of(grammar, message, _ => false) }
  choices.retell(grammar, message, edit recorder)
  recorder.heard
}

type Recorder { script: Script, heard: List<(Question, Size)> = [] }

Recorder is Answerer {
  fn answer(edit self, question: Question) -> Size {
    option = @script.answer(question)
    if not question.has_one_answer() { @heard.push((question, option)) }
    option
  }
}
