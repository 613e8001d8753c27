// Replays a message from its own choices, and checks that they rebuild it. These checks run on
// every call, so a bug in the parser could stop a message, but couldn't change it.

import ./choices { go_line_by_line }
import ./grammar { FieldId, Grammar }
import ./replay { Answer, Answerer, Question, Setting, TooLong, replay }

// Answers with the choices of a message.
pub type Script {
  pub readonly choices: List<Size>,
  answered: Size = 0,
  past_answers: ProofOnly<List<Answer>> = proof_only([]),
  past_settings: ProofOnly<List<Setting>> = proof_only([]),
}
  claim @answered <= @choices.size and options_of(@past_answers) == @choices[..@answered]

pub spec fn options_of(answers: [Answer]) -> List<Size> { answers.map(answer => answer.option) }

internal fn Script.of(grammar: Grammar, message: Str, is_verbatim: fn(Str) -> Bool) -> Script {
  claim result.answers().is_empty() and result.settings().is_empty()
  claim go_line_by_line(result.choices, grammar, message)

  Script { choices: choices.of_message(grammar, message, is_verbatim) }
}

pub Script is Answerer {
  spec fn answers(self) -> [Answer] { @past_answers }
  spec fn settings(self) -> [Setting] { @past_settings }

  inline fn answer(edit self, grammar: Grammar, question: Question) -> Size {
    choice = @choices.get(@answered) else panic("a message had too few choices")
    if not question.first <= choice <= question.last { panic("a choice wasn't among its options") }
    @answered += 1
    @past_answers = proof_only(@past_answers + [Answer { question, option: choice }])
    choice
  }

  inline fn set_field(edit self, grammar: Grammar, field: FieldId, text: [u8]) {
    @past_settings = proof_only(@past_settings + [Setting { field, text }])
  }
}

pub fn Script.finish(self) {
  claim options_of(@answers()) == @choices

  if @answered != @choices.size { panic("a message had too many choices") }
}

// Asks `source`, which follows the message's script, each of the message's questions.
internal fn retell(grammar: Grammar, message: Str, edit source: any Answerer) {
  proved require source.is_ready(grammar), source.answers().is_empty(), source.settings().is_empty()
  claim if succeeds {
    source.is_ready(grammar) and source.transcript(grammar).tells(message)
  }

  claim if succeeds { source.settings() == source.transcript(grammar).settings() }

  replayed = replay(grammar, message.size, edit source) catch TooLong(_) {
    panic("a message's choices made a longer message")
  }

  // The message has been rebuilt anyway, so it costs little to be sure that nothing was lost.
  if replayed != message.bytes { panic("a message's choices made another message") }
}
