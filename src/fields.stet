// Lists a message's fields, by replaying the choices that would be sent for it.

import ./choices
import ./grammar { FieldId, Grammar, ending_site }
import ./replay { Answer, Answerer, Question, Setting, Transcript }
import ./script { Script, options_of, retell }

// `line` is counted from 0.
pub data Field { line: Size, name: Text, text: Text }

// These are the names and texts that the message sets, when each line makes its own choices.
pub spec fn are_set_by(found: [Field], grammar: Grammar, message: Str) -> Bool {
  any told: Transcript {
    identical(told.grammar, grammar)
      and told.tells(message)
      and choices.go_line_by_line(options_of(told.answers), grammar, message)
      and stand_for(found, told.settings(), grammar)
  }
}

spec fn stand_for(found: [Field], settings: [Setting], grammar: Grammar) -> Bool {
  found.size == settings.size and every i, setting in settings {
    grammar.field_names.get(setting.field) == found[i].name and setting.text == found[i].text.bytes
  }
}

pub fn of_message(grammar: Grammar, message: Str) -> List<Field> {
  claim are_set_by(result, grammar, message)

  var lister = Lister { script: Script.of(grammar, message, choices.never_verbatim) }
  retell(grammar, message, edit lister)
  lister.script.finish()
  lister.found
}

type Lister { script: Script, line: Size = 0, found: List<Field> = [] }

Lister is Answerer {
  spec fn answers(self) -> [Answer] { @script.answers() }
  spec fn settings(self) -> [Setting] { @script.settings() }

  spec fn is_ready(self, grammar: Grammar) -> Bool {
    @line <= @script.answers().size and stand_for(@found, @script.settings(), grammar)
  }

  fn answer(edit self, grammar: Grammar, question: Question) -> Size {
    option = @script.answer(grammar, question)
    if question.site == ending_site { @line += 1 }
    option
  }

  fn set_field(edit self, grammar: Grammar, field: FieldId, text: [u8]) {
    @script.set_field(grammar, field, text)
    @found.push(Field { line: @line, name: grammar.field_names[field], text: whole_text(text) })
  }
}

// A pattern's wording, names and digits are all whole characters, so a field's text is too.
pub fn whole_text(bytes: [u8]) -> Str { bytes.utf8() else panic("a field split a character") }
