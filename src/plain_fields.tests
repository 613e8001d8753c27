// A slow and obvious way to find a message's fields. It follows the table-driven parser's choices
// through the patterns themselves, so it shares nothing with a compiled grammar.

import ../pattern { Pattern }
import ./fields { Field }
import ./table_parser { table_parse }

pub data Findings { fields: List<Field> = [] }

pub fn findings_in(forms: [Pattern], message: Str) -> Findings {
  var findings = Findings {}, rest = message, line = 0
  while not rest.is_empty() {
    (before, after) = rest.cut('\n')
    text = if after is none { before } else { before.strip_suffix("\r") else before }
    if table_parse(forms, text) is some((form, choices)) {
      var left = choices.reversed()
      expect findings.follow(forms[form], line, edit left) == text
    }

    rest = after else ""
    line += 1
  }

  findings
}

// Takes the pattern's choices from the end of `left`, and returns the text that they make.
fn Findings.follow(edit self, pattern: Pattern, line: Size, edit left: List<Size>) -> Text {
  var text = ""
  match pattern {
    :text(wording) => text = wording
    :sequence(parts) => for part in parts { text.add(@follow(part, line, edit left)) }
    :one_of(alternatives) => {
      chosen = next(edit left)
      text = @follow(alternatives[chosen], line, edit left)
    }
    :names(list) => text = list[next(edit left)]
    :repeat(part, _) => while next(edit left) == 0 { text.add(@follow(part, line, edit left)) }
    :number(range) => {
      width = (range.width else "{range.low}".size) + next(edit left)
      for _ in 0..width { text.add_int(next(edit left)) }
    }
    :field(name, part) => {
      text = @follow(part, line, edit left)
      @fields.push(Field { line, name, text })
    }
    :given(_, part) => text = @follow(part, line, edit left)
  }

  text
}

fn next(edit left: List<Size>) -> Size { left.pop() else panic("a line had too few choices") }
