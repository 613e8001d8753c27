// A slow and obvious way to find a message's fields, and the value that each choice is given. It
// follows the table-driven parser's choices through the patterns themselves, so it shares nothing
// with a compiled grammar.

import ../pattern { Pattern }
import ./fields { Field }
import ./table_parser { table_parse }

// `values` has an item for each choice within a form, even one that has a single option.
pub data Findings { fields: List<Field> = [], values: List<Text?> = [] }

pub fn findings_in(forms: [Pattern], message: Str) -> Findings {
  var findings = Findings {}, rest = message, line = 0
  while not rest.is_empty() {
    (before, after) = rest.cut('\n')
    text = if after is none { before } else { before.strip_suffix("\r") else before }
    if table_parse(forms, text) is some((form, choices)) {
      var left = choices.reversed()
      expect findings.follow(forms[form], none, line, edit left) == text
    }

    rest = after else ""
    line += 1
  }

  findings
}

// Takes the pattern's choices from the end of `left`, and returns the text that they make.
fn Findings.follow(
  edit self,
  pattern: Pattern,
  given: Str?,
  line: Size,
  edit left: List<Size>,
) -> Text {
  var text = ""
  match pattern {
    :text(wording) => text = wording
    :sequence(parts) => for part in parts { text.add(@follow(part, given, line, edit left)) }
    :one_of(alternatives) => {
      chosen = @choose(given, edit left)
      text = @follow(alternatives[chosen], given, line, edit left)
    }
    :names(list) => text = list[@choose(given, edit left)]
    :repeat(part, _) => while @choose(given, edit left) == 0 {
      text.add(@follow(part, given, line, edit left))
    }
    :number(range) => {
      width = (range.width else "{range.low}".size) + @choose(given, edit left)
      for _ in 0..width { text.add_int(@choose(given, edit left)) }
    }
    :field(name, part) => {
      text = @follow(part, given, line, edit left)
      @fields.push(Field { line, name, text })
    }
    :given(name, part) => text = @follow(part, name, line, edit left)
  }

  text
}

fn Findings.choose(edit self, given: Str?, edit left: List<Size>) -> Size {
  @values.push(@fields.last_where(field => given == field.name)?.text)
  left.pop() else panic("a line had too few choices")
}
