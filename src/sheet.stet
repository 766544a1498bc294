// The lines of a document that's both shown on the screen and printed.
import printf
import unicode
import unicode/wrapping

// A `table` line keeps its spaces, and isn't wrapped.
pub type Tone = heading | plain | derived | problem | table

pub data Line { text: Text, tone: Tone = :plain, indent: Size = 0 }

pub const blank = Line { text: "" }

const page_width = 76

pub fn printed(lines: [Line]) -> Text {
  var page = ""
  for line in lines {
    rows = if line.tone is :table or line.text.is_empty() {
      [line.text]
    } else {
      wrapping.at_spaces(
        line.text,
        F64(page_width - line.indent),
        word => F64(unicode.display_width(word)),
      )
    }

    for row in rows {
      page.add("{" ".repeat(line.indent)}{printf.replace_control_chars(row)}\n")
    }
  }

  page
}

test "a long line is wrapped under its indent" {
  expect printed([Line { text: "word ".repeat(16), indent: 4 }, blank])
    == "    {"word ".repeat(13)}word\n    word word\n\n"
}

test "an escape in the text doesn't reach the terminal" {
  expect not printed([Line { text: "\x1b[2J" }]).contains("\x1b")
}
