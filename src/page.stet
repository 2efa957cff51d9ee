// Text that's laid out for an 80-column terminal.
import unicode
import unicode/wrapping

const width = 79

pub type Page { lines: List<Text> = [] }

pub fn Page.new() -> Page { Page {} }

// Adds a line as it is, for tables.
pub fn Page.line(edit self, text: Str = "") { @lines.push(text.trim_end()) }

// Wraps the text, with `lead` before its first line and as much space before the others.
pub fn Page.paragraph(edit self, text: Str, lead: Str = "") {
  rows = wrapping.at_spaces(text, F64(width - lead.size), word => F64(unicode.display_width(word)))
  for at, row in rows {
    @line(if at == 0 { "{lead}{row}" } else { "{" ".repeat(lead.size)}{row}" })
  }
}

pub fn Page.heading(edit self, title: Str) {
  @line()
  @line("== {title} ".pad_end(width, '='))
}

pub fn Page.text(self) -> Text { @lines.join("\n") }

test "a long paragraph hangs from its lead" {
  var page = Page.new()
  page.paragraph("coal ".repeat(16), lead: " 1. ")
  expect page.text() == " 1. {"coal ".repeat(14)}coal\n    coal"
}

test "a row is filled by width, and not by bytes" {
  word = each("café", "石炭")
  var page = Page.new()
  page.paragraph("{word} ".repeat(16), lead: " 1. ")
  expect page.text() == " 1. {"{word} ".repeat(14)}{word}\n    {word}"
}
