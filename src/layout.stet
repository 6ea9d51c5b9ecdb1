// Fits text to a printed page.
import unicode/wrapping

const page_width = 80

// Wraps text to fit a printed page. `lead` starts the first line, and the others line up with it.
pub fn paragraph(lead: Str, text: Str) -> Text {
  indent = lead.char_count()
  rows = wrapping.at_spaces(text, F64(page_width - indent), word => F64(word.char_count()))
  "{lead}{rows.join("\n" + " ".repeat(indent))}\n"
}

// A numbered title, with lines below it that line up with the title.
pub fn section(label: Str, title: Str, lines: [Text]) -> Text {
  lead = "  {label}  "
  indent = " ".repeat(lead.size)
  paragraph(lead, title) + lines.map(line => paragraph(indent, line)).join("")
}
