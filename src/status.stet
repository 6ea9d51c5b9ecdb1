// The report of where each agreement stands.
import unicode/wrapping
import ./agreement { Agreement }

pub fn report(number: Int, agreement: Agreement) -> Text { heading(number, agreement) }

pub fn heading(number: Int, agreement: Agreement) -> Text {
  parties = agreement.parties.map(party => "{party.name} of {party.village}").join(", ")
  paragraph("", "Agreement {number}: {agreement.title}")
    + paragraph("  ", "Made on {agreement.made_on} by {parties}")
}

const page_width = 80

// Wraps text to fit a printed page. `lead` starts the first line, and the others line up with it.
pub fn paragraph(lead: Str, text: Str) -> Text {
  indent = lead.char_count()
  rows = wrapping.at_spaces(text, F64(page_width - indent), word => F64(word.char_count()))
  "{lead}{rows.join("\n" + " ".repeat(indent))}\n"
}
