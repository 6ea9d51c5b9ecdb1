// Everything that was recorded for an agreement, in the order it was typed.
import ./agreement { Agreement }
import ./entries { Change, Record, Statement }
import ./layout
import ./wording
import ./words { Phrase }

pub fn report(number: Int, agreement: Agreement, record: Record) -> Text {
  struck = record.struck()
  var text = wording.heading(number, agreement)
  for at, entry in record.entries {
    mark = if struck.has(at + 1) { "STRUCK OUT: " } else { "" }
    lead = "  {number}.{at + 1}  {entry.on}  "
    text.add(layout.paragraph(lead, mark + change_text(number, entry.change)))
  }

  text
}

fn change_text(number: Int, change: Change) -> Text {
  match change {
    :event(event) => "Event: {event.what}"
      + if event.expected is some(day) { ", expected from {day}" } else { "" }
    :promise(terms) => {
      after = terms.conditions.map(condition => ", after {number}.{condition}").join("")
      timing = wording.timing_text(terms.due, terms.within)
      "{terms.by} promised {terms.to}: {wording.obligation_text(terms.obligation)}{after}, {timing}"
    }
    :note(note) => {
      var said = List<Text>()
      if note.says is some(says) { said.push(statement_text(says, note.typed_unit)) }
      if note.remark is some(remark) { said.push("\"{remark}\"") }
      "{note.from} said of {number}.{note.about}: {said.join(", ")}"
    }
    :finding(finding) => {
      "Paralegal {finding.paralegal} found of {number}.{finding.about}: {statement_text(finding.finds, finding.typed_unit)}, \"{finding.why}\""
    }
    :extension(extension) => {
      "{extension.agreed_by.join(" and ")} agreed to extend {number}.{extension.about} to {extension.until}"
    }
    :plan(plan) => {
      "{plan.agreed_by.join(" and ")} agreed on a plan for {number}.{plan.about}: {wording.plan_text(plan)}"
    }
    :move(party) => "{party.name} is now in {party.village}"
    :revisit(revisit) => "Next visit to {revisit.party} set for {revisit.date}"
    :strike(strike) =>
      "Paralegal {strike.paralegal} struck out {number}.{strike.entry}: \"{strike.why}\""
    :replacement(replacement) => {
      "{replacement.agreed_by.join(" and ")} agreed on {wording.replacement_text(replacement)} for {number}.{replacement.about}"
    }
  }
}

fn statement_text(statement: Statement, typed_unit: Phrase?) -> Text {
  match statement {
    :so_far(quantity) => "{quantity.as_typed(typed_unit)} so far"
    :done => "done"
    :not_yet => "not yet"
  }
}
