// Tells the clerk what became of the earlier answers.
import json
import ./carry_over { Outcome, Uncarried }
import ./catalog { Catalog }
import ./clean_copy { File, cite }
import ./matching { Matching }
import ./notices { past_tense }
import ./recheck { Change }

pub fn summary(outcome: Outcome) -> Text {
  dropped = outcome.uncarried.count(answer => answer.recheck is none)
  "Carried {outcome.decisions.rulings.size}, to ask again {outcome.uncarried.size - dropped}, dropped {dropped}."
}

// `parts` is the earlier catalog, and `numbers` are the newer one's part numbers.
data Writer { parts: read Catalog, found: read Matching, numbers: Set<Text> }

fn Writer.why_lost(self, record: Size) -> Text {
  number = @parts.part_number(record)
  reason = if number.is_blank() or @numbers.has(number) {
    "its part number is blank or shared, and its compared cells don't single it out in both files"
  } else {
    "the new file doesn't have that part number"
  }

  "{cite(@parts, record)} wasn't found: {reason}"
}

fn Writer.why_asked(self, answer: Uncarried, change: Change) -> Text {
  is_first = @found.records[answer.pair.first] == change.record
  record = if is_first { answer.pair.first } else { answer.pair.second }
  "{cite(@parts, record)} changed from {json.quote(change.was)} to {json.quote(change.now)} under {json.quote(change.heading)}"
}

fn Writer.line(self, answer: Uncarried) -> Text {
  records = [answer.pair.first, answer.pair.second]
  (fate, reasons) = match answer.recheck {
    some(again) => ("asked again", again.changes.map(change => @why_asked(answer, change)))
    none => (
      "dropped",
      records.filter(record => @found.records[record] is none).map(record => @why_lost(record)),
    )
  }

  names = records.map(record => cite(@parts, record)).join(" and ")
  "{names}: {past_tense(answer.verdict)}, and now {fate}, since {reasons.join("; ")}\n"
}

// Lists each answer that wasn't carried.
pub fn file(parts: Catalog, found: Matching, newer: Catalog, outcome: Outcome) -> File {
  numbers = Set.of(newer.records.map(record => record.cells[newer.number_column]))
  writer = Writer { parts, found, numbers }
  var contents = "{summary(outcome)}\n"
  if not outcome.uncarried.is_empty() {
    contents.add("The lines are those of the earlier file.\n\n")
  }

  for answer in outcome.uncarried { contents.add(writer.line(answer)) }
  File { name: "carry-over.txt", contents }
}
