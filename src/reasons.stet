// Spells out a comparison for the clerk, and says which parts of each record to color.
import ./catalog { Catalog }
import ./cell { Span }
import ./evidence { Evidence, Side }
import ./identity { Agreement, Agreements, Identifier }
import ./pair { Pair }
import ./profile { Profile }
import ./trades { Trades }

// `alike` is a match that was guessed, and `lone` is something that only one record says.
pub type Tone = agrees | alike | lone | clashes

pub data Reason { tone: Tone, text: Text }
pub data Mark { span: Span, tone: Tone }

// The reasons against a match come first. A later mark covers an earlier one.
pub data Explanation { reasons: List<Reason>, left_marks: List<Mark>, right_marks: List<Mark> }

// One record of the pair, with how it fared.
data Half { cells: [Text], profile: read Profile, side: read Side }

fn Half.quote(self, span: Span) -> Str { @cells[span.column][span.start..span.end] }

fn Half.written(self, number: Identifier) -> Str { @cells[number.column].trim() }

fn Half.words_at(self, span: Span) -> List<Text> {
  @profile.words.filter(word => word.span == span).map(word => word.text)
}

fn Half.marks(self) -> List<Mark> {
  var marks = @profile.sizes.map(size => Mark { span: size.span, tone: :agrees })
  for at, word in @profile.words {
    if @side.partners[at] is some(partner) {
      marks.push(Mark {
        span: word.span,
        tone: if partner.guess is none { :agrees } else { :alike },
      })
    }
  }

  for span in @lone_spans() { marks.push(Mark { span, tone: :lone }) }
  marks
}

fn Half.lone_spans(self) -> List<Span> {
  var spans = @side.lone_sizes.map(size => size.span)
  for at, word in @profile.words {
    if @side.partners[at] is none { spans.push_unique(word.span) }
  }

  if @side.own_x is some(span) { spans.push(span) }
  spans
}

fn Explanation.add_list(edit self, tone: Tone, title: Str, items: [Text]) {
  if not items.is_empty() {
    @reasons.push(Reason { tone, text: "{title}: {items.join(", ")}" })
  }
}

fn Explanation.add_clash(edit self, what: Str, left: Half, a: Span, right: Half, b: Span) {
  @reasons.push(Reason {
    tone: :clashes,
    text: "Different {what}: {left.quote(a)} vs {right.quote(b)}",
  })

  @left_marks.push(Mark { span: a, tone: :clashes })
  @right_marks.push(Mark { span: b, tone: :clashes })
}

fn Explanation.add_trades(edit self, found: Trades, left: Half) {
  title = if found.is_reordered {
    "The sizes are in a different order"
  } else {
    "The sizes may go with different words"
  }

  @add_list(:clashes, title, found.matches.map(size => copy left.quote(size.left.span)))
  for size in found.matches {
    @left_marks.push(Mark { span: size.left.span, tone: :clashes })
    @right_marks.push(Mark { span: size.right.span, tone: :clashes })
  }
}

// Leaves out what's already been reported as a clash.
fn lone_terms(half: Half, marks: [Mark]) -> List<Text> {
  half.lone_spans()
    .filter(span => not marks.has(Mark { span, tone: :clashes }))
    .map(span => copy half.quote(span))
}

fn Explanation.add_doubts(edit self, evidence: Evidence, left: Half, right: Half) {
  for (a, b) in evidence.clashes {
    what = if a.measure.kind == b.measure.kind { a.measure.kind.noun } else { "size" }
    @add_clash(what, left, a.span, right, b.span)
  }

  for (group, a, b) in evidence.rivals { @add_clash(group.name, left, a.span, right, b.span) }
  if evidence.renamed is some((a, b)) {
    text = "{left.quote(a.size.span)} is the {a.name} on the left, and the {b.name} on the right"
    @reasons.push(Reason { tone: :clashes, text })
    @left_marks.push(Mark { span: a.size.span, tone: :clashes })
    @right_marks.push(Mark { span: b.size.span, tone: :clashes })
  }

  @add_trades(evidence.trades, left)
  @add_list(:lone, "Only on the left", lone_terms(left, @left_marks))
  @add_list(:lone, "Only on the right", lone_terms(right, @right_marks))
  for (a, b) in evidence.lone_letters {
    @add_list(:lone, "A letter on one side only", ["{left.quote(a.span)} vs {right.quote(b.span)}"])
    @left_marks.push(Mark { span: a.span, tone: :lone })
    @right_marks.push(Mark { span: b.span, tone: :lone })
  }

  if evidence.identities.tie() is not :shared {
    @add_list(
      :lone,
      "Unknown words, which may be different codes",
      evidence.blind_guesses.map(((a, b)) => { "{left.quote(a.span)} vs {right.quote(b.span)}" }),
    )
  }

  if evidence.is_vague {
    @reasons.push(Reason { tone: :lone, text: "The descriptions say very little" })
  }
}

fn Explanation.add_splits(edit self, what: Str, a: Str, b: Str) {
  @add_list(:lone, "{what} with their digits split differently", ["{a} vs {b}"])
}

fn Explanation.add_identifiers(edit self, agreed: Agreements, left: Half, right: Half) {
  (a, b) = (left.profile.identity, right.profile.identity)
  if agreed.maker_number is :alike {
    @add_splits("Maker's numbers", left.written(a.maker_number), right.written(b.maker_number))
  }

  if agreed.part_number is :alike {
    @add_splits("Part numbers", left.written(a.part_number), right.written(b.part_number))
  }

  findings: [(Agreement, Str); 2] = [
    (agreed.maker, "maker"),
    (agreed.maker_number, "maker's number"),
  ]
  @add_list(
    :lone,
    "Not the same",
    findings.filter(found => found.0 is :different).map(found => copy found.1),
  )
  var same = findings.filter(found => found.0 is :same).map(found => copy found.1)
  if agreed.part_number is :same { same.push("part number") }
  @add_list(:agrees, "Also the same", same)
  if agreed.maker is :alike {
    @add_list(:alike, "Spelled alike, but not the same", ["maker"])
  }
}

// Shows how two spellings match. One that stands for several words is spelled out in full.
fn equation(left: Half, a: Span, right: Half, b: Span) -> Text {
  (written, other) = (left.quote(a), right.quote(b))
  if written.equals_no_case_ascii(other) { return written.lower_ascii() }
  if left.words_at(a).size > 1 { return "{written} = {left.words_at(a).join(" ")}" }
  if right.words_at(b).size > 1 { return "{right.words_at(b).join(" ")} = {other}" }
  "{written} = {other}"
}

fn Explanation.add_matches(edit self, evidence: Evidence, left: Half, right: Half) {
  var sizes = List<Text>()
  for size in left.profile.sizes {
    is_in_doubt = @left_marks.has(Mark { span: size.span, tone: :clashes })
      or evidence.lone_letters.any(((a, _)) => a.measure == size.measure)
    if left.side.lone_sizes.has(size) or is_in_doubt { continue }
    other = right.profile.sizes.first_where(one => one.measure.agrees_with(size.measure))
      else panic("a size that isn't lone has a match")
    (a, b) = (left.quote(size.span), right.quote(other.span))
    sizes.push(if size.measure.number == other.measure.number { copy a } else { "{a} = {b}" })
  }

  var same = List<Text>(), typos = List<Text>(), shortened = List<Text>(), places = List<Size>()
  for at, word in left.profile.words {
    partner = left.side.partners[at] else continue
    places.push(partner.at)
    other = right.profile.words[partner.at]
    match partner.guess {
      some(:typo) => typos.push("{word.text} ~ {other.text}")
      some(:abbreviation) => shortened.push("{word.text} ~ {other.text}")
      none => same.push_unique(equation(left, word.span, right, other.span))
    }
  }

  @add_list(:agrees, "Same sizes", sizes)
  @add_list(:agrees, if places.is_sorted() { "Same words" } else { "Same words, reordered" }, same)
  @add_list(:alike, "Likely typos", typos)
  @add_list(:alike, "Likely abbreviations", shortened)
}

fn headings(parts: Catalog, a: Span, b: Span) -> Text {
  (first, second) = (parts.columns[a.column].name, parts.columns[b.column].name)
  if a.column == b.column { first } else { "{first} and {second}" }
}

pub fn explain(parts: Catalog, profiles: [Profile], pair: Pair, evidence: Evidence) -> Explanation {
  left = Half {
    cells: parts.records[pair.first].cells,
    profile: profiles[pair.first],
    side: evidence.left,
  }

  right = Half {
    cells: parts.records[pair.second].cells,
    profile: profiles[pair.second],
    side: evidence.right,
  }

  var explanation = Explanation {
    reasons: [],
    left_marks: left.marks(),
    right_marks: right.marks(),
  }

  explanation.add_doubts(evidence, left, right)
  for (a, b) in evidence.misgivings {
    explanation.add_clash("sizes under {headings(parts, a, b)}", left, a, right, b)
  }

  explanation.add_matches(evidence, left, right)
  explanation.add_identifiers(evidence.identities, left, right)
  explanation.reasons.sort_by_int(reason => match reason.tone {
    :clashes => 0
    :lone => 1
    :agrees | :alike => 2
  })

  explanation
}
