// Finds a record that contradicts another in a large cluster, without comparing it with every one.
//
// A cluster's records mostly give the same sizes, materials and so on, however they're worded. So
// they're grouped by those, and a group is searched only if it may hold a mismatch.
import ./cell { Aside, GivenSize, Span, Thread, Wording }
import ./evidence
import ./pair { Pair }
import ./profile { Profile }
import ./words { Trait }

// `sizes` has all that a record's sizes are compared by, and no words.
data Outline { sizes: Profile, traits: List<(Trait, Text)> }

fn whole_cell(span: Span) -> Span { Span { column: span.column, start: 0, end: 0 } }

fn unplaced(size: GivenSize) -> GivenSize { GivenSize { ..size, span: whole_cell(size.span) } }

// The words in such a cell matter only if it has two sizes, which could trade meanings.
fn outline_aside(aside: Aside) -> Aside {
  if aside.wording.sizes.size > 1 { return aside }
  Aside {
    span: whole_cell(aside.span),
    wording: Wording { sizes: aside.wording.sizes.map(unplaced) },
  }
}

fn Outline.new(record: Profile) -> Outline {
  Outline {
    sizes: Profile {
      sizes: record.sizes.map(unplaced),
      details: record.details.map(unplaced),
      asides: record.asides.map(aside => outline_aside(aside)),
      threads: record.threads.map(thread => Thread { ..thread, size: unplaced(thread.size) }),
    },
    traits: record.words.filter_map(word => some((try words.trait_of(word.text), copy word.text))),
  }
}

// The traits for which this has a word that the other lacks.
fn Outline.own_traits(self, other: Outline) -> List<Trait> {
  @traits.filter(one => not other.traits.has(one)).map(one => one.0)
}

// Two such words may still be excused, as by a misspelling of one in the other record.
fn Outline.may_mismatch(self, other: Outline) -> Bool {
  theirs = other.own_traits(self)
  @own_traits(other).any(own => theirs.has(own)) or evidence.is_mismatch(@sizes, other.sizes)
}

// Some records, each group of which is in the order that they were added.
pub type Outlines { groups: Map<Outline, List<Size>> }

pub fn Outlines.new(profiles: [Profile], records: [Size]) -> Outlines {
  var outlines = Outlines { groups: Map() }
  outlines.add(profiles, records)
  outlines
}

pub fn Outlines.add(edit self, profiles: [Profile], records: [Size]) {
  for record in records {
    @groups.get_or_insert(Outline(profiles[record]), []).push(record)
  }
}

// Finds the first of `others` that contradicts one of these records, apart from the pair `except`.
pub fn Outlines.find_mismatch(self, profiles: [Profile], others: [Size], except: Pair) -> Pair? {
  for a in others {
    outline = Outline(profiles[a])
    found = @groups.filter_map((own, records) => {
      if not outline.may_mismatch(own) { return none }
      records.first_where(
        b => Pair.of(a, b) != except and evidence.is_mismatch(profiles[a], profiles[b])
      )
    })

    if found.min() is some(b) { return Pair.of(a, b) }
  }

  none
}
