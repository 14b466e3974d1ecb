// What the tests of several modules start from.
import ./catalog { Headings }
import ./pair { Pair }
import ./profile { Profile }
import ./review { Decision, Pick, Step, Verdict }

pub fn decide(
  a: Size,
  b: Size,
  verdict: Verdict,
  take picks: List<Pick> = [],
  take withdrawn: List<Pair> = [],
) -> Step {
  :decide(Decision { pair: Pair.of(a, b), verdict, at: Moment.epoch(), picks, withdrawn })
}

// The profile of each record in a catalog's text.
pub fn profiles_of(text: Str, headings: Headings = Headings {}) -> List<Profile> {
  parts = catalog.parse(text, headings)
  List.filled_by(parts.records.size, record => Profile(parts, record))
}
