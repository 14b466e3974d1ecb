// A pair that was accepted in an earlier review, and is asked again because a record has changed.
import ./pair { Pair }

// A cell whose new value makes its record count as changed. It goes by heading, since its column
// may be gone.
pub data Change { record: Size, heading: Text, was: Text, now: Text }

// `changes` has all of those since the pair was accepted, oldest first.
pub data Recheck { pair: Pair, changes: List<Change> }

// These are in bytes, and keep an excerpt to about two rows of the screen.
const excerpt_size = 120
const lead_in = 40

// The earlier value, or if that's long, the part where the newer one starts to differ.
pub fn Change.excerpt(self) -> Text {
  if @was.size <= excerpt_size { return @was }
  same = @was.common_prefix(@now)
  rest = @was[same.size - same.last_bytes(lead_in).size..]
  shown = rest.first_bytes(excerpt_size)
  "{if rest.size < @was.size { "…" } else { "" }}{shown}{if shown.size < rest.size { "…" } else { "" }}"
}

test "an excerpt shows where a value changed" (before: u8, after: u8) {
  was = "{"é".repeat(before)}M8{"ü".repeat(after)}"
  shown = Change { record: 0, heading: "Notes", was, now: was.replace("M8", "M10") }.excerpt()
  expect shown.contains("M8") and shown.size <= 126 and (shown == was or shown.contains("…"))
}
