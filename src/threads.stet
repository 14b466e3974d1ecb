// Finds two threads that differ although the sizes in the compared columns don't show it.
import ./cell { GivenSize, Source, Span, Thread }
import ./measures { Measure }
import ./profile { Profile }
import ./score_rules {
  are_different_threads, gives_in_same_column, have_different_number_threads,
  have_different_reassigned_threads, have_different_stray_threads,
}
import ./size_matching { count_agreeing }

fn is_same_thread(a: Measure, b: Measure) -> Bool { a.amount == b.amount and a.kind == b.kind }

fn find_first(sources: [Source], threads: [Thread]) -> Span? {
  threads.first_where(thread => sources.has(thread.source))?.size.span
}

fn find_unmatched(sources: [Source], threads: [Thread], others: [Thread]) -> Span? {
  threads.first_where(
    own => sources.has(own.source) and not others.any(other => {
      sources.has(other.source) and is_same_thread(other.size.measure, own.size.measure)
    })
  )?.size.span
}

// Finds a thread on each side, if both have some from these sources and either has one that the
// other lacks.
fn find_different(sources: [Source], left: [Thread], right: [Thread]) -> (Span, Span)? {
  claim if are_different_threads(sources, left, right) { result is not none }

  (a, b) = (find_unmatched(sources, left, right), find_unmatched(sources, right, left))
  if a is none and b is none { return none }
  (try (a else find_first(sources, left)), try (b else find_first(sources, right)))
}

// Threads in part numbers count whatever the descriptions say.
pub fn find_in_part_numbers(left: Profile, right: Profile) -> (Span, Span)? {
  claim if have_different_number_threads(left, right) { result is not none }

  find_different([:part_number], left.threads, right.threads)
}

fn gives_thread(sizes: [GivenSize]) -> Bool { sizes.any(size => size.is_thread()) }

// Those in all the other columns count if neither record has one among its sizes.
pub fn find_stray(left: Profile, right: Profile) -> (Span, Span)? {
  claim if have_different_stray_threads(left, right) { result is not none }

  if gives_thread(left.sizes) or gives_thread(right.sizes) { return none }
  find_different([:part_number, :elsewhere], left.threads, right.threads)
}

// The threads that `others` doesn't give in the same column.
fn unshared_threads(threads: [Thread], others: [Thread]) -> List<GivenSize> {
  claim every thread in threads {
    gives_in_same_column(others, thread) or result.has(thread.size)
  }

  var unshared = List<GivenSize>()
  for thread in threads {
    own = thread.size
    is_shared = others.any(other => {
      other.size.span.column == own.span.column and other.size.measure.amount == own.measure.amount
    })

    if not is_shared { unshared.push(own) }
  }

  unshared
}

// Whether the sizes include this thread, or else have no thread but do have its number.
fn allows_thread(sizes: [GivenSize], thread: GivenSize) -> Bool {
  count_agreeing(sizes, thread.measure) > 0
    or (not gives_thread(sizes) and sizes.any(size => size.measure.number == thread.measure.number))
}

// Finds two threads that differ although the records' sizes agree. A thread among those sizes
// usually outweighs them, since they may only be bins or serial numbers. It doesn't once a column
// with a thread is reassigned, since the bin may then be the one among the sizes.
pub fn find_hidden(left: Profile, right: Profile) -> (Span, Span)? {
  claim if have_different_reassigned_threads(left, right) { result is not none }

  of_left = unshared_threads(left.threads, right.threads)
  if of_left.is_empty() { return none }
  of_right = unshared_threads(right.threads, left.threads)
  is_reassigned = left.threads.any(thread => thread.is_reassigned)
    or right.threads.any(thread => thread.is_reassigned)
  has_moved = of_left.any(thread => count_agreeing(of_right, thread.measure) > 0)
  for i, a in of_left {
    invariant if is_reassigned {
      every done in of_left[..i] {
        every b in of_right { done.measure.amount == b.measure.amount }
      }
    }

    for j, b in of_right {
      invariant if is_reassigned {
        every done in of_right[..j] { a.measure.amount == done.measure.amount }
      }

      if a.measure.amount == b.measure.amount { continue }

      // As when both are called "Bolt M8/M10", and another column says which.
      is_choice = not has_moved and allows_thread(left.sizes, a) and allows_thread(right.sizes, b)
      if is_reassigned or is_choice { return (a.span, b.span) }
    }
  }

  none
}
