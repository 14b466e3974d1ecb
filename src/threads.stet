// Finds two threads that differ although the sizes in the compared columns don't show it.
import ./profile { GivenSize, Profile, Span }
import ./score_rules {
  are_different_threads, gives_in_same_column, have_different_reassigned_threads,
}
import ./size_matching { count_agreeing }

fn find_unmatched(sizes: [GivenSize], others: [GivenSize]) -> Span? {
  sizes.first_where(size => count_agreeing(others, size.measure) == 0)?.span
}

// Finds a thread on each side, if both give some and either has one that the other lacks.
pub fn find_different_threads(left: [GivenSize], right: [GivenSize]) -> (Span, Span)? {
  claim if are_different_threads(left, right) { result is not none }

  if left.is_empty() or right.is_empty() { return none }
  (a, b) = (find_unmatched(left, right), find_unmatched(right, left))
  if a is none and b is none { none } else { (a else left[0].span, b else right[0].span) }
}

// The threads that `others` doesn't give in the same column.
fn unshared_threads(threads: [GivenSize], others: [GivenSize]) -> List<GivenSize> {
  claim every thread in threads { gives_in_same_column(others, thread) or result.has(thread) }

  threads.filter(
    thread => not others.any(
      other => other.span.column == thread.span.column
        and other.measure.amount == thread.measure.amount
    )
  )
}

// Whether the sizes include this thread, or else have no thread but do have its number.
fn allows_thread(sizes: [GivenSize], thread: GivenSize) -> Bool {
  count_agreeing(sizes, thread.measure) > 0
    or (sizes.all(size => size.measure.kind is not :thread)
      and sizes.any(size => size.measure.number == thread.measure.number))
}

// Finds two threads that differ although the records' sizes agree. A thread among those sizes
// usually outweighs them, since they may only be bins or serial numbers. It doesn't once a column
// with a thread is reassigned, since the bin may then be the one among the sizes.
pub fn find_hidden_threads(left: Profile, right: Profile) -> (Span, Span)? {
  claim if have_different_reassigned_threads(left, right) { result is not none }

  of_left = unshared_threads(left.threads, right.threads)
  of_right = unshared_threads(right.threads, left.threads)
  is_reassigned = left.has_reassigned_thread or right.has_reassigned_thread
  has_moved = of_left.any(thread => count_agreeing(of_right, thread.measure) > 0)
  for i, a in of_left {
    invariant if is_reassigned {
      every done in of_left[..i] {
        every b in of_right { done.measure.amount == b.measure.amount }
      }
    }

    for j, b in of_right {
      invariant if is_reassigned {
        every done in of_right[..j] { a.measure.amount == done.measure.amount }
      }

      if a.measure.amount == b.measure.amount { continue }

      // As when both are called "Bolt M8/M10", and another column says which.
      is_choice = not has_moved and allows_thread(left.sizes, a) and allows_thread(right.sizes, b)
      if is_reassigned or is_choice { return (a.span, b.span) }
    }
  }

  none
}
