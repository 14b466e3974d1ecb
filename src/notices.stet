// The words for what the clerk has just done, for the status line.
import ./catalog { Catalog }
import ./pair { Pair }
import ./review { Pick, Verdict }

pub type Event =
  | answered(Pair, Verdict, withdrawn_count: Size)
  | repeated_answer(Pair)
  | moved_past_answer(Pair, standing: Verdict)
  | accepted_sure_pairs(count: Size, held_back_count: Size)
  | dropped_dispute
  | picked_in_cluster(Pick)
  | picked_on_pair(Pick)
  | picked_blank_number
  // `count` is how many answers one key gave, of which this is the first.
  | undid_answers(Pair, Verdict, count: Size)
  | undid_pick(Pick)
  | nothing_to_undo
  | undo_refused

pub table past_tense(verdict: Verdict) -> Str {
  :same      => "accepted"
  :different => "rejected"
  :later     => "postponed"
}

fn answered(parts: Catalog, pair: Pair, verdict: Verdict, withdrawn_count: Size) -> Text {
  verb = past_tense(verdict)
  var notice = "{verb[..1].upper_ascii()}{verb[1..]} {parts.names(pair)}."
  if withdrawn_count > 0 {
    notice.add(" Took back {withdrawn_count.with_noun("answer", "answers")}.")
  }

  notice
}

fn sure_pairs(count: Size) -> Text { count.with_noun("sure pair", "sure pairs") }

fn accepted_sure_pairs(count: Size, held_back_count: Size) -> Text {
  var notice = if count == 0 { "No sure pairs to accept." } else { "Accepted {sure_pairs(count)}." }
  if held_back_count > 0 {
    notice.add(" Left {held_back_count.with_commas()} with a warning for you to review.")
  }

  notice
}

fn picked_value(parts: Catalog, pick: Pick) -> Text {
  "{parts.columns[pick.column].name} from {parts.name(pick.record)}"
}

pub fn text(parts: Catalog, event: Event) -> Text {
  match event {
    :answered(pair, verdict, withdrawn_count) => answered(parts, pair, verdict, withdrawn_count)
    :repeated_answer(pair) => "Left {parts.names(pair)} as they were."
    :moved_past_answer(pair, standing) => "{parts.names(pair)} are still {past_tense(standing)}."
    :accepted_sure_pairs(count, held_back_count) => accepted_sure_pairs(count, held_back_count)
    :dropped_dispute => "Nothing was changed."
    :picked_in_cluster(pick) => "Keeping {picked_value(parts, pick)}."
    :picked_on_pair(pick) => "Keeping {picked_value(parts, pick)} if you accept."
    :picked_blank_number => "A blank part number can't survive."
    :undid_answers(pair, verdict, 1) => "Undone: {past_tense(verdict)} {parts.names(pair)}."
    :undid_answers(_, verdict, count) => "Undone: {past_tense(verdict)} {sure_pairs(count)}."
    :undid_pick(pick) => "Undone: keeping {picked_value(parts, pick)}."
    :nothing_to_undo => "There's nothing to undo."
    :undo_refused => "Can't undo: the earlier answers in review.json contradict each other."
  }
}
