test "a notice names the records, and a record with no part number by its line" {
  (pair, pick) = (Pair.of(0, 1), Pick { column: 1, record: 1 })
  (event, expected): (Event, Str) = each(
    (:answered(pair, :same, 0), "Accepted A and line 3."),
    (:answered(pair, :different, 2), "Rejected A and line 3. Took back 2 answers."),
    (:answered(pair, :later, 0), "Postponed A and line 3."),
    (:repeated_answer(pair), "Left A and line 3 as they were."),
    (:picked_in_cluster(pick), "Keeping name from line 3."),
    (:picked_on_pair(pick), "Keeping name from line 3 if you accept."),
    (:undid_answers(pair, :different, 1), "Undone: rejected A and line 3."),
    (:undid_answers(pair, :same, 2), "Undone: accepted 2 sure pairs."),
  )
  expect text(catalog.parse("sku,name\nA,nut\n,nut\n"), event) == expected
}
