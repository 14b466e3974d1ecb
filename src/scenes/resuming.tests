// Stopping a review, and coming back to it.
import server/scenarios { read_file, write_file }
import ./helpers {
  Presses, Stop, bolts, earlier_catalog, earlier_review, expect_shown, halt, play, press, quit,
  screen, start, state_of, type_slowly,
}

test "a review outlasts being stopped, and the original is untouched" with scenarios {
  play(() => {
    write_file("parts.csv", bolts)
    first = start("parts.csv", "2 to review")
    press(first, "y", "Accepted A and B")
    first.signal(each(:kill, :term))
    _ = first.wait_for_exit(10s)

    second = start("parts.csv", "Resumed after 1 step")
    press(second, "ns", "Saved 3 parts in reviews/parts/clean-1")
    press(second, "uu", "Undone: accepted A and B")
    expect quit(second) == 0
    expect read_file("parts.csv") == bolts
    expect read_file("reviews/parts/clean-1/catalog.csv")
      == "sku,name\nA,Hex bolt M8 x 40\nC,Nut hex M8\nD,Hex nut M8\n"
    expect quit(start("parts.csv", "2 to review")) == 0
  })
}

const nuts = "sku,name,bin\nA,Wing nut,\n,Wing nut M8,1\nC,Nut wing M8 brass,2\nD,Wing nut M8,3\n"

test "after any run of keys, a review that's stopped resumes as one that never was" (
  presses: Presses,
  stop: Stop,
) with scenarios {
  set_time_limit(120s)
  play(() => {
    write_file("parts.csv", nuts)
    steady = start("parts.csv --min-score 0 --folder steady", "6 to review")
    stopped = start("parts.csv --min-score 0 --folder stopped", "6 to review")
    for one in presses {
      steady.type_text(one.keys)
      type_slowly(stopped, one.keys)
    }

    expected = state_of(steady, "steady")
    halt(stopped, stop)
    resumed = start("parts.csv --min-score 0 --folder stopped", "to review")
    expect state_of(resumed, "stopped") == expected
    expect read_file("parts.csv") == nuts
  })
}

test "a review keeps its answers, even on pairs that now score too little to queue" with scenarios {
  play(() => {
    write_file("parts.csv", earlier_catalog)
    write_file("reviews/parts/review.json", earlier_review)
    program = start("parts.csv", "Resumed after 3 steps")
    press(program, "", "Different size: #10 vs 10mm")
    press(program, "l", "3 pairs")
    expect ["rejected", "accepted", "postponed"].all(status => screen(program).contains(status))
    expect quit(program) == 0
  })
}

const once_sure = """
  sku,name,Maker
  A,Contactor 3 pole 24V,Siemens
  B,Contactor 3 pole 24V,
  C,Contactor 3 pole 24V,ABB
  D,Nitrile gloves X-Large,
  E,Nitrile gloves Large,
  F,Pipe 316 DN25,
  G,Pipe 316L DN25,

  """

// This was saved when a accepted all four pairs.
const once_sure_review = `{"catalog_sha256":"cc72ca73531f62e747c8f4e9741c72ae7ed85cf1cc1e4d797400773948b73831","steps":[{"decide":{"pair":{"first":0,"second":1},"verdict":"same","at":"2027-01-07T05:56:28.440285Z","picks":[],"withdrawn":[],"interruptions":[],"is_follow_up":false}},{"decide":{"pair":{"first":1,"second":2},"verdict":"same","at":"2027-01-07T05:56:28.440285Z","picks":[],"withdrawn":[],"interruptions":[],"is_follow_up":true}},{"decide":{"pair":{"first":3,"second":4},"verdict":"same","at":"2027-01-07T05:56:28.440285Z","picks":[],"withdrawn":[],"interruptions":[],"is_follow_up":true}},{"decide":{"pair":{"first":5,"second":6},"verdict":"same","at":"2027-01-07T05:56:28.440285Z","picks":[],"withdrawn":[],"interruptions":[],"is_follow_up":true}}],"naming":{"descriptions":[],"others":[]},"inherited":{"step_count":0,"survivors":[],"rechecks":[]}}`

test "what `a` accepted before stands, although it would now be left or isn't sure" with scenarios {
  play(() => {
    write_file("parts.csv", once_sure)
    write_file("reviews/parts/review.json", once_sure_review)
    for (options, notice) in [
      ("", "Resumed after 1 step."),
      ("--from reviews/parts --folder next", "Carried 4, to ask again 0, dropped 0."),
    ] {
      program = start("parts.csv {options}", notice)
      press(program, "l", "85 accepted  F")
      expect_shown(program, ["45 accepted  D", "0 to review  0 postponed  7 records → 3 parts"])
      expect quit(program) == 0
    }
  })
}
