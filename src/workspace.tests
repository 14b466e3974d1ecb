import file_details
import system { FakeDisk }
import unix { FakeProcess }
import ./fixtures { decide }
import ./pair { Pair }
import ./recheck
import ./review { Verdict }

with Fs, Disk, FileInfo, FileControl = FakeDisk.new(), Process = FakeProcess.new()

const nuts = "sku,name\nA,nut\nB,nut\nC,nut\n"

// The pick is there so that it has to be saved and read back too.
fn decide_with_pick(a: Size, b: Size, verdict: Verdict) -> Step {
  decide(a, b, verdict, [Pick { column: 1, record: b }])
}

fn resume(text: Str = nuts) -> Review {
  open("work", text).resume_or_begin(catalog.read_sheet(text)).0
}

fn save_with_snapshot(decisions: Review) {
  var space = open("work", nuts)
  if space.missing_snapshot(nuts) is some(snapshot) { space.save_once(snapshot) }
  space.save_review(decisions, Naming {})
}

test "a review is resumed as it was left, but only on the same catalog" {
  expect resume().steps.is_empty()
  decisions = Review(3, [
    decide_with_pick(0, 1, :same),
    decide_with_pick(1, 2, :later),
    :pick(Pick { column: 0, record: 1 }),
  ])
  open("work", nuts).save_review(decisions, Naming {})
  expect resume() == decisions
  expect resume(nuts.replace("C", "D")) fails Refusal.other_catalog
}

test "a damaged review is refused" {
  steps: List<Step> = [
    decide_with_pick(0, 1, :same),
    decide_with_pick(1, 2, :same),
    decide_with_pick(0, 2, :later),
  ]
  open("work", nuts).save_review(Review(3, steps), Naming { part_number: 0, descriptions: [1] })
  (good, bad) = each(
    ("later", "different"),
    (`"second":2`, `"second":3`),
    (`"second":1`, `"second":0`),
    (`"column":1`, `"column":2`),
    (`"part_number":0`, `"part_number":2`),
    (`"descriptions":[1]`, `"descriptions":[2]`),
    (`"others":[]`, `"others":[2]`),
    ("]}", ""),
  )
  io.save("work/review.json", io.read_text("work/review.json").replace(good, bad))
  expect resume() fails Refusal.damaged(_)
}

test "a power cut during a save leaves the old review or the new one" {
  (before, after) =
    (Review(3, [decide_with_pick(0, 1, :same)]), Review(3, [decide_with_pick(0, 1, :different)]))
  open("work", nuts).save_review(before, Naming {})
  Disk.power_loss_after = each(0..10)
  var is_saved = true
  open("work", nuts).save_review(after, Naming {}) catch _ { is_saved = false }
  Disk.restart(each(0..5))
  expect resume() == after or (not is_saved and resume() == before)
}

test "each clean copy gets a folder of its own" {
  space = open("work", nuts)
  expect space.save_clean_copy([File { name: "a", contents: "one" }]) == "work/clean-1"
  expect space.save_clean_copy([File { name: "a", contents: "two" }]) == "work/clean-2"
  expect io.read_text("work/clean-1/a") == "one" and io.read_text("work/clean-2/a") == "two"
}

test "a power cut leaves all of a clean copy or none of it" {
  space = open("work", nuts)
  Disk.power_loss_after = each(0..20)
  _ = space.save_clean_copy([
    File { name: "a", contents: "one" },
    File { name: "b", contents: "two" },
  ]) catch _ {
    ""
  }

  Disk.restart(each(0..5))
  if io.exists("work/clean-1") {
    expect io.read_text("work/clean-1/a") == "one" and io.read_text("work/clean-1/b") == "two"
  }
}

test "a review can be read without its catalog, as long as it has a sound snapshot" {
  expect load_earlier("work") fails Unusable.missing
  decisions = Review(3, [decide_with_pick(0, 1, :same)])
  open("work", nuts).save_review(decisions, Naming {})
  expect load_earlier("work") fails Unusable.needs_resuming
  for _ in 0..2 { save_with_snapshot(decisions) }
  expect load_earlier("work") == (catalog.parse(nuts), decisions, Naming {})

  io.save("work/snapshot-1", nuts.replace("C", "D"))
  expect load_earlier("work") fails Unusable.needs_resuming
  save_with_snapshot(decisions)
  expect load_earlier("work").0 == catalog.parse(nuts)
  expect io.list_names("work") == ["review.json", "snapshot-1", "snapshot-2"]
}

test "a file that goes with the review can be saved again, but replaces no other" {
  space = open("work", nuts)
  for _ in 0..2 { space.save_once(File { name: "a", contents: "one" }) }
  expect space.save_once(File { name: "a", contents: "two" }) fails io.Error { reason: :exists, .. }
  expect io.read_text("work/a") == "one"
}

test "what was carried over is resumed too, and refused if it's damaged" {
  changes: List<recheck.Change> = [
    recheck.Change { record: 2, heading: "name", was: "pin", now: "nut" },
  ]
  decisions = Review(3, [decide_with_pick(0, 1, :same)], Inheritance {
    step_count: 1,
    survivors: Set.of([Size(1)]),
    rechecks: [recheck.Recheck { pair: Pair.of(1, 2), changes }],
  })

  open("work", nuts).save_review(decisions, Naming {})
  expect resume() == decisions
  expect open_new("work", nuts) fails Refusal.not_new
  (good, bad) = each(
    (`"step_count":1`, `"step_count":2`),
    (`"survivors":[1]`, `"survivors":[3]`),
    (`"first":1,"second":2`, `"first":2,"second":3`),
    (`"record":2`, `"record":0`),
  )
  io.save("work/review.json", io.read_text("work/review.json").replace(good, bad))
  expect resume() fails Refusal.damaged(_)
}

test "a save that fails, however far it got, isn't taken for another review" {
  var space = open("work", nuts)
  for verdict in [Verdict.same, :different] {
    Fs.failing_changes = [each(0..10)]
    space.save_review(Review(3, [decide_with_pick(0, 1, verdict)]), Naming {}) catch io.Error(_) {}
  }

  Fs.failing_changes = []
  last = Review(3, [decide_with_pick(0, 1, :later)])
  space.save_review(last, Naming {})
  expect space.resume_or_begin(catalog.read_sheet(nuts)).0 == last
}

test "a review.json that's a link is saved where it leads, even outside its folder" {
  var space = open("work", nuts)
  (target, path): (Path, Path) =
    each(("kept.json", "work/kept.json"), ("../kept.json", "kept.json"))
  file_details.make_symlink(target, "work/review.json")
  for verdict in [Verdict.same, :different] {
    space.save_review(Review(3, [decide_with_pick(0, 1, verdict)]), Naming {})
    expect io.read_text(path).contains(verdict.name)
  }
}
