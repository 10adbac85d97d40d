import ./samples { bells, faulty_bells }

// Keeps the verdicts that are still up to date, and adds the rest.
fn judge_after(earlier: [Judged], written: Manuscript) -> List<Judged> {
  puzzles = puzzles_in(written)
  var judged: List<Judged> = earlier[..count_up_to_date(earlier, puzzles)]
  while next_trial(judged, puzzles) is some(trial) { judged.push(trial.judge()) }
  expect are_complete(judged, puzzles)
  judged
}

test "verdicts approve a manuscript only once its last page has one" {
  judged = judge_after([], bells)
  expect judged.size == 3 and approve(judged, bells)
  expect not approve(judged[..each(0..3)], bells)
}

test "the verdicts on one manuscript don't approve another that opens the same way" {
  judged = judge_after([], bells)
  expect count_up_to_date(judged, puzzles_in(faulty_bells)) == 2
  expect not approve(judged, faulty_bells)
  expect not approve(judge_after(judged, faulty_bells), faulty_bells)
}

test "a new title or note needs no new verdict, but has to keep its limit" {
  judged = judge_after([], bells)
  var changed = Manuscript { ..bells, title: "Chimes" }
  changed.pages[0].note = "Ding."
  expect next_trial(judged, puzzles_in(changed)) is none and approve(judged, changed)
  expect not approve(judged, Manuscript { ..changed, title: "" })
}
