// Runs random histories on a Book and on a plain model of it, and compares what they say. What
// they're made of is in histories/.
import json
import ../spreadsheet { findings_csv }
import ./book { read_book }
import ./client_csv { read_rows }
import ./client_statuses { preview }
import ./histories/comparisons { compare_findings, compare_gaps, compare_plan, compare_verdicts }
import ./histories/model { Finding }
import ./histories/moves { Move, Sheet, play }
import ./histories/trial { Trial }

test "a book agrees with the model after every move, and reads back from JSON" (
  starts_tested: Bool,
  starts_faulty: Bool,
  moves: List<Move>,
) {
  set_time_limit(120s)
  var trial = Trial {}

  // Random moves alone would seldom nest anything, leave a page with nothing untested, or have
  // several claimed fixes waiting.
  trial.add([], [0, 1, 2])
  for (holder, held) in [(3, 0), (0, 1), (1, 2), (4, 1), (5, 2)] { trial.toggle(holder, held) }
  trial.route([3, 4])
  if starts_tested {
    for part in 0..6 {
      for check in 0..3 { trial.record(part, check, :passed) }
    }
  }

  if starts_faulty {
    for at, part in [2, 2, 1] {
      trial.log(Finding { part, checks: Set.of([0, at]), only_on: none, title: at })
      trial.claim_fix(at + 1)
    }
  }

  for move in moves {
    play(edit trial, move)
    compare_verdicts(trial)
    compare_findings(trial)
    compare_gaps(trial)
    compare_plan(trial)
    expect read_book(json.encode(trial.book)) == trial.book
  }

  fresh = preview(trial.book, read_rows(findings_csv(trial.book)))
  expect fresh.changes.is_empty() and fresh.left_out.is_empty()
}

// Random moves alone would seldom fix a fault and then change the sample under it.
test "a fixed fault's pages agree with the model, whatever happens afterwards" (moves: List<Move>) {
  set_time_limit(120s)
  var trial = Trial {}
  trial.add([], [0, 1, 2])
  for (holder, held) in [(3, 0), (0, 1), (1, 2), (4, 1), (5, 1)] { trial.toggle(holder, held) }
  trial.route([4])
  for part in [0, 1] {
    trial.log(Finding { part, checks: Set.of([0, 1]), only_on: none, title: 0 })
  }

  for (page, check) in [(4, 0), (4, 1), (5, 0)] {
    trial.make_exception(page, 1, check, :passed, [1, 2])
  }

  for id in [1, 2] { trial.retest(id, 3, true, Set()) }
  for move in moves {
    play(edit trial, move)
    compare_findings(trial)
    compare_verdicts(trial)
    expect read_book(json.encode(trial.book)) == trial.book
  }
}

// Random moves alone would seldom read a file into a book that has every kind of finding.
test "files of statuses agree with the model, for merged, claimed and fixed faults" (
  sheets: List<Sheet>,
) {
  var trial = Trial {}
  for title in 1..=4 {
    trial.log(Finding { part: 3, checks: Set.of([0]), only_on: none, title })
  }

  trial.merge([1, 2], 3, none)
  trial.claim_fix(3)
  trial.retest(4, 3, true, Set())
  for sheet in sheets {
    play(edit trial, :read_csv(sheet))
    compare_findings(trial)
    compare_verdicts(trial)
  }
}
