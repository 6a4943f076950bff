// These tests break each rule on purpose. The routes never do, so nothing else would notice if one
// were weakened.
import ./selection { Frame }

fn empty_manifest() -> Manifest {
  frame = Frame { reserved_bytes: 100, links_head: "", closing: "end" }
  Manifest { boundary: "B", frame, entries: [] }
}

fn issue_at(stage: Stage) -> Issue {
  Issue { title: "Week 1", limit_bytes: 103, reserved_bytes: 100, stage }
}

// Returns whether the rules allow this edit of the issue "1", which has the asset "map".
fn is_allowed(stage: Stage, make_edit: fn(edit State)) -> Bool {
  var before = State {}
  before.issues.put("1", issue_at(stage))
  before.assets.put(("1", "map"), Asset {})
  var after = copy before, tx = saved_state.fake_tx("wendy", Moment.epoch())
  make_edit(edit after)
  saved_state.run_rules(before, after, edit tx)
  tx.broken_rule is none
}

test "a manifest fits its issue's limit" {
  approved = issue_at(:approved(empty_manifest()))
  expect is_allowed(:draft, state => state.issues.put("1", approved))
  expect not is_allowed(:draft, state => state.issues.put("1", Issue {
    ..approved,
    limit_bytes: 102,
  }))

  expect not is_allowed(:draft, state => state.issues.put("1", Issue {
    ..approved,
    reserved_bytes: 101,
  }))
}

test "an approved issue's assets don't change" {
  expect is_allowed(:draft, state => state.assets.remove(("1", "map")))
  expect not is_allowed(:approved(empty_manifest()), state => state.assets.remove(("1", "map")))
  expect not is_allowed(
    :approved(empty_manifest()),
    state => state.assets.put(("1", "new"), Asset {}),
  )
}

test "a sent issue is never changed or removed" {
  sent = Stage.sent(empty_manifest(), Moment.epoch())
  expect not is_allowed(sent, state => state.issues.remove("1"))
  expect not is_allowed(sent, state => state.issues.put("1", issue_at(:draft)))
}

test "what's sent is what was approved" {
  sent = issue_at(:sent(empty_manifest(), Moment.epoch()))
  other = Manifest { ..empty_manifest(), boundary: "C" }
  expect is_allowed(:approved(empty_manifest()), state => state.issues.put("1", sent))
  expect not is_allowed(
    each(Stage.draft, Stage.approved(other)),
    state => state.issues.put("1", sent),
  )
}
