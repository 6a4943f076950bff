// These tests break each rule on purpose. The routes never do, so nothing else would notice if one
// were weakened.
import ./selection { Delivery, Entry, Frame }

fn version(id: Str, score: Score? = 5) -> Version {
  file = attachments.fake_file(id)
  Version { id, file_name: "a.png", media_type: "image/png", file, uploader_id: "carl", score }
}

fn map_asset() -> Asset {
  Asset { versions: [version("used"), version("spare"), version("new", none)] }
}

fn map_entry(delivery: Delivery = :link("url")) -> Entry {
  Entry { asset: "map", version: version("used"), delivery, score: 0, text: "" }
}

// With the map as a link, its message is 103 bytes.
fn manifest_of(entries: [Entry] = [map_entry()]) -> Manifest {
  frame = Frame { reserved_bytes: 100, links_head: "", closing: "end" }
  Manifest { boundary: "B", frame, entries }
}

fn issue_at(stage: Stage) -> Issue {
  Issue { title: "Week 1", limit_bytes: 1000, reserved_bytes: 100, stage }
}

fn approved() -> Stage { :approved(manifest_of()) }

fn sent(manifest: Manifest = manifest_of()) -> Stage { :sent(manifest, Moment.epoch()) }

fn State.set_stage(edit self, stage: Stage) { @issues.put("1", issue_at(stage)) }

fn State.send(edit self) {
  @set_stage(sent())
  @unconfirmed.put("1", ())
}

fn State.set_map(edit self, versions: [Version], must_attach: Bool = false) {
  @assets.put(("1", "map"), Asset { versions, must_attach })
}

// Edits the issue "1", which has the asset "map", and returns the first rule that this breaks.
fn broken_rule(
  stage: Stage,
  by: Role = :writer,
  map: Asset = map_asset(),
  make_edit: fn(edit State),
) -> Text? {
  var before = State {}
  before.set_stage(stage)
  before.assets.put(("1", "map"), map)
  rule_broken_in(before, by, make_edit)
}

fn rule_broken_in(before: State, by: Role, make_edit: fn(edit State)) -> Text? {
  var after = copy before, tx = saved_state.fake_tx("wendy", Moment.epoch(), by.rank)
  make_edit(edit after)
  saved_state.run_rules(before, after, edit tx)
  tx.broken_rule.map(it => "{it.text()}")
}

test "a manifest fits its issue's limit" {
  exact = Issue { ..issue_at(approved()), limit_bytes: 103 }
  expect broken_rule(:draft, state => state.issues.put("1", exact)) is none
  wrong = each(Issue { ..exact, limit_bytes: 102 }, Issue { ..exact, reserved_bytes: 101 })
  expect broken_rule(:draft, state => state.issues.put("1", wrong))
    == "a manifest fits its issue's limit"
}

test "an approved manifest has each asset once, as one of its scored versions" {
  expect broken_rule(:draft, state => state.set_stage(approved())) is none
  entry = map_entry()
  wrong: List<List<Entry>> = [
    [],
    [entry, entry],
    [Entry { ..entry, asset: "menu" }],
    [Entry { ..entry, version: version("deleted") }],
    [Entry { ..entry, version: version("used", 6) }],
    [Entry { ..entry, version: version("new", none) }],
  ]

  for entries in wrong {
    expect broken_rule(:draft, state => state.set_stage(:approved(manifest_of(entries))))
      == "an approved manifest has each asset once"
  }
}

test "a marked asset has to be attached" {
  for entry in [map_entry(:attachment), map_entry()] {
    marked: List<(Text, Asset)> = [("map", Asset { ..map_asset(), must_attach: true })]
    expect has_each_once(manifest_of([entry]), marked) == (entry.delivery is :attachment)
  }
}

test "an approved issue's assets don't change" {
  rule = "an approved issue's assets don't change"
  expect broken_rule(:draft, state => state.assets.remove(("1", "map"))) is none
  expect broken_rule(approved(), state => state.assets.remove(("1", "map"))) == rule
  expect broken_rule(approved(), state => state.assets.put(("1", "new"), Asset {})) == rule
}

test "a sent issue's assets keep the versions that it links or attaches" {
  rule = "a sent issue's assets keep the versions that it used"
  stage = sent(manifest_of([each(map_entry(), map_entry(:attachment))]))
  expect broken_rule(stage, state => state.set_map([version("used")])) is none
  expect broken_rule(stage, state => state.set_map([version("spare")])) == rule
  expect broken_rule(stage, state => state.assets.remove(("1", "map"))) == rule

  swapped = Version { ..version("used"), file: attachments.fake_file("another file") }
  expect broken_rule(stage, state => state.set_map([swapped])) == rule
}

test "a sent issue is never changed or removed" {
  rule = "a sent issue is never changed or removed"
  expect broken_rule(sent(), state => state.issues.remove("1")) == rule
  expect broken_rule(sent(), state => state.set_stage(:draft)) == rule
}

test "what's sent is what was approved" {
  rule = "what's sent is what was approved"
  other = Manifest { ..manifest_of(), boundary: "C" }
  expect broken_rule(approved(), state => state.send()) is none
  expect broken_rule(each(Stage.draft, Stage.approved(other)), state => state.send()) == rule

  larger = Issue { ..issue_at(sent()), limit_bytes: 2000 }
  expect broken_rule(approved(), state => state.issues.put("1", larger)) == rule
  expect broken_rule(approved(), state => state.issues.put("1", issue_with_text(sent()))) == rule
}

test "an issue is unconfirmed when it's sent" {
  expect broken_rule(approved(), state => state.set_stage(sent()))
    == "an issue is unconfirmed when it's sent"
}

test "an issue only becomes unconfirmed by being sent" {
  (stage, id) = (each(Stage.draft, approved(), sent()), each("1", "unknown"))
  expect broken_rule(stage, state => state.unconfirmed.put(id, ()))
    == "an issue only becomes unconfirmed by being sent"
}

test "a version arrives with no score, and its file is never replaced" {
  rule = "a version arrives with no score, and its file is never replaced"
  expect broken_rule(:draft, state => state.set_map([version("new", 1), version("next", none)]))
    is none
  expect broken_rule(:draft, state => state.set_map([version("next", 1)])) == rule

  swapped = Version {
    ..map_asset().versions[each(0, 2)],
    file: attachments.fake_file("another file"),
  }

  expect broken_rule(:draft, state => state.set_map([swapped])) == rule
}

test "only a writer lets a held asset go" {
  (rule, unscored) = ("only a writer lets a held asset go", version("new", none))
  refilled = Asset { versions: [unscored], was_refilled: true }
  held = each(Asset {}, refilled)
  expect broken_rule(:draft, :contributor, held, state => state.assets.remove(("1", "map"))) == rule
  expect broken_rule(:draft, :contributor, held, state => state.set_map([unscored])) == rule
  expect broken_rule(:draft, :writer, held, state => state.assets.remove(("1", "map"))) is none
}

test "only a writer scores, marks or approves" {
  (rule, role) = ("only a writer scores, marks or approves", each(Role.contributor, Role.sender))
  scored: List<Version> = [version("used"), version("spare")]
  expect broken_rule(:draft, role, state => state.set_map(scored + [version("next", none)])) is none
  expect broken_rule(:draft, role, state => state.set_map(scored + [version("new", 1)])) == rule
  expect broken_rule(:draft, role, state => state.set_map(scored, must_attach: true)) == rule
  expect broken_rule(:draft, role, state => state.set_map(scored[..1])) == rule
  expect broken_rule(:draft, role, state => state.assets.remove(("1", "map"))) == rule
  expect broken_rule(:draft, role, state => state.set_stage(approved())) == rule
}

fn issue_with_text(stage: Stage) -> Issue {
  Issue { ..issue_at(stage), text: IssueText { subject: "Hi", plain: "Hi" } }
}

test "only a writer changes a text" {
  changed = issue_with_text(:draft)
  expect broken_rule(:draft, state => state.issues.put("1", changed)) is none
  expect broken_rule(
    :draft,
    each(Role.contributor, Role.sender),
    state => state.issues.put("1", changed),
  ) == "only a writer changes a text"
}

// Gives an issue this many more unscored versions, 16 to an asset.
fn State.add_uploads(edit self, id: Str, uploader_id: Str, count: Int) {
  sample = Version { ..version("sample", none), uploader_id }
  for i in 0..count by 16 {
    var asset = @assets.get((id, "a{i}")) else Asset {}
    for n in i..min(i + 16, count) {
      asset.versions.push(Version { ..sample, id: "{uploader_id}{n}" })
    }

    @assets.put((id, "a{i}"), asset)
  }
}

type StageNumber = Int where 0 <= it <= 2
data Share { stage: StageNumber, carls: u8, others: u8 }
type Shares = List<Share> where it.size <= 5

test "no upload takes a key past its limit, however its versions are spread" (shares: Shares) {
  var before = State {}, unsent = 0
  for i, share in shares {
    before.issues.put("other {i}", issue_at([Stage.draft, approved(), sent()][share.stage]))
    before.add_uploads("other {i}", "carl", share.carls)
    before.add_uploads("other {i}", "cleo", share.others)
    if share.stage != 2 { unsent += share.carls }
  }

  before.set_stage(:draft)
  before.add_uploads("1", "carl", 4999 - unsent)
  one: List<Version> = [version("first", none)]
  two = one + [version("second", none)]
  expect rule_broken_in(before, :contributor, state => state.set_map(one)) is none
  expect rule_broken_in(before, :contributor, state => state.set_map(two))
    == "no upload takes a key past its limit"
  expect rule_broken_in(before, :writer, state => state.set_map(two)) is none
}

test "a key that's already over its limit may still delete a version" {
  var before = State {}
  before.set_stage(:draft)
  before.add_uploads("1", "carl", 6000)
  before.set_map([version("first", none), version("second", none)])
  expect rule_broken_in(before, :contributor, state => state.set_map([version("second", none)]))
    is none
}
