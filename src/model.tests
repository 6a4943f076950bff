// Sends generated edits to the server, and makes them in a plain list of one issue's versions. The
// proofs say what can't be saved, and this shows that what's asked for is saved, and then sent.
import json
import server/scenarios { anonymous, kill, Reply, start, TestClient }
import ./scene {
  contributor, expect_refusal, give_score, new_issue, new_version, post_file, send_issue,
  try_to_approve, with_new_key, with_server, writer,
}

with scenarios

type AssetName = form | map

// `pick` chooses among the versions that there are.
type Step =
  | upload(asset: AssetName, bytes: u8)
  | contribute(asset: AssetName, bytes: u8)
  | remove_contributions
  | score(pick: u8, points: u8)
  | delete(pick: u8)
  | mark(asset: AssetName, must_attach: Bool)
  | approve_and_reopen
  | crash

type Steps = List<Step> where it.size <= 10

data Upload { asset: AssetName, id: Text, contents: Text, is_anns: Bool, score: Int? = none }

data Model {
  issue: Text,
  ann: TestClient,
  anns_key: Text,
  present: List<AssetName> = [],
  marked: List<AssetName> = [],
  left_empty: List<AssetName> = [],
  uploads: List<Upload> = [],
}

fn Model.path(self, upload: Upload) -> Text {
  "{@issue}/assets/{upload.asset.name}/versions/{upload.id}"
}

fn Model.uploads_of(self, asset: AssetName) -> List<Upload> {
  @uploads.filter(it => it.asset == asset)
}

fn Model.assets(self) -> List<AssetName> { AssetName.all.filter(it => @present.has(it)) }

fn Model.can_be_planned(self) -> Bool {
  @assets().all(asset => @uploads_of(asset).any(it => it.score is not none))
}

fn Model.forget(edit self, upload: Upload) {
  @uploads.retain(it => it.id != upload.id)
  if @uploads_of(upload.asset).is_empty() {
    if @marked.has(upload.asset) { @left_empty.push_unique(upload.asset) }
    if not @left_empty.has(upload.asset) { @present.retain(it => it != upload.asset) }
  }
}

fn Model.take_step(edit self, step: Step) {
  match step {
    :upload(asset, bytes) | :contribute(asset, bytes) => {
      (contents, is_anns) = ("file {@uploads.size}" + "x".repeat(bytes), step is :contribute(_, _))
      reply = post_file(if is_anns { @ann } else { writer() }, @issue, asset.name, contents)
      @uploads.push(Upload { asset, id: reply.text_at("id"), contents, is_anns })
      @present.push_unique(asset)
    }
    :remove_contributions => {
      (anns, reply) = (@uploads.filter(it => it.is_anns), writer().delete("{@anns_key}/uploads"))
      expect reply.int_at("versions_removed") == anns.size
      expect reply.int_at("versions_kept") == 0 and reply.int_at("kept_in.size") == 0
      expect reply.int_at("bytes_freed") == anns.sum(it => it.contents.size)
      for upload in anns { @forget(upload) }
    }
    :score(pick, points) => if not @uploads.is_empty() {
      at = Int(pick) % @uploads.size
      expect give_score(@path(@uploads[at]), points).status() == 200
      @uploads[at].score = Int(points)
    }
    :delete(pick) => if not @uploads.is_empty() {
      upload = @uploads[Int(pick) % @uploads.size]
      expect writer().delete(@path(upload)).status() == 204
      @forget(upload)
    }
    :mark(asset, must_attach) => {
      exists = @assets().has(asset)
      form = json.object().put("must_attach", must_attach).finish()
      status = writer().patch("{@issue}/assets/{asset.name}", form).status()
      expect status == if exists { 200 } else { 404 }
      @marked.retain(it => it != asset)
      if exists and must_attach { @marked.push(asset) }
    }
    :approve_and_reopen => {
      status = try_to_approve(@issue).status()
      expect status == if @can_be_planned() { 200 } else { 409 }
      expect writer().delete("{@issue}/approval").status() == 204
    }
    :crash => {
      kill()
      start([])
    }
  }
}

fn Model.expect_same_assets(self) {
  listed = writer().get("{@issue}/assets")
  expect listed.int_at("assets.size") == @assets().size
  for i, asset in @assets() {
    expect listed.text_at("assets.{i}.name") == asset.name
    expect listed.json_at("assets.{i}.must_attach") == json.encode(@marked.has(asset))
    expect listed.int_at("assets.{i}.versions.size") == @uploads_of(asset).size
    for j, upload in @uploads_of(asset) {
      expect listed.text_at("assets.{i}.versions.{j}.id") == upload.id
      expect listed.json_at("assets.{i}.versions.{j}.score")
        == if upload.score is some(score) { "{score}" } else { "null" }
    }
  }
}

// This holds whatever the rules are for when an asset goes, so it doesn't ask the model.
fn expect_taking_back_changes_nothing(issue: Str) {
  (carl, listed) = (contributor(), writer().get("{issue}/assets").body)
  for asset in AssetName.all {
    expect carl.delete(new_version(carl, issue, asset.name, "a mistake")).status() == 204
    expect writer().get("{issue}/assets").body == listed
  }
}

// Everything fits, so each asset goes out at its highest score, as the file that was uploaded.
fn Model.expect_best_files(self, manifest: Reply) {
  top_scores = @assets().map(asset => @uploads_of(asset).filter_map(it => it.score).max() else 0)
  expect manifest.int_at("total_score") == top_scores.sum()
  expect manifest.int_at("attachments.size") + manifest.int_at("links.size") == @assets().size
  for upload in @uploads {
    kept = writer().get(@path(upload))
    if manifest.contains(upload.id) {
      expect upload.score is not none and kept.body == upload.contents
      expect writer().get("{@issue}/files/{upload.id}").body == upload.contents
    } else {
      expect kept.status() == 404
      expect anonymous().get("/files/{manifest.text_at("id")}/{upload.id}").status() == 404
    }
  }
}

fn Model.expect_used_contributions_kept(self, manifest: Reply) {
  used = @uploads.count(it => it.is_anns and manifest.contains(it.id))
  kept_in: List<Text> = if used == 0 { [] } else { [manifest.text_at("id")] }
  reply = writer().delete("{@anns_key}/uploads")
  expect reply.int_at("versions_removed") == 0 and reply.int_at("versions_kept") == used
  expect reply.json_at("kept_in") == json.encode(kept_in)
}

fn follow(steps: [Step]) {
  with_server(() => {
    (ann, anns_key) = with_new_key("ann", "contributor")
    var model = Model { issue: new_issue(), ann, anns_key }
    first_steps: List<Step> = [:upload(:form, 9), :upload(:map, 200), :score(0, 3), :score(1, 5)]
    for step in first_steps + steps {
      model.take_step(step)
      model.expect_same_assets()
    }

    expect_taking_back_changes_nothing(model.issue)
    approval = try_to_approve(model.issue)
    if not model.can_be_planned() {
      expect_refusal(approval, 409, "unscored")
      return
    }

    manifest = send_issue(writer(), model.issue)
    expect writer().post("{model.issue}/cleanup", "").status() == 200
    model.expect_best_files(manifest)
    model.expect_used_contributions_kept(manifest)
  })
}

test "the server agrees with a plain list of versions" (steps: Steps) { follow(steps) }

// Generated steps seldom empty an asset while it's marked.
test "it agrees after any three uploads, deletions or unmarkings of a marked asset" {
  set_time_limit(120s)
  changes: List<Step> = [:upload(:form, 1), :delete(0), :delete(1), :mark(:form, false)]
  follow([:mark(:form, true), each(changes), each(changes), each(changes)])
}

test "an asset with no versions stays when it's unmarked, and holds up its issue" {
  follow([:mark(:form, true), :delete(0), :mark(:form, false)])
}

test "it agrees on which assets a removal of a key's uploads leaves, held or not" {
  changes: List<Step> = [
    :contribute(:form, 1),
    :delete(0),
    :mark(:form, false),
    :remove_contributions,
  ]
  first: List<Step> = [:mark(:form, each(false, true)), :delete(0)]
  follow(first + [each(changes), each(changes), :remove_contributions])
}
