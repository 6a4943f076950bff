// The stored data, and the rules that every change to it has to pass.
import error
import server/attachments
import server/saved_state { Tx }
import server/store
import ./names { MediaType, Name }
import ./plan { Manifest }
import ./planned { Planned }

pub const max_assets = 100
pub const max_versions = 16

// For each key. It's few enough that removing them all in one change works with STET_MEMORY=64M.
pub const max_unsent_versions = 5000

pub type Title = Text where 1 <= it.char_count() <= 200
pub type Score = Int where 0 <= it <= 1000
pub type ByteCount = Int where 0 <= it <= 1 << 40

pub type Subject = Text
  where 1 <= it.char_count() <= 200 and it.bytes.all(c => c >= ' ' and c != 127)

pub type Body = Text where 1 <= it.size <= 200_000

pub data IssueText { subject: Subject, plain: Body, html: Body? = none }

// A manifest holds its own reference to each of its files, and the store keeps a file for as long
// as any row does.
pub type Stage = draft | approved(Manifest) | sent(manifest: Manifest, at: Moment)

// A stage without what it holds. Its name is the word that replies show, and that the index has.
pub type StageKind = draft | approved | sent

pub fn Stage.kind(self) -> StageKind {
  match self {
    :draft => :draft
    :approved(_) => :approved
    :sent(_, _) => :sent
  }
}

// `reserved_bytes` is the part of the limit that's kept for what the sending program writes.
pub data Issue {
  title: Title,
  limit_bytes: ByteCount,
  reserved_bytes: ByteCount,
  stage: Stage = :draft,
  text: IssueText? = none,
}

pub fn Issue.manifest(self) -> Manifest? {
  match @stage {
    :draft => none
    :approved(manifest) | :sent(manifest, _) => manifest
  }
}

pub fn Issue.check_unsent(self) {
  if @stage is :sent(_, _) {
    fail error.conflict("the issue has been sent", code: "already_sent")
  }
}

pub fn Issue.required_text(self) -> IssueText {
  @text else fail error.new(404, "the issue has no text", code: "no_text")
}

fn Issue.fits_its_limit(self) -> Bool {
  manifest = @manifest() else return true
  manifest.frame.reserved_bytes == @reserved_bytes
    and manifest.frame.message_bytes(manifest.entries) <= @limit_bytes
}

pub data IssueIndexes { stage: store.Index<Text> }

pub IssueIndexes is store.Indexes<Text, Issue> {
  fn add_keys(edit self, _id: Text, issue: Issue) { @stage.add(issue.stage.kind().name) }
}

// One size of an asset. Its file is never replaced, so a score is always for the bytes that the
// writer saw.
pub data Version {
  id: Text,
  file_name: Name,
  media_type: MediaType,
  file: attachments.File,
  uploader_id: Text,
  score: Score? = none,
}

pub data Asset {
  versions: List<Version> = [],
  must_attach: Bool = false,
  was_refilled: Bool = false,  // It had been left with no versions, and then one was uploaded.
}

// A held asset outlasts its versions, so that its issue can't go out without it.
pub fn Asset.is_held(self) -> Bool { @must_attach or @versions.is_empty() or @was_refilled }

pub fn Asset.version(self, id: Str) -> Version {
  error.found(@versions.first_where(version => version.id == id))
}

// Counts the versions that each uploader has in each issue.
pub data AssetIndexes { uploads: store.Index<(Text, Text)> }

pub AssetIndexes is store.Indexes<(Text, Text), Asset> {
  fn add_keys(edit self, key: (Text, Text), asset: Asset) {
    for version in asset.versions { @uploads.add_amount((version.uploader_id, key.0), 1) }
  }
}

// The server library knows a caller's role only as a number, which is its rank.
pub table Role | rank: Int {
  contributor  | 1
  sender       | 2
  writer       | 3
}

pub fn is_writer(rank: Int) -> Bool { rank == Role.writer.rank }

// The token itself isn't stored.
pub data Key { name: Title, role: Role, hash: Text }
pub data KeyIndexes { hash: store.Index<Text> }

pub KeyIndexes is store.Indexes<Text, Key> {
  fn add_keys(edit self, _id: Text, key: Key) { @hash.add_unique(key.hash) }
}

pub type State {
  pub issues: store.Table<Text, Issue, store.InMemory, IssueIndexes> = store.Table(),
  // by issue and name
  pub assets: store.Table<(Text, Text), Asset, store.InMemory, AssetIndexes> = store.Table(),
  // The ids of the sent issues that nobody has confirmed as mailed. They're kept apart so that a
  // sent issue's own row never changes.
  pub unconfirmed: store.Table<Text, ()> = store.Table(),
  pub keys: store.Table<Text, Key, store.InMemory, KeyIndexes> = store.Table(),
}

pub State is store.Tables

pub const database = saved_state.Database<State>.new()

pub fn State.issue(self, id: Str) -> Issue { error.found(@issues.get(id)) }

// Call this before any edit of an issue or its assets.
pub fn State.draft(self, id: Str) -> Issue {
  issue = @issue(id)
  if issue.stage is not :draft {
    fail error.conflict("the issue isn't a draft", code: "not_draft")
  }

  issue
}

pub fn State.sent_manifest(self, id: Str) -> Manifest {
  :sent(manifest, _) =
    @issue(id).stage else fail error.conflict("the issue hasn't been sent", code: "not_sent")
  manifest
}

pub fn State.draft_asset(self, issue_id: Str, name: Str) -> Asset {
  _ = @draft(issue_id)
  @asset(issue_id, name)
}

pub fn State.asset(self, issue_id: Str, name: Str) -> Asset {
  error.found(@assets.get((issue_id, name)))
}

// Leaves an asset with just these of its versions. If that's none, it goes, unless it's held.
pub fn State.keep_versions(edit self, key: (Text, Text), asset: Asset, versions: [Version]) {
  if versions.is_empty() and not asset.is_held() {
    @assets.remove(key)
  } else {
    @assets.put(key, Asset { ..asset, versions })
  }
}

// In the order of their names.
pub fn State.assets_of(self, issue_id: Str) -> List<(Text, Asset)> {
  claim @has_just_these_assets(issue_id, result)

  @assets.keys_in(:under(issue_id))
    .map(key => (key.1, @assets.get(key) else panic("the key was just listed")))
}

pub fn State.count_unsent_versions(self, uploader_id: Str) -> Int {
  [StageKind.draft, StageKind.approved].sum(kind => {
    ids = @issues.all_with_key(it => it.stage, kind.name).keys()
    ids.sum(id => @assets.sum_by(it => it.uploads, (uploader_id, id)))
  })
}

pub State is saved_state.Stored {
  keeps_files = true

  // A key may be revoked while its request, such as a long upload, is still running.
  fn check_caller(self, user: saved_state.AppUser, _now: Moment) {
    if user.key_hash is not none and not @keys.has(user.id) {
      fail error.new(401, code: "key_revoked")
    }
  }

  // This runs after every change, whichever route made it. If a rule is broken, nothing is saved.
  fn rules(before: State, after: State, edit tx: Tx) {
    // A new table won't compile until it's listed here.
    State { issues, assets, unconfirmed, keys: _ } = after

    is_final = issues.all_old_rows(before.issues, issue => issue.stage is not :sent(_, _))
    kept_is_final = tx.keeps_rule("a sent issue is never changed or removed", is_final)
    proved require kept_is_final

    as_approved = issues.all_changes(before.issues, (_, earlier, later) => {
      issue = later else return true
      :sent(manifest, _) = issue.stage else return true
      earlier == Issue { ..issue, stage: :approved(manifest) }
    })

    kept_as_approved = tx.keeps_rule("what's sent is what was approved", as_approved)
    proved require kept_as_approved

    awaits_mailing = issues.all_changes(before.issues, (id, _, later) => {
      later?.stage is not some(:sent(_, _)) or unconfirmed.has(id)
    })

    kept_awaits_mailing = tx.keeps_rule("an issue is unconfirmed when it's sent", awaits_mailing)
    proved require kept_awaits_mailing

    just_sent = unconfirmed.all_changes(before.unconfirmed, (id, _, later) => {
      later is none
        or (before.issues.get(id)?.stage is some(:approved(_))
          and issues.get(id)?.stage is some(:sent(_, _)))
    })

    kept_just_sent = tx.keeps_rule("an issue only becomes unconfirmed by being sent", just_sent)
    proved require kept_just_sent

    fits = issues.all_changes(before.issues, (_, _, new) => new?.fits_its_limit() != false)
    tx.guard_rule("a manifest fits its issue's limit", fits)

    is_current = issues.all_changes(before.issues, (id, _, later) => match later?.stage {
      some(:approved(manifest)) => has_each_once(manifest, after.assets_of(id))
      else => true
    })

    kept_is_current = tx.keeps_rule("an approved manifest has each asset once", is_current)
    proved require kept_is_current

    is_frozen = assets.all_changes(before.assets, ((id, _), _, _) => {
      issues.get(id)?.stage is not some(:approved(_))
    })

    kept_is_frozen = tx.keeps_rule("an approved issue's assets don't change", is_frozen)
    proved require kept_is_frozen

    keeps_used = assets.all_changes(before.assets, ((id, _), earlier, later) => {
      match issues.get(id)?.stage {
        some(:sent(manifest, _)) => manifest.entries.all(entry => {
          not holds(earlier, entry.version) or holds(later, entry.version)
        })
        else => true
      }
    })

    kept_keeps_used =
      tx.keeps_rule("a sent issue's assets keep the versions that it used", keeps_used)
    proved require kept_keeps_used

    same_files = assets.all_changes(before.assets, (_, earlier, later) => {
      only_adds_or_scores(earlier else Asset {}, later else Asset {})
    })

    tx.guard_rule("a version arrives with no score, and its file is never replaced", same_files)

    if not is_writer(tx.role) {
      approves_nothing =
        issues.all_changes(before.issues, (_, _, later) => later?.stage is not some(:approved(_)))
      keeps_choices = assets.all_changes(before.assets, (_, earlier, later) => {
        choices_in(earlier else Asset {}) == choices_in(later else Asset {})
      })

      tx.guard_rule("only a writer scores, marks or approves", approves_nothing and keeps_choices)

      keeps_text =
        issues.all_changes(before.issues, (_, earlier, later) => earlier?.text == later?.text)
      tx.guard_rule("only a writer changes a text", keeps_text)

      keeps_held = assets.all_changes(before.assets, (_, earlier, later) => {
        earlier?.is_held() != true or later?.is_held() == true
      })

      tx.guard_rule("only a writer lets a held asset go", keeps_held)

      // A key that's already over the limit keeps its versions, and may still delete them.
      within_limit = assets.all_changes(before.assets, (_, earlier, later) => {
        (later else Asset {}).versions.all(version => {
          holds(earlier, version)
            or after.count_unsent_versions(version.uploader_id) <= max_unsent_versions
        })
      })

      tx.guard_rule("no upload takes a key past its limit", within_limit)
    }

    // This never runs, since it would take solving the issue again.
    if not tx.skips_proof {
      proved require every id: Text {
        if issues.row(id) is some(issue) and issue.stage is :approved(_) {
          before.issues.row(id) == some(issue) or after.has_best_manifest(id, issue)
        }
      }
    }
  }
}

// Its manifest was planned from it and its present assets, so all of Planned's claims hold.
spec fn State.has_best_manifest(self, id: Str, issue: Issue) -> Bool {
  any it: Planned {
    it.id == id
      and issue.stage is :approved(manifest)
      and manifest == it.manifest
      and issue.limit_bytes == it.issue.limit_bytes
      and issue.reserved_bytes == it.issue.reserved_bytes
      and issue.text == it.issue.text
      and @has_just_these_assets(id, it.assets)
  }
}

spec fn State.has_just_these_assets(self, issue_id: Str, assets: [(Text, Asset)]) -> Bool {
  (every (name, asset) in assets { @assets.row((issue_id, name)) == some(asset) })
    and (every name: Text {
      if @assets.row((issue_id, name)) is some(asset) { assets.has((name, asset)) }
    })
    and every i in 1..assets.size { assets[i - 1].0 < assets[i].0 }
}

fn holds(asset: Asset?, version: Version) -> Bool { asset is some(it) and it.versions.has(version) }

// Each version that's new has no score, and each other is as it was but for its score.
fn only_adds_or_scores(earlier: Asset, later: Asset) -> Bool {
  later.versions.all(version => match earlier.versions.first_where(it => it.id == version.id) {
    some(was) => version == Version { ..was, score: version.score }
    none => version.score is none
  })
}

// What the writer has decided about an asset: whether it's marked, and its scored versions.
fn choices_in(asset: Asset) -> (Bool, List<Version>) {
  (asset.must_attach, asset.versions.filter(it => it.score is not none))
}

// Each asset is there as one of its versions as they're scored now, and attached if it's marked.
fn has_each_once(manifest: Manifest, assets: [(Text, Asset)]) -> Bool {
  if manifest.entries.size != assets.size { return false }
  for i, (name, asset) in assets {
    entry = manifest.entries[i]
    if not (entry.asset == name
        and asset.versions.has(entry.version)
        and entry.version.score is not none
        and not (asset.must_attach and entry.is_link())) {
      return false
    }
  }

  true
}
