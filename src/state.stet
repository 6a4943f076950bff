// The stored data. rules.stet has the rules that every change to it has to pass.
import error
import server/attachments
import server/saved_state { Tx }
import server/store
import ./names { MediaType, Name }
import ./plan { Manifest }
import ./planned { Planned }

part rules

pub const max_assets = 100
pub const max_versions = 16

// For each key. It's few enough that removing them all in one change works with STET_MEMORY=64M.
pub const max_unsent_versions = 5000

pub type Title = Text where 1 <= it.char_count() <= 200
pub type Score = Int where 0 <= it <= 1000
pub type ByteCount = Int where 0 <= it <= 1 << 40

pub type Subject = Text
  where 1 <= it.char_count() <= 200 and it.bytes.all(c => c >= ' ' and c != 127)

pub type Body = Text where 1 <= it.size <= 200_000

pub data IssueText { subject: Subject, plain: Body, html: Body? = none }

// A manifest holds its own reference to each of its files, and the store keeps a file for as long
// as any row does.
pub type Stage = draft | approved(Manifest) | sent(manifest: Manifest, at: Moment)

// A stage without what it holds. Its name is the word that replies show, and that the index has.
pub type StageKind = draft | approved | sent

pub fn Stage.kind(self) -> StageKind {
  match self {
    :draft => :draft
    :approved(_) => :approved
    :sent(_, _) => :sent
  }
}

// `reserved_bytes` is the part of the limit that's kept for what the sending program writes.
pub data Issue {
  title: Title,
  limit_bytes: ByteCount,
  reserved_bytes: ByteCount,
  stage: Stage = :draft,
  text: IssueText? = none,
}

pub fn Issue.manifest(self) -> Manifest? {
  match @stage {
    :draft => none
    :approved(manifest) | :sent(manifest, _) => manifest
  }
}

// A sent issue keeps what it links or attaches, through any cleanup or removal.
pub fn Issue.keeps_forever(self, version: Version) -> Bool {
  @stage is :sent(manifest, _) and manifest.entry_for(version.id) is not none
}

pub fn Issue.check_unsent(self) {
  if @stage is :sent(_, _) {
    fail error.conflict("the issue has been sent", code: "already_sent")
  }
}

pub fn Issue.required_text(self) -> IssueText {
  @text else fail error.new(404, "the issue has no text", code: "no_text")
}

pub data IssueIndexes { stage: store.Index<Text> }

pub IssueIndexes is store.Indexes<Text, Issue> {
  fn add_keys(edit self, _id: Text, issue: Issue) { @stage.add(issue.stage.kind().name) }
}

// One size of an asset. Its file is never replaced, so a score is always for the bytes that the
// writer saw.
pub data Version {
  id: Text,
  file_name: Name,
  media_type: MediaType,
  file: attachments.File,
  uploader_id: Text,
  score: Score? = none,
}

pub data Asset {
  versions: List<Version> = [],
  must_attach: Bool = false,
  was_refilled: Bool = false,  // It had been left with no versions, and then one was uploaded.
}

// A held asset outlasts its versions, so that its issue can't go out without it.
pub fn Asset.is_held(self) -> Bool { @must_attach or @versions.is_empty() or @was_refilled }

pub fn Asset.version(self, id: Str) -> Version {
  error.found(@versions.first_where(version => version.id == id))
}

// Counts the versions that each uploader has in each issue.
pub data AssetIndexes { uploads: store.Index<(Text, Text)> }

pub AssetIndexes is store.Indexes<(Text, Text), Asset> {
  fn add_keys(edit self, key: (Text, Text), asset: Asset) {
    for version in asset.versions { @uploads.add_amount((version.uploader_id, key.0), 1) }
  }
}

// The server library knows a caller's role only as a number, which is its rank.
pub table Role | rank: Int {
  contributor  | 1
  sender       | 2
  writer       | 3
}

pub fn is_writer(rank: Int) -> Bool { rank == Role.writer.rank }

// The token itself isn't stored.
pub data Key { name: Title, role: Role, hash: Text }
pub data KeyIndexes { hash: store.Index<Text> }

pub KeyIndexes is store.Indexes<Text, Key> {
  fn add_keys(edit self, _id: Text, key: Key) { @hash.add_unique(key.hash) }
}

pub type State {
  pub issues: store.Table<Text, Issue, store.InMemory, IssueIndexes> = store.Table(),
  // by issue and name
  pub assets: store.Table<(Text, Text), Asset, store.InMemory, AssetIndexes> = store.Table(),
  // The ids of the sent issues that nobody has confirmed as mailed. They're kept apart so that a
  // sent issue's own row never changes.
  pub unconfirmed: store.Table<Text, ()> = store.Table(),
  pub keys: store.Table<Text, Key, store.InMemory, KeyIndexes> = store.Table(),
}

pub State is store.Tables

pub const database = saved_state.Database<State>.new()

pub fn State.issue(self, id: Str) -> Issue { error.found(@issues.get(id)) }

// Call this before any edit of an issue or its assets.
pub fn State.draft(self, id: Str) -> Issue {
  issue = @issue(id)
  if issue.stage is not :draft {
    fail error.conflict("the issue isn't a draft", code: "not_draft")
  }

  issue
}

pub fn State.sent_manifest(self, id: Str) -> Manifest {
  :sent(manifest, _) =
    @issue(id).stage else fail error.conflict("the issue hasn't been sent", code: "not_sent")
  manifest
}

pub fn State.draft_asset(self, issue_id: Str, name: Str) -> Asset {
  _ = @draft(issue_id)
  @asset(issue_id, name)
}

pub fn State.asset(self, issue_id: Str, name: Str) -> Asset {
  error.found(@assets.get((issue_id, name)))
}

// Removes the versions that `goes` picks from the asset at `key`, and returns them. If none are
// left, the asset goes too, unless it's held.
pub fn State.remove_versions(
  edit self,
  key: (Text, Text),
  asset: Asset,
  goes: pure fn(Version) -> Bool,
) -> List<Version> {
  claim every it in asset.versions {
    if not goes(it) { @assets.row(key) is some(left) and left.versions.has(it) }
  }

  (going, staying) = split_by(asset.versions, goes)
  if staying.is_empty() and not asset.is_held() {
    @assets.remove(key)
  } else {
    @assets.put(key, Asset { ..asset, versions: staying })
  }

  going
}

fn split_by(versions: [Version], goes: pure fn(Version) -> Bool) -> (List<Version>, List<Version>) {
  claim result == (versions.filter(it => goes(it)), versions.filter(it => not goes(it)))

  var going = List<Version>(), staying = List<Version>()
  for version in versions {
    if goes(version) { going.push(version) } else { staying.push(version) }
  }

  (going, staying)
}

// In the order of their names.
pub fn State.assets_of(self, issue_id: Str) -> List<(Text, Asset)> {
  claim @has_just_these_assets(issue_id, result)

  @assets.keys_in(:under(issue_id))
    .map(key => (key.1, @assets.get(key) else panic("the key was just listed")))
}

spec fn State.has_just_these_assets(self, issue_id: Str, assets: [(Text, Asset)]) -> Bool {
  (every (name, asset) in assets { @assets.row((issue_id, name)) == some(asset) })
    and (every name: Text {
      if @assets.row((issue_id, name)) is some(asset) { assets.has((name, asset)) }
    })
    and every i in 1..assets.size { assets[i - 1].0 < assets[i].0 }
}

pub fn State.count_unsent_versions(self, uploader_id: Str) -> Int {
  [StageKind.draft, StageKind.approved].sum(kind => {
    ids = @issues.all_with_key(it => it.stage, kind.name).keys()
    ids.sum(id => @assets.sum_by(it => it.uploads, (uploader_id, id)))
  })
}
