// The routes for an issue's assets, and the versions of each that contributors upload.
import error
import json { Json }
import server/attachments
import server/http { Created, Reply, Request, Response }
import server/saved_state { Tx }
import server/verbs { Verbs }
import ./access { Contributor, Writer }
import ./names { MediaType, Name }
import ./state {
  Asset, database, is_writer, max_assets, max_unsent_versions, max_versions, Score, State, Version,
}
import ./stored_files

const max_file_bytes = 256 << 20

pub fn add_routes(edit router: http.Router<Text>) {
  router.with(http.Options { max_body: max_file_bytes, stream_body: true }, group => {
    group.write_stream("POST /issues/:id/assets/:name/versions", upload)
  })

  router.read("GET /issues/:id/assets", list)
  router.stream("GET /issues/:id/assets/:name/versions/:version_id", download)
  router.write("PUT /issues/:id/assets/:name/versions/:version_id/score", set_score)
  router.write("DELETE /issues/:id/assets/:name/versions/:version_id", delete_version)
  router.write("PATCH /issues/:id/assets/:name", mark)
  router.write("DELETE /issues/:id/assets/:name", delete)
  router.write("POST /issues/:id/cleanup", clean_up)
}

data VersionView {
  id: Text,
  file_name: Text,
  media_type: Text,
  bytes: Int,
  sha256: Text,
  score: Int?,
}

VersionView is Json { writes_null = true }

data AssetView is Json { name: Text, must_attach: Bool, versions: List<VersionView> }
data AssetList is Json { assets: List<AssetView> }

fn view_version(version: Version) -> VersionView {
  VersionView {
    id: version.id,
    file_name: version.file_name,
    media_type: version.media_type,
    bytes: version.file.blob.size,
    sha256: version.file.sha256,
    score: version.score,
  }
}

fn view(name: Str, asset: Asset) -> AssetView {
  AssetView { name, must_attach: asset.must_attach, versions: asset.versions.map(view_version) }
}

data Upload is http.Query { file_name: Name }

fn upload(
  contributor: Contributor,
  edit out: http.Stream,
  request: Request,
  id: Str,
  name: Str,
  wanted: Upload,
) {
  asset_name = Name.of(name) else fail error.bad_request("that can't be an asset's name")
  media_type = media_type_of(request)
  attachments.receive(
    request,
    contributor.caller,
    database.upload_folder(),
    max_file_bytes,
    edit out,
    database,
    (state, tx) => {
      check_can_add(state, tx, id, asset_name)
      id  // The quota is the issue's, so files that are kept forever never block a contributor.
    },
    (state, tx, file) => {
      _ = state.draft(id)  // The check above has just run again, but a proof can't see that.
      if file.blob.size == 0 { fail error.bad_request("the file is empty") }
      version = Version {
        id: tx.new_id(),
        file_name: wanted.file_name,
        media_type,
        file,
        uploader_id: tx.user_id,
      }

      state.assets.put((id, asset_name), with_version(state.assets.get((id, asset_name)), version))
      Created(view_version(version)).respond()
    },
  )
}

fn with_version(existing: Asset?, version: Version) -> Asset {
  var asset = existing else return Asset { versions: [version] }
  if asset.versions.is_empty() { asset.was_refilled = true }
  asset.versions.push(version)
  asset
}

// Parameters other than the charset are dropped.
fn media_type_of(request: Request) -> MediaType {
  if request.header("content-type") is none { return "application/octet-stream" }
  var text = request.media_type() else ""
  if request.media_type_parameter("charset") is some(charset) {
    text.add("; charset={charset.lower_ascii()}")
  }

  // curl calls any file a form unless it's told otherwise, and readers couldn't open that.
  if MediaType.of(text) is some(media_type)
      and not media_type.starts_with("application/x-www-form-urlencoded") {
    return media_type
  }

  fail error.new(415, "send the file itself, with its own content type", code: "bad_type")
}

fn check_can_add(state: State, tx: Tx, id: Str, name: Str) {
  _ = state.draft(id)
  if state.assets.get((id, name)) is some(asset) {
    if asset.versions.size >= max_versions {
      fail error.conflict("an asset has at most {max_versions} versions", code: "too_many")
    }
  } else if state.assets.count_under(id) >= max_assets {
    fail error.conflict("an issue has at most {max_assets} assets", code: "too_many")
  }

  if not is_writer(tx.role) and state.count_unsent_versions(tx.user_id) >= max_unsent_versions {
    fail error.conflict("a key has at most {max_unsent_versions} unsent versions", code: "too_many")
  }
}

fn list(_: Contributor, request: Request, id: Str) -> AssetList {
  database.read(request, state => {
    _ = state.issue(id)
    AssetList { assets: state.assets_of(id).map(((name, asset)) => view(name, asset)) }
  })
}

fn download(
  _: Contributor,
  edit out: http.Stream,
  request: Request,
  id: Str,
  name: Str,
  version_id: Str,
) {
  version = database.read(request, state => state.asset(id, name).version(version_id))
  stored_files.send_file(request, version, edit out)
}

// A null takes the version out of the running.
data ScoreForm is Json { score: Score?? }

fn set_score(
  writer: Writer,
  request: Request,
  id: Str,
  name: Str,
  version_id: Str,
  form: ScoreForm,
) -> Response {
  score = error.check_field("score", form.score, "is needed")
  database.write(request, writer.caller, (state, _) => {
    var asset = state.draft_asset(id, name)
    for edit version in asset.versions {
      if version.id == version_id { version.score = score }
    }

    scored = asset.version(version_id)
    state.assets.put((id, name), asset)
    http.json_of(200, view_version(scored))
  })
}

fn delete_version(
  contributor: Contributor,
  request: Request,
  id: Str,
  name: Str,
  version_id: Str,
) -> Response {
  database.write(request, contributor.caller, (state, tx) => {
    asset = state.draft_asset(id, name)
    if not access.may_delete(tx, asset.version(version_id)) {
      fail error.forbidden("a contributor may only delete their own unscored versions")
    }

    _ = state.remove_versions((id, name), asset, it => it.id == version_id)
    http.empty(204)
  })
}

data MarkForm is Json { must_attach: Bool }

fn mark(writer: Writer, request: Request, id: Str, name: Str, form: MarkForm) -> Response {
  database.write(request, writer.caller, (state, _) => {
    asset = Asset { ..state.draft_asset(id, name), must_attach: form.must_attach }
    state.assets.put((id, name), asset)
    http.json_of(200, view(name, asset))
  })
}

fn delete(writer: Writer, request: Request, id: Str, name: Str) -> Response {
  database.write(request, writer.caller, (state, _) => {
    _ = state.draft_asset(id, name)
    state.assets.remove((id, name))
    http.empty(204)
  })
}

data Cleaned is Json { versions_removed: Int, bytes_freed: Int }

// Removes the versions that a sent issue neither attaches nor links.
fn clean_up(writer: Writer, request: Request, id: Str) -> Response {
  database.write(request, writer.caller, (state, _) => {
    _ = state.sent_manifest(id)
    issue = state.issue(id)
    var unused = List<Version>()
    for key in state.assets.keys_in(:under(id)) {
      asset = state.assets.get(key) else panic("the key was just listed")
      unused.append(state.remove_versions(key, asset, it => not issue.keeps_forever(it)))
    }

    bytes_freed = unused.sum(version => version.file.blob.size)
    http.json_of(200, Cleaned { versions_removed: unused.size, bytes_freed })
  })
}
