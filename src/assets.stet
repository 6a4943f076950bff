// The routes for an issue's assets, and the versions of each that contributors upload.
import error
import json { Json }
import server/attachments
import server/http { Created, Reply, Request }
import server/verbs { Verbs }
import ./access { Contributor }
import ./names { MediaType, Name }
import ./state { Asset, database, max_assets, max_versions, State, Version }

const max_file_bytes = 256 << 20

pub fn add_routes(edit router: http.Router<Text>) {
  router.with(http.Options { max_body: max_file_bytes, stream_body: true }, group => {
    group.write_stream("POST /issues/:id/assets/:name/versions", upload)
  })

  router.read("GET /issues/:id/assets", list)
  router.stream("GET /issues/:id/assets/:name/versions/:version_id", download)
}

data VersionView { id: Text, file_name: Text, media_type: Text, bytes: Int, sha256: Text }
VersionView is Json { writes_null = true }

data AssetView is Json { name: Text, versions: List<VersionView> }
data AssetList is Json { assets: List<AssetView> }

fn view_version(version: Version) -> VersionView {
  VersionView {
    id: version.id,
    file_name: version.file_name,
    media_type: version.media_type,
    bytes: version.file.blob.size,
    sha256: version.file.sha256,
  }
}

fn view(name: Str, asset: Asset) -> AssetView {
  AssetView { name, versions: asset.versions.map(view_version) }
}

data Upload is http.Query { file_name: Name }

fn upload(
  contributor: Contributor,
  edit out: http.Stream,
  request: Request,
  id: Str,
  name: Str,
  wanted: Upload,
) {
  asset_name = Name.of(name) else fail error.bad_request("that can't be an asset's name")
  media_type = media_type_of(request)
  attachments.receive(
    request,
    contributor.caller,
    database.upload_folder(),
    max_file_bytes,
    edit out,
    database,
    (state, _) => {
      check_room(state, id, asset_name)
      id  // The quota is the issue's, so files that are kept forever never block a contributor.
    },
    (state, tx, file) => {
      if file.blob.size == 0 { fail error.bad_request("the file is empty") }
      version = Version { id: tx.new_id(), file_name: wanted.file_name, media_type, file }
      var asset = state.assets.get((id, asset_name)) else Asset {}
      asset.versions.push(version)
      state.assets.put((id, asset_name), asset)
      Created(view_version(version)).respond()
    },
  )
}

fn media_type_of(request: Request) -> MediaType {
  given = names.parse_media_type(request.header("content-type") else "application/octet-stream")

  // curl calls any file a form unless it's told otherwise, and readers couldn't open that.
  if given is some(media_type) and not media_type.starts_with("application/x-www-form-urlencoded") {
    return media_type
  }

  fail error.new(415, "send the file itself, with its own content type", code: "bad_type")
}

fn check_room(state: State, id: Str, name: Str) {
  _ = state.issue(id)
  if state.assets.get((id, name)) is some(asset) {
    if asset.versions.size >= max_versions {
      fail error.conflict("an asset has at most {max_versions} versions", code: "too_many")
    }
  } else if state.assets.count_under(id) >= max_assets {
    fail error.conflict("an issue has at most {max_assets} assets", code: "too_many")
  }
}

fn list(_: Contributor, request: Request, id: Str) -> AssetList {
  database.read(request, state => {
    _ = state.issue(id)
    AssetList { assets: state.assets.all().under(id).map(row => view(row.key().1, row.value())) }
  })
}

fn download(
  _: Contributor,
  edit out: http.Stream,
  request: Request,
  id: Str,
  name: Str,
  version_id: Str,
) {
  version = database.read(request, state => state.asset(id, name).version(version_id))
  send_file(request, version, edit out)
}

pub fn send_file(request: Request, version: Version, edit out: http.Stream) {
  Version { file, media_type, file_name, .. } = version
  attachments.send(request, database.upload_folder(), file, media_type, file_name, edit out)
}
