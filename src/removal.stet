// The route by which a writer removes all that one key uploaded, from every issue.
import codec
import json { Json }
import settings
import system
import server/http { Request, Response }
import server/verbs { Verbs }
import ./access { Writer, WriterNames }
import ./state { database, Issue, State, Version }

// A removal can't be split, and nothing limits how many issues it changes. A `time_limit` lets it
// go past a change's usual second of CPU time, and main.stet lifts the limit on a change's size.
const any_size = http.Options { time_limit: forever, memory: system.no_limit }

pub fn add_routes(edit router: http.Router<Text>) {
  router.with(any_size, group => group.write("DELETE /keys/:id/uploads", remove))
}

data Removal is Json { versions_removed: Int = 0, bytes_freed: Int = 0, reopened: List<Text> = [] }

// This is one change, so that it's saved whole or not at all.
fn remove(writer: Writer, request: Request, id: Str) -> Response {
  is_key = may_be_key(id, settings.Given<WriterNames>.get().names)
  database.write(request, writer.caller, (state, _) => {
    http.json_of(200, if is_key { remove_uploads(edit state, id) } else { Removal {} })
  })
}

// A version's uploader is a key's id or a writer's name. Neither a revoked key nor a writer who has
// left is on record, so those are told apart by the form that `tx.new_id` gives a key's id.
fn may_be_key(id: Str, writer_names: [Text]) -> Bool {
  id.size == 32 and codec.from_hex(id) is not none and not writer_names.any(name => name == id)
}

fn remove_uploads(edit state: State, key_id: Str) -> Removal {
  var removal = Removal {}
  for id in state.issues.keys_in(:all) {  // Ids sort by age.
    issue = state.issues.get(id) else panic("the id was just listed")
    removed = remove_from_assets(edit state, id, issue, key_id)
    removal.versions_removed += removed.size
    removal.bytes_freed += removed.sum(version => version.file.blob.size)
    if issue.stage is :approved(_) and not removed.is_empty() {
      state.issues.put(id, Issue { ..issue, stage: :draft })
      removal.reopened.push(id)
    }
  }

  removal
}

fn remove_from_assets(edit state: State, id: Str, issue: Issue, key_id: Str) -> List<Version> {
  var removed = List<Version>()
  for key in state.assets.keys_in(:under(id)) {
    asset = state.assets.get(key) else panic("the key was just listed")
    going = asset.versions.filter(version => is_removed(version, issue, key_id))
    if going.is_empty() { continue }
    state.keep_versions(key, asset, asset.versions.filter(it => not is_removed(it, issue, key_id)))
    removed.append(going)
  }

  removed
}

// What a sent issue links or attaches is kept forever, whoever uploaded it.
fn is_removed(version: Version, issue: Issue, key_id: Str) -> Bool {
  version.uploader_id == key_id
    and not (issue.stage is :sent(manifest, _) and manifest.entry_for(version.id) is not none)
}
