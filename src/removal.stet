// The route by which a writer removes all that one key uploaded, from every issue.
import codec
import json { Json }
import settings
import system
import server/http { Request, Response }
import server/verbs { Verbs }
import ./access { Writer, WriterNames }
import ./state { Asset, database, Issue, State, Version }

part proofs/removal

// A removal can't be split, and nothing limits how many issues it changes. A `time_limit` lets it
// go past a change's usual second of CPU time, and main.stet lifts the limit on a change's size.
const one_large_change = http.Options { time_limit: forever, memory: system.no_limit }

pub fn add_routes(edit router: http.Router<Text>) {
  router.with(one_large_change, group => group.write("DELETE /keys/:id/uploads", remove))
}

data Removal is Json {
  versions_removed: Int = 0,
  bytes_freed: Int = 0,
  reopened: List<Text> = [],
  versions_kept: Int = 0,
  kept_in: List<Text> = [],
}

// This is one change, so that it's saved whole or not at all.
fn remove(writer: Writer, request: Request, id: Str) -> Response {
  is_key = may_be_key(id, settings.Given<WriterNames>.get().names)
  database.write(request, writer.caller, (state, _) => {
    http.json_of(200, if is_key { remove_uploads(edit state, id) } else { Removal {} })
  })
}

// A version's uploader is a key's id or a writer's name. Neither a revoked key nor a writer who has
// left is on record, so those are told apart by the form that `tx.new_id` gives a key's id.
fn may_be_key(id: Str, writer_names: [Text]) -> Bool {
  id.size == 32 and codec.from_hex(id) is not none and not writer_names.any(name => name == id)
}

fn remove_uploads(edit state: State, key_id: Str) -> Removal {
  claim every id: Text { is_done_with(old state, state, id, key_id) }
  claim identical(state.keys, (old state).keys)
    and identical(state.unconfirmed, (old state).unconfirmed)

  // Each of the key's versions is counted once, and as kept just if it's still there.
  claim result.versions_removed + result.versions_kept == count_versions(old state, key_id)
  claim result.versions_kept == count_versions(state, key_id)
  claim lists_the_issues(result.kept_in, state, key_id)

  ids = state.issues.keys_in(:all)  // These sort by age.
  var removal = Removal {}
  for done, id in ids {
    // The issues before this one are finished, and the rest are as they were.
    invariant every other: Text {
      if ids[done..].has(other) {
        is_untouched(old state, state, other)
      } else {
        is_done_with(old state, state, other, key_id)
      }
    }

    issue = state.issues.get(id) else panic("the id was just listed")
    removed = remove_from_assets(edit state, id, issue, key_id)
    removal.versions_removed += removed.size
    removal.bytes_freed += removed.sum(version => version.file.blob.size)
    if issue.stage is :approved(_) and not removed.is_empty() {
      state.issues.put(id, Issue { ..issue, stage: :draft })
      removal.reopened.push(id)
    }
  }

  (versions_kept, kept_in) = count_kept(state, key_id)
  Removal { ..removal, versions_kept, kept_in }
}

// Returns how many versions the key has, and the ids of their issues, oldest first. The `uploads`
// index has the same counts, but a proof can't follow an index's sums, so this reads the assets.
fn count_kept(state: State, key_id: Str) -> (Int, List<Text>) {
  claim result.0 == count_versions(state, key_id)
  claim lists_the_issues(result.1, state, key_id)

  // `unread` is only for the proof. It's the assets that the loop has yet to reach, so that what's
  // been counted and what's in those always add up to the whole.
  spec var unread = state.assets.contents()
  prove count_in(unread, key_id) == count_versions(state, key_id) by {
    unfold state.assets.sum(asset => asset.versions.count(it => it.uploader_id == key_id))
  }

  var total = 0, issue_ids = Set<Text>()
  for row in state.assets.all() {
    invariant unread == _rest.rows_left()
    invariant total + count_in(unread, key_id) == count_versions(state, key_id)
    invariant every id: Text {
      issue_ids.has(id) == any name: Text {
        not unread.has((id, name))
          and state.assets.row((id, name)) is some(asset)
          and any it in asset.versions { it.uploader_id == key_id }
      }
    }

    count = row.value().versions.count(it => it.uploader_id == key_id)
    total += count
    if count > 0 { issue_ids.add(row.key().0) }
    spec unread = unread.without(row.key())
  }

  (total, state.issues.keys_in(:all).filter(id => issue_ids.has(id)))
}

// Removes the key's versions from one issue's assets, and returns them.
fn remove_from_assets(edit state: State, id: Str, issue: Issue, key_id: Str) -> List<Version> {
  claim identical(state, State { ..old state, assets: state.assets })
  claim every key: (Text, Text) {
    if key.0 == id {
      is_what_is_left((old state).assets.row(key), state.assets.row(key), issue, key_id)
    } else {
      state.assets.row(key) == (old state).assets.row(key)
    }
  }

  claim result.is_empty() == has_same_assets(old state, state, id)
  claim result.size + count_versions(state, key_id) == count_versions(old state, key_id)

  keys = state.assets.keys_in(:under(id))
  var removed = List<Version>()
  for done, key in keys {
    // The function's claims already hold of the assets before this one.
    invariant every other: (Text, Text) {
      if keys[..done].has(other) {
        is_what_is_left((old state).assets.row(other), state.assets.row(other), issue, key_id)
      } else {
        state.assets.row(other) == (old state).assets.row(other)
      }
    }

    invariant removed.is_empty() == has_same_assets(old state, state, id)
    invariant removed.size + count_versions(state, key_id) == count_versions(old state, key_id)

    asset = state.assets.get(key) else panic("the key was just listed")

    // Saving an asset that loses nothing would only add to the memory that the change needs.
    if not asset.versions.any(it => is_removed(it, issue, key_id)) { continue }
    proof splits_the_count(asset.versions, issue, key_id)
    removed.append(state.remove_versions(key, asset, it => is_removed(it, issue, key_id)))
  }

  removed
}

fn is_removed(version: Version, issue: Issue, key_id: Str) -> Bool {
  version.uploader_id == key_id and not issue.keeps_forever(version)
}

// The issue is as it was, but that it's a draft if it was approved and its assets have changed.
spec fn is_done_with(before: State, after: State, id: Text, key_id: Str) -> Bool {
  issue = before.issues.row(id) else return is_untouched(before, after, id)
  is_reopened = issue.stage is :approved(_) and not has_same_assets(before, after, id)
  after.issues.row(id) == some(if is_reopened { Issue { ..issue, stage: :draft } } else { issue })
    and every name: Text {
      is_what_is_left(before.assets.row((id, name)), after.assets.row((id, name)), issue, key_id)
    }
}

spec fn is_untouched(before: State, after: State, id: Text) -> Bool {
  after.issues.row(id) == before.issues.row(id) and has_same_assets(before, after, id)
}

spec fn has_same_assets(before: State, after: State, id: Str) -> Bool {
  every name: Text {
    after.assets.row((id, name)) == before.assets.row((id, name))
  }
}

// An asset has just the versions that have to stay, each as it was, and keeps its mark. It goes
// just if there are none, and it isn't held.
spec fn is_what_is_left(earlier: Asset?, later: Asset?, issue: Issue, key_id: Str) -> Bool {
  was = earlier else return later is none
  left = later
    else return not was.is_held() and every it in was.versions { not stays(it, issue, key_id) }
  left == Asset { ..was, versions: left.versions }
    and (was.is_held() or not left.versions.is_empty())
    and (every it in was.versions {
      if stays(it, issue, key_id) { left.versions.has(it) }
    })
    and (every it in left.versions { stays(it, issue, key_id) and was.versions.has(it) })
    and if every it in was.versions { stays(it, issue, key_id) } { left == was }
}

spec fn stays(version: Version, issue: Issue, key_id: Str) -> Bool {
  version.uploader_id != key_id
    or (issue.stage is :sent(manifest, _)
      and any entry in manifest.entries { entry.version.id == version.id })
}

spec fn count_versions(state: State, key_id: Str) -> Int {
  state.assets.sum(asset => asset.versions.count(it => it.uploader_id == key_id))
}

// The ids are of just the issues that have one of the key's versions, each once, and in order.
spec fn lists_the_issues(ids: [Text], state: State, key_id: Str) -> Bool {
  (every i in 1..ids.size { ids[i - 1] < ids[i] }) and every id: Text {
    ids.has(id) == any name: Text {
      state.issues.row(id) is not none
        and state.assets.row((id, name)) is some(asset)
        and any it in asset.versions { it.uploader_id == key_id }
    }
  }
}
