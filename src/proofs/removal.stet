// Why a removal's counts add up.
part of removal

// This is `count_versions` for just some of the assets.
spec fn count_in(assets: SpecMap<(Text, Text), Asset>, key_id: Str) -> Int {
  assets.entry_list().sum(row => row.value.versions.count(it => it.uploader_id == key_id))
}

// Each of the key's versions in an asset is either removed or still there.
proof fn splits_the_count(versions: [Version], issue: Issue, key_id: Str) {
  claim versions.count(it => it.uploader_id == key_id)
    == versions.filter(it => is_removed(it, issue, key_id)).size
      + versions
        .filter(it => not is_removed(it, issue, key_id))
        .count(it => it.uploader_id == key_id)
}
