// The rules that every change has to pass. They're listed first, and each then has a function.
part of state

pub State is saved_state.Stored {
  keeps_files = true

  // A key may be revoked while its request, such as a long upload, is still running.
  fn check_caller(self, user: saved_state.AppUser, _now: Moment) {
    if user.key_hash is not none and not @keys.has(user.id) {
      fail error.new(401, code: "key_revoked")
    }
  }

  // This runs after every change, whichever route made it. If a rule is broken, nothing is saved.
  // A `proved require` has to be written here, and not in a helper, to be proved of each route.
  fn rules(before: State, after: State, edit tx: Tx) {
    // A new table won't compile until it's listed here, as a reminder to give it rules.
    State { issues: _, assets: _, unconfirmed: _, keys: _ } = after

    // It's proved that no route can break these, and they're checked as well.
    is_final =
      tx.keeps_rule("a sent issue is never changed or removed", sent_is_final(before, after))
    proved require is_final

    as_approved = tx.keeps_rule("what's sent is what was approved", sent_as_approved(before, after))
    proved require as_approved

    awaits_mailing =
      tx.keeps_rule("an issue is unconfirmed when it's sent", sent_is_unconfirmed(before, after))
    proved require awaits_mailing

    just_sent = tx.keeps_rule(
      "an issue only becomes unconfirmed by being sent",
      unconfirmed_is_just_sent(before, after),
    )
    proved require just_sent

    is_current =
      tx.keeps_rule("an approved manifest has each asset once", approved_has_assets(before, after))
    proved require is_current

    is_frozen =
      tx.keeps_rule("an approved issue's assets don't change", approved_is_frozen(before, after))
    proved require is_frozen

    keeps_used = tx.keeps_rule(
      "a sent issue's assets keep the versions that it used",
      sent_keeps_used(before, after),
    )
    proved require keeps_used

    // This one is proved and never checked, which would take solving the issue again. `skips_proof`
    // is set by the tests that break a rule on purpose, and `keeps_rule` lets those off in the same
    // way. package.stet stops any route from setting it.
    if not tx.skips_proof {
      proved require approves_only_best_plans(before, after)
    }

    // The rest are only checked. Those in the second list don't bind a writer.
    check_rules_for_everyone(before, after, edit tx)
    if not is_writer(tx.role) { check_rules_for_all_but_writers(before, after, edit tx) }
  }
}

fn check_rules_for_everyone(before: State, after: State, edit tx: Tx) {
  tx.guard_rule("a manifest fits its issue's limit", manifests_fit(before, after))
  tx.guard_rule(
    "a version arrives with no score, and its file is never replaced",
    files_stay_as_uploaded(before, after),
  )
}

fn check_rules_for_all_but_writers(before: State, after: State, edit tx: Tx) {
  tx.guard_rule("only a writer scores, marks or approves", decides_nothing(before, after))
  tx.guard_rule("only a writer changes a text", keeps_texts(before, after))
  tx.guard_rule("only a writer lets a held asset go", keeps_held_assets(before, after))
  tx.guard_rule("no upload takes a key past its limit", uploads_within_limit(before, after))
}

fn sent_is_final(before: State, after: State) -> Bool {
  after.issues.all_old_rows(before.issues, issue => issue.stage is not :sent(_, _))
}

fn sent_as_approved(before: State, after: State) -> Bool {
  after.issues.all_changes(before.issues, (_, earlier, later) => {
    issue = later else return true
    :sent(manifest, _) = issue.stage else return true
    earlier == Issue { ..issue, stage: :approved(manifest) }
  })
}

fn sent_is_unconfirmed(before: State, after: State) -> Bool {
  after.issues.all_changes(before.issues, (id, _, later) => {
    later?.stage is not some(:sent(_, _)) or after.unconfirmed.has(id)
  })
}

fn unconfirmed_is_just_sent(before: State, after: State) -> Bool {
  after.unconfirmed.all_changes(before.unconfirmed, (id, _, later) => {
    later is none
      or (before.issues.get(id)?.stage is some(:approved(_))
        and after.issues.get(id)?.stage is some(:sent(_, _)))
  })
}

fn approved_has_assets(before: State, after: State) -> Bool {
  after.issues.all_changes(before.issues, (id, _, later) => match later?.stage {
    some(:approved(manifest)) => has_each_once(manifest, after.assets_of(id))
    else => true
  })
}

fn approved_is_frozen(before: State, after: State) -> Bool {
  after.assets.all_changes(before.assets, ((id, _), _, _) => {
    after.issues.get(id)?.stage is not some(:approved(_))
  })
}

fn sent_keeps_used(before: State, after: State) -> Bool {
  after.assets.all_changes(before.assets, ((id, _), earlier, later) => {
    match after.issues.get(id)?.stage {
      some(:sent(manifest, _)) => manifest.entries.all(entry => {
        not holds(earlier, entry.version) or holds(later, entry.version)
      })
      else => true
    }
  })
}

// This carries the planner's promise into the store: an approved issue is either as it was, or has
// just been given the best plan that fits.
spec fn approves_only_best_plans(before: State, after: State) -> Bool {
  every id: Text {
    if after.issues.row(id) is some(issue) and issue.stage is :approved(_) {
      before.issues.row(id) == some(issue) or after.has_best_manifest(id, issue)
    }
  }
}

// Its manifest was planned from it and its present assets, so all of Planned's claims hold.
spec fn State.has_best_manifest(self, id: Str, issue: Issue) -> Bool {
  any it: Planned {
    it.id == id
      and issue.stage is :approved(manifest)
      and manifest == it.manifest
      and issue.limit_bytes == it.issue.limit_bytes
      and issue.reserved_bytes == it.issue.reserved_bytes
      and issue.text == it.issue.text
      and @has_just_these_assets(id, it.assets)
  }
}

fn manifests_fit(before: State, after: State) -> Bool {
  after.issues.all_changes(before.issues, (_, _, later) => later?.fits_its_limit() != false)
}

fn files_stay_as_uploaded(before: State, after: State) -> Bool {
  after.assets.all_changes(before.assets, (_, earlier, later) => {
    only_adds_or_scores(earlier else Asset {}, later else Asset {})
  })
}

fn decides_nothing(before: State, after: State) -> Bool {
  approves_nothing =
    after.issues.all_changes(before.issues, (_, _, later) => later?.stage is not some(:approved(_)))
  approves_nothing and after.assets.all_changes(before.assets, (_, earlier, later) => {
    choices_in(earlier else Asset {}) == choices_in(later else Asset {})
  })
}

fn keeps_texts(before: State, after: State) -> Bool {
  after.issues.all_changes(before.issues, (_, earlier, later) => earlier?.text == later?.text)
}

fn keeps_held_assets(before: State, after: State) -> Bool {
  after.assets.all_changes(before.assets, (_, earlier, later) => {
    earlier?.is_held() != true or later?.is_held() == true
  })
}

// A key that's already over the limit keeps its versions, and may still delete them.
fn uploads_within_limit(before: State, after: State) -> Bool {
  after.assets.all_changes(before.assets, (_, earlier, later) => {
    (later else Asset {}).versions.all(version => {
      holds(earlier, version)
        or after.count_unsent_versions(version.uploader_id) <= max_unsent_versions
    })
  })
}

fn Issue.fits_its_limit(self) -> Bool {
  manifest = @manifest() else return true
  manifest.frame.reserved_bytes == @reserved_bytes
    and manifest.frame.message_bytes(manifest.entries) <= @limit_bytes
}

fn holds(asset: Asset?, version: Version) -> Bool { asset is some(it) and it.versions.has(version) }

// Each version that's new has no score, and each other is as it was but for its score.
fn only_adds_or_scores(earlier: Asset, later: Asset) -> Bool {
  later.versions.all(version => match earlier.versions.first_where(it => it.id == version.id) {
    some(was) => version == Version { ..was, score: version.score }
    none => version.score is none
  })
}

// What the writer has decided about an asset: whether it's marked, and its scored versions.
fn choices_in(asset: Asset) -> (Bool, List<Version>) {
  (asset.must_attach, asset.versions.filter(it => it.score is not none))
}

// Each asset is there as one of its versions as they're scored now, and attached if it's marked.
fn has_each_once(manifest: Manifest, assets: [(Text, Asset)]) -> Bool {
  if manifest.entries.size != assets.size { return false }
  for i, (name, asset) in assets {
    entry = manifest.entries[i]
    if not (entry.asset == name
        and asset.versions.has(entry.version)
        and entry.version.score is not none
        and not (asset.must_attach and entry.is_link())) {
      return false
    }
  }

  true
}
