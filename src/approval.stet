// The routes by which a writer previews an issue's plan, and approves it for sending.
import error
import server/http { Request, Response }
import server/verbs { Verbs }
import ./access { Writer }
import ./manifest_view { ManifestView }
import ./planned { Planned }
import ./planning
import ./state { database, Issue }

pub fn add_routes(edit router: http.Router<Text>) {
  router.with(planning.options, group => {
    group.read("GET /issues/:id/plan", preview)
    group.write("POST /issues/:id/approval", approve)
  })

  router.write("DELETE /issues/:id/approval", reopen)
}

fn preview(_: Writer, request: Request, id: Str) -> ManifestView {
  (issue, assets) = database.read(request, state => (state.issue(id), state.assets_of(id)))
  manifest_view.view(id, issue, planning.current_manifest(request, id, issue, assets))
}

fn approve(writer: Writer, request: Request, id: Str) -> Response {
  (issue, assets) = database.read(request, state => (state.issue(id), state.assets_of(id)))

  // Solving inside the change would hold up every other write.
  proposal: Planned? = if issue.stage is :draft {
    planning.plan_draft(request, id, issue, assets)
  } else {
    none
  }

  database.write(request, writer.caller, (state, _) => {
    draft = state.draft(id)
    if proposal is some(it) and it.is_for(id, draft, state.assets_of(id)) {
      state.issues.put(id, Issue { ..draft, stage: :approved(it.manifest) })
      return http.json_of(200, manifest_view.view(id, draft, it.manifest))
    }

    fail error.conflict("the issue changed while it was being planned", code: "changed")
  })
}

fn reopen(writer: Writer, request: Request, id: Str) -> Response {
  database.write(request, writer.caller, (state, _) => {
    issue = state.issue(id)
    issue.check_unsent()
    state.issues.put(id, Issue { ..issue, stage: :draft })
    http.empty(204)
  })
}
