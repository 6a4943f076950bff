// A service that chooses which of a newsletter's files to attach, and which to link, so that each
// issue fits its size limit. NOTES.md lists the rules that must always hold.

import cores
import settings
import system
import server/attachments
import server/config
import server/http
import server/saved_state
import ./access
import ./approval
import ./assets
import ./finished_mail
import ./issues
import ./links
import ./removal
import ./sending
import ./state { database }
import ./stored_files
import ./team
import ./texts

fn add_routes(edit router: http.Router<Text>) {
  team.add_routes(edit router)
  issues.add_routes(edit router)
  texts.add_routes(edit router)
  assets.add_routes(edit router)
  approval.add_routes(edit router)
  removal.add_routes(edit router)
  sending.add_routes(edit router)
  finished_mail.add_routes(edit router)
  links.add_routes(edit router)
  router.health("/healthz", () => true)
}

pub fn main() { serve(max_issue_bytes: 8 << 30) }

pub fn serve(max_issue_bytes: Size) {
  system.private_file_modes()  // so that this machine's other users can't read what it saves
  host = settings.host("HOST") else "127.0.0.1"
  port = settings.port("PORT") else 8080
  writers = config.tokens_from_env("WRITER_TOKENS")
  public_url = links.public_url_from_env()

  // A repeated `send` has to get its manifest again, which with the longest text is up to 1.8 MB.
  http_config = http.Config { max_body: 65_536, max_kept_response: 2 << 20, logged_params: ["id"] }

  // A file's owner is its issue.
  files = attachments.Options { max_bytes_per_owner: max_issue_bytes }

  // A removal of a key's uploads is one change, however many issues it rewrites.
  store_options = saved_state.Options { files, max_change_bytes: system.no_limit }

  // Check the settings first, since opening the data may upgrade it, and that can't be undone.
  http_config.validate(host)
  with saved_state.Store = database.open(store_options),
      settings.Given = settings.give(public_url),
      settings.Given = settings.give(access.WriterNames { names: writers.names() }) {
    config.reserve_port(host, port)  // Otherwise the second server could be given it as a free one.
    stored_files.with_second_server(server => with settings.Given = settings.give(server) {
      cores.each(config.core_count(port), _ => {
        http.serve(
          host,
          port,
          http_config,
          request => access.sign_in(writers, request),
          http.coded_errors,
          add_routes,
          store: database.upkeep(),
        )
      })
    })
  }
}
