// Reads uploaded files back. The only documented way to get one's bytes is `attachments.send`,
// which makes them a whole reply. So when the service needs them itself, it asks a second server of
// its own, on a free loopback port, which answers only to a secret that's made at each start.
import client
import codec
import error
import settings
import sha256
import system
import tasks
import tls
import web
import server/attachments
import server/auth
import server/http { Anyone, Request }
import server/verbs { Verbs }
import ./selection { Entry }
import ./state { database, Version }

// Makes the version's file the whole reply.
pub fn send_file(request: Request, version: Version, edit out: http.Stream) {
  Version { file, media_type, file_name, .. } = version
  attachments.send(request, database.upload_folder(), file, media_type, file_name, edit out)
}

data Secret is http.Header { x_secret: Text }

// main.stet gives this to the routes, for `with_files`.
pub type SecondServer { client: web.Client }

// Runs `work` once the second server is listening, and returns when both have ended.
pub fn with_second_server<E>(work: fn(SecondServer) fails E) {
  secret = Secret { x_secret: codec.hex(Random.bytes(32)) }
  with Listening = ChosenPort {} {
    _ = tasks.all(
      () => if started.wait_for_item(() => Listening.get()) is :ok(port) {
        site = web.any_address_site("http://127.0.0.1:{port}")  // A plain `site` can't take a port.
        headers: List<(Text, Text)> = [("x-secret", secret.x_secret)]
        work(SecondServer { client: web.Client { site, headers } })
      },
      () => serve(secret),
    )
  }
}

// The files of one issue. Each is named by its entry in the issue's manifest.
pub type Files { issue_id: Text, server: SecondServer }

// This is the only way to get `Files`, so that a shutdown waits for whoever is reading them.
// Otherwise SIGTERM would close the second server at once.
pub fn with_files<R: Owned, E>(issue_id: Str, work: fn(Files) -> R fails E) -> R {
  files = Files { issue_id, server: settings.Given<SecondServer>.get() }
  http.finish_before_shutdown(() => work(files))
}

pub fn Files.each_chunk(self, entry: Entry, add: fn([u8]) fails error.Error) {
  @fetch(entry, add) catch web.SendResult(_) {
    fail error.new(503, "an attachment couldn't be read")
  }
}

// Reads the file to its end, and says whether it's what was uploaded. The store has checksums of
// its own, but doesn't document what they catch, so this compares the SHA-256 too.
pub fn Files.is_whole(self, entry: Entry) -> Bool {
  var hash = sha256.Sha256()
  @fetch(entry, chunk => hash.add(chunk)) catch web.SendResult(outcome) {
    if outcome.status() is some(404 | 410) or outcome is :truncated(_, :ended_early) {
      return false
    }

    // A writer shouldn't be told to replace a file because the service is busy or stopping.
    fail error.new(503, "a file couldn't be checked")
  }

  codec.hex(hash.digest()) == entry.version.file.sha256
}

fn Files.fetch(self, entry: Entry, add: fn([u8]) fails error.Error) {
  wanted = web.Request { max_body: system.no_limit, timeout: 1m }

  // The pool ends with the call, since an idle connection would hold up a shutdown.
  with Tls = tls.Off {}, Http = client.new_pool() {
    var call = @server.client.open("/stored/{@issue_id}/{entry.asset}/{entry.version.id}", wanted)
    var chunk = List<u8>()
    while call.next(edit chunk) { add(chunk) }
  }
}

fn serve(secret: Secret) {
  // A mail's file is read only as fast as the mail is, and the main server limits how slow that may
  // be. A mail or a `send` that has begun goes on asking for its files during a shutdown.
  config = http.Config { quiet: true, write_timeout: 24h, keep_accepting_during_shutdown: true }
  with settings.Given = settings.give(secret) {
    http.serve("127.0.0.1", 0, config, auth.no_sign_in, http.coded_errors, router => {
      router.on_ready(port => Listening.set(port))
      router.stream("GET /stored/:id/:name/:version_id", download)
    })
  }
}

fn download(
  _: Anyone,
  edit out: http.Stream,
  request: Request,
  given: Secret,
  id: Str,
  name: Str,
  version_id: Str,
) {
  if not sha256.constant_time_eq(given.x_secret, settings.Given<Secret>.get().x_secret) {
    fail error.forbidden()
  }

  version = database.read(request, state => state.asset(id, name).version(version_id))

  // The library's own status for a lost or damaged file is 503, which a busy server gives too.
  send_file(request, version, edit out) catch failure {
    if failure.cause is :busy | :no_memory | :stopped { fail failure }
    fail error.new(410, "the file can't be read")
  }
}

const started = tasks.Notify.new()

shared port Listening = ChosenPort { get, set }

type ChosenPort { number: Int? = none }

fn ChosenPort.get(self) -> Int? { @number }

fn ChosenPort.set(edit self, number: Int) {
  @number = number
  started.wake_all()
}
