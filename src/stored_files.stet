// Reads uploaded files back. The only documented way to get one's bytes is `attachments.send`,
// which makes them a whole reply. So when the service needs them itself, it asks a second server of
// its own, on a free loopback port, which answers only to a secret that's made at each start.
import client
import codec
import error
import settings
import sha256
import system
import tasks
import tls
import web
import server/attachments
import server/auth
import server/http { Anyone, Request }
import server/verbs { Verbs }
import ./state { database, Version }

// Makes the version's file the whole reply.
pub fn send_file(request: Request, version: Version, edit out: http.Stream) {
  Version { file, media_type, file_name, .. } = version
  attachments.send(request, database.upload_folder(), file, media_type, file_name, edit out)
}

data Secret is http.Header { x_secret: Text }

pub type Reader { server: web.Client }

// Runs `work` once the second server is listening, and returns when both have ended.
pub fn with_reader<E>(work: fn(Reader) fails E) {
  secret = Secret { x_secret: codec.hex(Random.bytes(32)) }
  with Listening = ChosenPort {} {
    _ = tasks.all(
      () => if started.wait_for_item(() => Listening.get()) is :ok(port) {
        site = web.any_address_site("http://127.0.0.1:{port}")  // A plain `site` can't take a port.
        work(Reader { server: web.Client { site, headers: [("x-secret", secret.x_secret)] } })
      },
      () => serve(secret),
    )
  }
}

// Call this inside `http.finish_before_shutdown`, or SIGTERM closes the second server at once.
pub fn Reader.each_chunk(
  self,
  id: Str,
  name: Str,
  version_id: Str,
  add: fn([u8]) fails error.Error,
) {
  @fetch(id, name, version_id, add) catch web.SendResult(_) {
    fail error.new(503, "an attachment couldn't be read")
  }
}

// Reads the version's file to its end, and says whether it's what was uploaded. The store has
// checksums of its own, but doesn't document what they catch, so this compares the SHA-256 too.
// Like `each_chunk`, it belongs inside `http.finish_before_shutdown`.
pub fn Reader.is_whole(self, id: Str, name: Str, version: Version) -> Bool {
  var hash = sha256.Sha256()
  @fetch(id, name, version.id, chunk => hash.add(chunk)) catch web.SendResult(outcome) {
    if outcome.status() is some(404 | 410) or outcome is :truncated(_, :ended_early) {
      return false
    }

    // A writer shouldn't be told to replace a file because the service is busy or stopping.
    fail error.new(503, "a file couldn't be checked")
  }

  codec.hex(hash.digest()) == version.file.sha256
}

fn Reader.fetch(self, id: Str, name: Str, version_id: Str, add: fn([u8]) fails error.Error) {
  wanted = web.Request { max_body: system.no_limit, timeout: 1m }

  // The pool ends with the call, since an idle connection would hold up a shutdown.
  with Tls = tls.Off {}, Http = client.new_pool() {
    var call = @server.open("/stored/{id}/{name}/{version_id}", wanted), chunk = List<u8>()
    while call.next(edit chunk) { add(chunk) }
  }
}

fn serve(secret: Secret) {
  // A file is read only as fast as its mail is, and the main server limits how slow that may be.
  config = http.Config { quiet: true, write_timeout: 24h, keep_accepting_during_shutdown: true }
  with settings.Given = settings.give(secret) {
    http.serve("127.0.0.1", 0, config, auth.no_sign_in, http.coded_errors, router => {
      router.on_ready(port => Listening.set(port))
      router.stream("GET /stored/:id/:name/:version_id", download)
    })
  }
}

fn download(
  _: Anyone,
  edit out: http.Stream,
  request: Request,
  given: Secret,
  id: Str,
  name: Str,
  version_id: Str,
) {
  if not sha256.constant_time_eq(given.x_secret, settings.Given<Secret>.get().x_secret) {
    fail error.forbidden()
  }

  version = database.read(request, state => state.asset(id, name).version(version_id))

  // The library's own status for a lost or damaged file is 503, which a busy server gives too.
  send_file(request, version, edit out) catch failure {
    if failure.cause is :busy | :no_memory | :stopped { fail failure }
    fail error.new(410, "the file can't be read")
  }
}

const started = tasks.Notify.new()

shared port Listening = ChosenPort { get, set }

type ChosenPort { number: Int? = none }

fn ChosenPort.get(self) -> Int? { @number }

fn ChosenPort.set(edit self, number: Int) {
  @number = number
  started.wake_all()
}
