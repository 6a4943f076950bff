// The routes by which a writer gives keys to contributors and sending programs, and revokes them.
import codec
import error
import json { Json }
import server/auth
import server/http { Created, Reply, Request, Response }
import server/verbs { Verbs }
import ./access { Writer }
import ./state { database, Key, Role, Title }

pub fn add_routes(edit router: http.Router<Text>) {
  router.write("POST /keys", create)
  router.read("GET /keys", list)
  router.write("DELETE /keys/:id", revoke)
}

data NewKey is Json { name: Title, role: Role }
data KeyView is Json { id: Text, name: Text, role: Role }
data KeyList is Json { keys: List<KeyView> }

fn view(id: Str, key: Key) -> KeyView { KeyView { id, name: key.name, role: key.role } }

fn create(writer: Writer, request: Request, new: NewKey) -> Response {
  if new.role is :writer {
    fail error.bad_request("a key is for a contributor or a sender")
  }

  token = auth.new_token()
  database.write(request, writer.caller, (state, tx) => {
    id = tx.new_id()
    key = Key { name: new.name, role: new.role, hash: codec.hex(token.hash) }
    state.keys.insert(id, key)
    Created(view(id, key)).respond().with_token("token", token)
  })
}

fn list(_: Writer, request: Request) -> KeyList {
  database.read(request, state => KeyList {
    keys: state.keys.all().map(row => view(row.key(), row.value())),
  })
}

fn revoke(writer: Writer, request: Request, id: Str) -> Response {
  database.write(request, writer.caller, (state, _) => {
    _ = error.found(state.keys.get(id))
    state.keys.remove(id)
    http.empty(204)
  })
}
