import server/scenarios { checkpoint, count_writes_containing }
import ./scene { bearer, with_new_key, with_server, writer }

with scenarios

test "a key signs its holder in until it's revoked, and can't make other keys" {
  with_server(() => {
    (holder, key) = with_new_key("carl", each("contributor", "sender"))
    expect holder.post("/keys", `{"name":"mine","role":"sender"}`).status() == 403
    listed = writer().get("/keys")
    expect listed.text_at("keys.0.name") == "carl" and not listed.body.contains("token")
    expect writer().delete(key).status() == 204
    expect holder.get("/keys").status() == 401
    expect writer().delete(key).status() == 404
  })
}

test "there are no keys for writers" {
  with_server(() => {
    expect writer().post("/keys", `{"name":"me","role":"writer"}`).status() == 400
  })
}

test "a key's token is shown once, and is never saved or logged" {
  with_server(() => {
    since = checkpoint()
    retrying = writer().with_header("idempotency-key", "k")
    token = retrying.post("/keys", `{"name":"carl","role":"contributor"}`).text_at("token")
    expect bearer("carl", token).get("/issues").status() == 200
    expect not writer().get("/keys").contains(token)
    expect not retrying.post("/keys", `{"name":"carl","role":"contributor"}`).contains(token)
    expect count_writes_containing("carl") > 0 and count_writes_containing(token) == 0
    expect not since.was_logged(token)
  })
}
