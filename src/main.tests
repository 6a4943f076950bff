// These tests run the real server on a simulated network, disk and clock.
import server/scenarios { TestClient, anonymous, as_user }

with scenarios

const writer_token = "the-writers-long-secret-token"

fn with_server(scene: fn()) {
  scenarios.run(main, settings: ["WRITER_TOKENS=wendy:{writer_token}"], scene)
}

fn bearer(name: Str, token: Str) -> TestClient {
  as_user(name).with_header("authorization", "Bearer {token}")
}

fn writer() -> TestClient { bearer("wendy", writer_token) }

test "only a writer starts an issue, and its sizes can't be negative" {
  with_server(() => {
    form = `{"title":"Week 1","limit_bytes":5000,"reserved_bytes":100}`
    expect writer().post("/issues", form).int_at("limit_bytes") == 5000
    expect writer().post("/issues", form.replace("100", "-1")).status() == 400
    expect anonymous().post("/issues", form).status() == 401
    expect bearer("eve", "a-guess").post("/issues", form).status() == 401
  })
}
