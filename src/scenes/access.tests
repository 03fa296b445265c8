// Who may call, and how a buoy's key is kept. main.tests tries every route as every caller.
import json
import server/scenarios { anonymous, as_user }
import ../main { with_server }
import ../testing/api { scientist }
import ../testing/report { Report }
import ../testing/site { Site }

with scenarios

test "a stranger is turned away" {
  with_server(() => {
    guesser = as_user("eve").with_header("authorization", "Bearer [REDACTED]")
    for client in [anonymous(), guesser] {
      expect client.get("/areas").status() == 401
      expect client.post("/areas", `{"name":"Dogger Bank"}`).status() == 401
    }
  })
}

test "a new key replaces the old one, and neither makes a buoy a scientist" {
  with_server(() => {
    recorder = Site().add_recorder()
    expect recorder.buoy.get("/areas").status() == 403

    reply = scientist().post("/recorders/{recorder.id}/key", "")
    expect as_user("buoy").with_login(reply, token_at: "key").get("/areas").status() == 403
    expect recorder.buoy.get("/areas").status() == 401
  })
}

test "a key is shown only once, even to a request that's repeated" {
  with_server(() => {
    body = json.encode(Site().new_recorder())
    ann = scientist().with_header("idempotency-key", "north")
    made = ann.post("/recorders", body)
    path = "/recorders/{made.text_at("id")}"
    buoy = as_user("buoy").with_login(made, token_at: "key")
    for reply in [
      ann.post("/recorders", body),
      buoy.post("/check-ins", json.encode(Report {})),
      scientist().get("/recorders"),
      scientist().get(path),
      scientist().get("{path}/schedule"),
      scientist().patch(path, `{"name":"North"}`),
    ] {
      expect not reply.contains(made.text_at("key"))
    }
  })
}
