// These tests run the real server on a simulated network, disk and clock.
import server/scenarios { anonymous, as_user, kill, start }
import ./team { add_area, scientist }

with scenarios

fn with_server(scene: fn()) { scenarios.run(main, settings: team.server_settings, scene) }

test "an area survives a crash" {
  with_server(() => {
    _ = add_area("Dogger Bank")
    kill()
    start([])
    expect scientist().get("/areas").text_at("areas.0.name") == "Dogger Bank"
  })
}

test "a stranger is turned away" {
  with_server(() => {
    guesser = as_user("eve").with_header("authorization", "Bearer [REDACTED]")
    for client in [anonymous(), guesser] {
      expect client.get("/areas").status() == 401
      expect client.post("/areas", `{"name":"Dogger Bank"}`).status() == 401
    }
  })
}
