// Adding, changing and removing an area's priorities.
import server/scenarios { kill, start }
import ../main { with_server }
import ../testing/api { add_area, create, scientist }
import ../testing/site { Site }

with scenarios

// A priority's rank and `keep_whole`.
fn ranking(reply: scenarios.Reply, prefix: Str = "") -> (Int, Text) {
  (reply.int_at("{prefix}rank"), reply.json_at("{prefix}keep_whole"))
}

test "a priority is added, listed and removed" {
  with_server(() => {
    path = "/areas/{add_area("Dogger Bank")}/priorities"
    body = `{"name":"Piling","from":"2027-03-02T01:00:00+01:00","until":"2027-03-09T00:00:00Z",`
      + `"daily_hours":[7,6,7]}`
    id = create(path, body).text_at("id")

    listed = scientist().get(path)
    expect listed.text_at("priorities.0.from") == "2027-03-02T00:00:00Z"
    expect listed.json_at("priorities.0.daily_hours") == "[6,7]"

    expect scientist().delete("{path}/{id}").status() == 204
    expect scientist().delete("{path}/{id}").status() == 404
    expect scientist().get(path).int_at("priorities.size") == 0
    expect scientist().post("/areas/nowhere/priorities", body).status() == 404
  })
}

test "a priority has to be whole hours, in order" {
  with_server(() => {
    path = "/areas/{add_area("Dogger Bank")}/priorities"
    for rest in [
      `"from":"2027-03-02T00:30:00Z","until":"2027-03-03T00:00:00Z"}`,
      `"from":"2027-03-03T00:00:00Z","until":"2027-03-03T00:00:00Z"}`,
      `"from":"2027-03-02T00:00:00Z","until":"2027-03-03T00:00:00Z","daily_hours":[24]}`,
      `"from":"2027-03-02T00:00:00Z","until":"2027-03-03T00:00:00Z","daily_hours":[]}`,
    ] {
      expect scientist().post(path, `{"name":"Piling",` + rest).status() == 400
    }
  })
}

test "a priority's rank and keep_whole have defaults, and either can be changed by itself" {
  with_server(() => {
    (list, other) = ("/areas/{add_area("North")}/priorities", add_area("South"))
    fields = `{"name":"Piling","from":"2027-03-02T00:00:00Z","until":"2027-03-09T00:00:00Z"`
    made = create(list, fields + `}`)
    expect ranking(made) == (2, "false")
    expect ranking(create(list, fields + `,"rank":3,"keep_whole":true}`)) == (3, "true")

    path = "{list}/{made.text_at("id")}"
    expect ranking(scientist().patch(path, `{"keep_whole":true}`)) == (2, "true")
    expect ranking(scientist().patch(path, `{"rank":3}`)) == (3, "true")
    expect ranking(scientist().patch(path, `{"rank":1,"keep_whole":false}`)) == (1, "false")
    elsewhere = "/areas/{other}/priorities/{made.text_at("id")}"
    expect scientist().patch(elsewhere, `{"rank":2}`).status() == 404
    expect Site().add_recorder().buoy.patch(path, `{"rank":2}`).status() == 403

    kill()
    start([])
    expect ranking(scientist().get(list), "priorities.0.") == (1, "false")
    expect ranking(scientist().get(list), "priorities.1.") == (3, "true")
  })
}

test "a bad rank or keep_whole is refused, whether a priority is being made or changed" {
  with_server(() => {
    list = "/areas/{add_area("Dogger Bank")}/priorities"
    from = `{"name":"Piling","from":"2027-03-02T00:00:00Z",`
    _ = create(list, from + `"until":"2028-04-05T00:00:00Z","keep_whole":true}`)  // 400 days

    for until in ["2028-04-05T01:00:00Z", "2028-04-06T00:00:00Z"] {
      too_long = from + `"until":"` + until + `"`
      path = "{list}/{create(list, too_long + `}`).text_at("id")}"
      for bad in [
        `"rank":0`,
        `"rank":4`,
        `"rank":1.5`,
        `"rank":null`,
        `"keep_whole":"yes"`,
        `"rank":1,"keep_whole":true`,
      ] {
        expect scientist().post(list, too_long + `,` + bad + `}`).status() == 400
        expect scientist().patch(path, `{` + bad + `}`).status() == 400
      }
    }

    listed = scientist().get(list)
    expect listed.int_at("priorities.size") == 3
    for i in 1..3 { expect ranking(listed, "priorities.{i}.") == (2, "false") }
  })
}
