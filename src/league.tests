import keys
import server/scenarios { anonymous, kill, start }
import ./scenes { add_club, commissioner, set_cap, with_server }

with scenarios
with keys.Keys, keys.KeyChecks = scenes.fake_keys()

test "only the commissioner sets the cap, to a whole number of runs" {
  with_server(() => {
    expect add_club("Owls").captain.put("/league", `{"cap":3}`).status() == 403
    for runs in [0, -1, 1000] { expect set_cap(runs).status() == 400 }
    expect commissioner().put("/league", `{"cap":2.5}`).status() == 400
    expect anonymous().get("/league").int_at("cap") == 10

    expect set_cap(7).status() == 200
    kill()
    start([])
    expect anonymous().get("/league").int_at("cap") == 7
  })
}
