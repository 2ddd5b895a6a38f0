// Whether the program starts, and how it says that it's up.
import keys { FakeKeys }
import server/db { Schema }
import server/scenarios { anonymous }
import server/test_db
import ./database
import ./main
import ./scenes { with_server }

with scenarios

fn keys_with(commissioner_token: Str?) -> FakeKeys {
  var known = FakeKeys.with_keys([("DATABASE_URL", "".bytes)])
  if commissioner_token is some(token) { known.put("COMMISSIONER_TOKEN", token.bytes) }
  known
}

test "anyone can ask whether the program is up"
    with keys.Keys, keys.KeyChecks = keys_with("1234567890123456") {
  with_server(() => { expect anonymous().get("/healthz").status() == 200 })
}

test "the program doesn't start without a commissioner's token of 16 bytes, and says so"
    with keys.Keys, keys.KeyChecks = keys_with(each(none, some("123456789012345"))) {
  test_db.run(main.main, database.Migrations.steps, autostart: false, () => {
    since = scenarios.checkpoint()
    expect scenarios.start_command("").wait_for_exit(10s) == 2
    expect since.was_logged("COMMISSIONER_TOKEN")
  })
}
