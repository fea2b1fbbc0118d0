// The fakes that the server runs on in src/scenes. A file there gets them by saying `with main`.
import keys { FakeKeys }
import server/scenarios

with scenarios

// The test database accepts any client, so its password is empty.
with Keys, KeyChecks =
  FakeKeys.with_keys([("DATABASE_URL", "".bytes), ("ADMIN_TOKEN", admin_token.bytes)])

pub const admin_token: Str = "the admin's token for tests"
