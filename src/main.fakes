// A test file that says `with main` gets these fakes, which the server needs to run in a scene.
import keys { FakeKeys }
import server/scenarios

with scenarios

// The test database accepts any client, so its password is empty.
with Keys, KeyChecks = FakeKeys.with_keys([("DATABASE_URL", "".bytes)])
