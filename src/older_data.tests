// Data folders that scenes left on earlier versions. A test that opens one is with its subject.
import server/scenarios { TestClient, wait }
import ./account { signed_in }
import ./main { play_with_files }

// The last version that didn't save returns. Ann and Bo played round 1, and Bo stepped away as
// round 2 began, which was at the time when every scene starts.
pub const before_returns = embed "../test/before_returns/"

// The last version that had no weather. Ann hosted three games for herself and Bo. One is finished,
// one is in round 2 with her depth sealed, and one is waiting.
pub const before_weather = embed "../test/before_weather/"

// The last version that had no tallies. In a game of 3 rounds, Ann sealed Abyss and stepped away.
// Then Bo stepped away too, so the computer finished it.
pub const before_tallies = embed "../test/before_tallies/"

// The last version that called a game's saved arrivals `earlier_ids`. Bo and then Cy joined Ann's
// lobby, and Bo left.
pub const before_renaming = embed "../test/before_renaming/"

// Starts the server on one of those folders, and gives the scene Ann and Bo. It begins `after` that
// long, since every scene uses the same idempotency keys, and a folder remembers its own for a day.
pub fn play_with_data(
  folder: [(Str, [u8])],
  after: Duration = 48h,
  scene: fn(TestClient, TestClient),
) {
  paths = folder.map(file => "data/{file.0}")
  play_with_files(List.filled_by(folder.size, i => (paths[i][..], folder[i].1)), () => {
    wait(after)
    scene(signed_in("ann"), signed_in("bo"))
  })
}
