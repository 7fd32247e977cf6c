import server/access_test { Customer }
import server/request_search
import server/scenarios { TestClient, anonymous, wait }
import server/two_worlds
import ./account { joined, signed_in }
import ./absence
import ./helpers { finish, hosted_by, remove_player, started_by }
import ./lobby
import ./seating
import ./main { play }
import ./people { invited }
import ./moves

// This fails if a user can see or change what's another's, or use what's only for staff. It finds
// each export by itself. Only the ways into an account and a game's code are shared.
test "each route keeps users apart" with scenarios {
  set_time_limit(5m)
  access_test.run(play, set_up_users, [
    :shared("/_calls/account/join"),
    :shared("/_calls/reset/*"),
    :shared_input("/_calls/lobby/invitation", "code"),
    :shared_input("/_calls/lobby/join", "code"),
  ])
}

test "no request breaks a rule or makes the server panic" (seed: request_search.Seed)
    with scenarios {
  set_time_limit(10m)
  request_search.run(play, seed, set_up_users)
}

// The first test lets a `:shared` route send anything. This one plays a scene twice, changing only
// a secret, and fails if any route then sends an outsider something different.
test "only staff can tell what a member's email address is" with scenarios {
  set_time_limit(5m)
  two_worlds.run(play, worlds => {
    (admin, (bo, _)) = (signed_in("admin"), invited("bo"))
    _ = worlds.secretly_either(
      owner: admin,
      outsiders: [bo, anonymous()],
      () => admin.post_call(Server.people.invite("Ann", "ann@example.com", :member)),
      () => admin.post_call(Server.people.invite("Ann", "amy@example.com", :member)),
    )
  })
}

test "nobody can tell which depth a player has sealed, not even the host or an admin"
    with scenarios {
  set_time_limit(5m)
  two_worlds.run(play, worlds => {
    (ann, bo, cy, di) = (joined("ann"), joined("bo"), joined("cy"), joined("di"))
    id = started_by([copy ann, copy bo, copy cy, di])
    cy.send(Server.moves.seal(id, 1, :abyss))
    outsiders = [ann, cy, signed_in("admin"), anonymous()]
    _ = worlds.secretly_either(
      owner: bo,
      outsiders: outsiders,
      () => bo.post_call(Server.moves.seal(id, 1, :sunlight)),
      () => bo.post_call(Server.moves.seal(id, 1, :abyss)),
    )

    // Nor does a refusal give it away.
    for outsider in outsiders {
      _ = outsider.post_call(Server.moves.eat(id, 1, 0))
      _ = outsider.post_call(Server.absence.hurry(id, 1, [:octopus]))
    }
  })
}

// What staff may use comes after `except`, so that a route that's added later is refused too.
const only_for_admins = """
  /_calls/people/* except /_calls/people/list /_calls/people/invite /_calls/people/withdraw
  /_calls/people/set_disabled
  """

// This is called for each of two users, on one server. If the test can't make an export work, it
// prints a line to add here, and a release waits for that.
fn set_up_users(name: Str) -> Customer {
  (user, signed_out, admin) = (joined(name), joined("old-{name}"), signed_in("admin"))
  expect signed_out.post("/_calls/sign_out", "").status() == 204
  ((clerk, _), (leaver, leaver_id)) =
    (invited("clerk-{name}", :staff), invited("left-{name}", :staff))
  friend = joined("friend-{name}")
  make_every_move(user, friend)
  _ = hosted_by(user, [copy leaver])
  Customer {
    people: [user, friend],
    staff: [copy admin, copy clerk],  // They may see every user's account.
    staff_only: ["/_calls/people/*"],
    refused: [(signed_out, "/_calls/account/my_name"), (clerk, only_for_admins)],
    leavers: [(leaver, admin.new_call(Server.people.set_disabled(leaver_id, true)))],
  }
}

// Sends each request once, and leaves a game at each stage for the test to try others on.
fn make_every_move(host: TestClient, friend: TestClient) {
  gathering = hosted_by(host, [copy friend])
  host.send(Server.lobby.set_weather(gathering, :changing))
  for _ in 0..2 { host.send(Server.seating.add_computer(gathering)) }
  remove_player(host, gathering, 2)
  friend.send(Server.lobby.leave(hosted_by(host, [copy friend])))

  // Nothing here reads a game that has started, since its row differs each time that this is run.
  both = [copy host, copy friend]
  ended = started_by(both)
  host.send(Server.moves.seal(ended, 1, :sunlight))
  friend.send(Server.moves.seal(ended, 1, :sunlight))
  finish(both, ended)
  _ = host.send(Server.lobby.play_again(ended))

  hurried = started_by(both)
  host.send(Server.moves.seal(hurried, 1, :abyss))
  wait(2m)
  host.send(Server.absence.hurry(hurried, 1, [:anglerfish]))
  friend.send(Server.absence.come_back(hurried))

  feeding = started_by(both)
  host.send(Server.moves.seal(feeding, 1, :sunlight))
  friend.send(Server.moves.seal(feeding, 1, :abyss))
  host.send(Server.moves.eat(feeding, 1, 0))
}
