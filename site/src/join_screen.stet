// Where an invitation's link leads. Opening it doesn't join the game, since a link can be sent by
// anyone.
import router
import ../../src/lobby { Lobby }
import ./creature_art { Portrait }
import ./layout { PlayerLayout }
import ./words

view JoinScreen(code: Text) at "/join/{code}" in PlayerLayout {
  live invitation = await Server.lobby.invitation(code)

  task go_to_game {
    run while @invitation is :already_in(_)

    if @invitation is :already_in(id) { router.replace("/games/{id}") }
  }

  <title>"An invitation"</title>
  if @invitation is :open(waiting) { <InvitationCard code={code} waiting={waiting}/> }
}

view InvitationCard(code: Text, waiting: Lobby) {
  <div class="card invitation">
    <hgroup>
      <h1>"Join {words.game_title(waiting.players)}"</h1>
      <p>{words.settings_summary(waiting.settings)}</p>
    </hgroup>
    <ul>
      for player in waiting.players {
        <li><Portrait creature={player.creature}/>{player.name}</li>
      }
    </ul>
    <button class="primary" on.click={_ = await Server.lobby.join(code)}>"Dive in"</button>
  </div>
}
