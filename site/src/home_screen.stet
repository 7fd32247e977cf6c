// The first screen has a player's games, and the ways into a new one.
import router
import widgets/relative_time { RelativeTime }
import ../../share/settings { Patience, max_rounds }
import ../../src/game_list { ListedGame }
import ../../src/lobby
import ./layout { Field, PlayerLayout }

view HomeScreen() at "/" in PlayerLayout {
  live unfinished = await Server.game_list.unfinished()

  <div class="with-sidebar">
    <div class="stack">
      <h1>"Your games"</h1>
      if @unfinished.is_empty() {
        <p class="empty">"The water is still. Host a game, or join a friend's with its code."</p>
      }
      <ul class="games">
        for game in @unfinished { <GameRow game={game}/> }
      </ul>
    </div>
    <aside class="stack"><HostForm/><CodeForm/></aside>
  </div>
}

view GameRow(game: ListedGame) {
  <li class="card">
    <a href="/games/{game.id}">"{game.host_name}'s game"</a>
    <small class="muted">
      "{game.round_count.with_noun("round", "rounds")} · "
      <RelativeTime at={game.moved_at} is_past={true}/>
    </small>
  </li>
}

view HostForm() {
  <form
    class="card"
    on.submit={
      id = await Server.lobby.host(form)
      router.push("/games/{id}")
    }
  >
    <h2>"Host a game"</h2>
    <label>
      "Rounds"
      <select name="round_count" value="6">
        for count in 1..=max_rounds {
          <option value="{count}">{count.with_noun("round", "rounds")}</option>
        }
      </select>
    </label>
    <label>
      "Time for each move"
      <select name="patience">
        for patience in Patience.all {
          <option value={patience.name}>{patience.label}</option>
        }
      </select>
      <small>"After that, the others can have the computer stand in."</small>
    </label>
    <button class="primary">"Host a game"</button>
  </form>
}

view CodeForm() {
  <form
    class="card"
    on.submit={
      id = await Server.lobby.join(form)
      router.push("/games/{id}")
    }
  >
    <h2>"Join friends"</h2>
    <Field label="Game code" name="code" placeholder="ABCD-2345" autocomplete="off" required/>
    <button>"Join"</button>
  </form>
}
