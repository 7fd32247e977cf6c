// The first screen has a player's games, and the ways into a new one.
import router
import ../../share/settings { Patience, max_rounds }
import ../../share/weather { Weather }
import ../../src/game_list { History }
import ../../src/lobby
import ./game_rows { GameRows }
import ./layout { Field, PlayerLayout }
import ./words

view HomeScreen(before: Text? = none) at "/" in PlayerLayout {
  live unfinished = await Server.game_list.unfinished()
  live history = await Server.game_list.history(before)

  <div class="with-sidebar">
    <div class="stack">
      <h1>"Your games"</h1>
      if @unfinished.is_empty() {
        <p class="empty">"The water is still. Host a game, or join a friend's with its code."</p>
      } else {
        <GameRows games={@unfinished}/>
      }
      if @history.played > 0 {
        <PastGames history={@history} is_first_page={before is none}/>
      }
    </div>
    <aside class="stack"><HostForm/><CodeForm/></aside>
  </div>
}

view PastGames(history: History, is_first_page: Bool) {
  <hgroup><h2>"Finished"</h2><p>"You've won {history.won} of {history.played}."</p></hgroup>
  <GameRows games={history.games}/>
  <nav class="row">
    if not is_first_page { <a href="/">"Newest games"</a> }
    if history.older is some(older) { <a class="end" href="/?before={older}">"Older games"</a> }
  </nav>
}

view HostForm() {
  <form
    class="card"
    on.submit={
      id = await Server.lobby.host(form)
      router.push("/games/{id}")
    }
  >
    <h2>"Host a game"</h2>
    <label>
      "Rounds"
      <select name="round_count" value="6">
        for count in 1..=max_rounds {
          <option value="{count}">{count.with_noun("round", "rounds")}</option>
        }
      </select>
    </label>
    <label>
      "Time for each move"
      <select name="patience">
        for patience in Patience.all {
          <option value={patience.name}>{patience.label}</option>
        }
      </select>
      <small>"After that, the others can have the computer stand in."</small>
    </label>
    <label>
      "Weather"
      <select name="weather" value="changing">
        for weather in Weather.all {
          <option value={weather.name}>{weather.label}</option>
        }
      </select>
      <small>{words.weather_hint}</small>
    </label>
    <button class="primary">"Host a game"</button>
  </form>
}

view CodeForm() {
  <form
    class="card"
    on.submit={
      id = await Server.lobby.join(form)
      router.push("/games/{id}")
    }
  >
    <h2>"Join friends"</h2>
    <Field label="Game code" name="code" placeholder="ABCD-2345" autocomplete="off" required/>
    <button>"Join"</button>
  </form>
}
