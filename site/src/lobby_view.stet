// A game that hasn't started, where the players gather.
import browser
import calls
import icons { Icon }
import router
import widgets/dialog
import widgets/toasts
import ../../share/creatures { Creature }
import ../../share/settings { min_players }
import ../../share/weather { Weather }
import ../../src/game_view { GameView }
import ../../src/lobby
import ../../src/moves
import ../../src/players { Player }
import ../../src/seating
import ./creature_art { Portrait }
import ./roster
import ./words

pub view LobbyView(game: GameView) {
  live title = words.game_title(game.players)

  <title>{@title}</title>
  <header>
    <hgroup><h1>{@title}</h1><p>{words.settings_summary(game.settings)}</p></hgroup>
    if game.is_host {
      <HostButtons game={game}/>
    } else {
      <button
        on.click={
          await Server.lobby.leave(game.id)
          router.push("/")
        }
      >
        "Leave"
      </button>
    }
  </header>
  <div class="with-sidebar">
    <div class="stack">
      <Seats game={game}/>
      <CreatureChoice game={game}/>
      if game.is_host { <WeatherChoice game={game}/> }
    </div>
    <Invite code={game.code}/>
  </div>
}

view HostButtons(game: GameView) {
  fn cancel() {
    if await dialog.confirm(
      "Cancel this game?",
      accept: "Cancel it",
      decline: "Keep it",
      is_destructive: true,
    ) {
      await Server.lobby.cancel(game.id)
      router.push("/")
    }
  }

  fn start() {
    // allow(unchecked-edit): the host is watching people arrive, so a new face is no surprise.
    await Server.moves.start(game.id, calls.Seen.of(game.players.map(it => it.who)))
  }

  <div class="row">
    <button on.click={await cancel()}>"Cancel game"</button>
    <button class="primary" disabled={game.players.size < min_players} on.click={await start()}>
      "Start the game"
    </button>
  </div>
}

view Seats(game: GameView) {
  // A button that awaited the call itself would drop quick presses.
  action add_computer() {
    queue if running

    await Server.seating.add_computer(game.id) catch error {
      if error.code != "game-full" { fail error }
      add_computer.stop()  // Any presses that are still waiting are too many as well.
    }
  }

  <div class="card stack">
    <div class="seats-heading">
      <h2>"Players " <small class="muted">"{game.players.size} of {Creature.all.size}"</small></h2>
      if game.is_host and game.players.size < Creature.all.size {
        <button on.click={add_computer()}><Icon name={icons.bot}/>"Add a computer player"</button>
      }
    </div>
    <ul class="seats" tabindex="-1">
      for player in game.players { <SeatTile game={game} player={player}/> }
    </ul>
    if not game.is_host {
      <p class="muted">"The host will start the game when everyone is here."</p>
    } else if game.players.size < 3 {
      <p class="muted">"It takes two to play, and it's best with three or more."</p>
    }
  </div>
}

view SeatTile(game: GameView, player: Player) {
  fn remove() {
    // allow(unchecked-edit): the seat may change hands under the question, and the server refuses
    // anyone but the player who had it at the press.
    seen = calls.Seen.of(player)
    detail = "They won't be able to join this game again."
    if player.is_computer
        or await dialog.confirm(
          "Remove {player.name}?",
          detail,
          accept: "Remove",
          is_destructive: true,
        ) {
      await Server.seating.remove(game.id, seen)
    }
  }

  <li class="creature-{player.creature.name}">
    <Portrait creature={player.creature}/>
    <strong>{player.name}</strong>
    <small class="muted">{seat_note(player, game.me)}</small>
    if game.is_host and not player.is_host {
      <button class="icon ghost small" aria-label="Remove {player.name}" on.click={await remove()}>
        <Icon name={icons.x}/>
      </button>
    }
  </li>
}

fn seat_note(player: Player, me: Creature) -> Str {
  if player.creature == me {
    return if player.is_host { "You, the host" } else { "You" }
  }

  if player.is_host { return "Host" }
  if player.is_computer { "Computer" } else { "Ready" }
}

view CreatureChoice(game: GameView) {
  <div class="card stack">
    <h2>"Your creature"</h2>
    <div class="creatures" role="group" aria-label="Your creature">
      for creature in Creature.all {
        <button
          class="plain creature-{creature.name}"
          aria-pressed={creature == game.me}
          disabled={creature != game.me and roster.find(game.players, creature) is not none}
          on.click={await Server.seating.choose_creature(game.id, creature)}
        >
          <Portrait creature={creature}/>
          {creature.label}
        </button>
      }
    </div>
  </div>
}

view WeatherChoice(game: GameView) {
  <div class="card stack">
    <h2>"Weather"</h2>
    <div class="segmented" role="group" aria-label="Weather">
      for weather in Weather.all {
        <button
          aria-pressed={weather == game.settings.weather}
          on.click={await Server.lobby.set_weather(game.id, weather)}
        >
          {weather.label}
        </button>
      }
    </div>
    <p class="muted">{words.weather_hint}</p>
  </div>
}

view Invite(code: Text) {
  fn copy_link() {
    link = "{browser.window.origin}/join/{code}"
    if await Clipboard.write(link) {
      toasts.show("The link has been copied.", kind: :success)
    } else {
      toasts.show("Copy this link: {link}", duration: 0s)
    }
  }

  <aside class="card stack">
    <h2>"Invite friends"</h2>
    <p class="code">"{code[..4]}-{code[4..]}"</p>
    <p class="muted">"Anyone who has this code or the link can join, until the game starts."</p>
    <button on.click={await copy_link()}><Icon name={icons.link}/>"Copy the link"</button>
  </aside>
}
