// How a game ended.
import fields
import router
import extra/data_table
import ../../share/creatures { Creature }
import ../../share/scores { Standing }
import ../../src/game_view { GameView }
import ../../src/lobby
import ../../src/players { Player }
import ./creature_art { Portrait }
import ./words

pub view ResultView(game: GameView, standings: List<Standing>) {
  live winners = standings.filter(it => it.place == 1).map(it => it.creature)

  <div class="card result">
    <div class="winners">
      for creature in @winners {
        <span class="creature-{creature.name}"><Portrait creature={creature}/></span>
      }
    </div>
    <hgroup>
      <h2>{verdict(game.players, @winners, game.me)}</h2>
      <p>"{standings[0].total} eaten in {game.rounds.size.with_noun("round", "rounds")}"</p>
    </hgroup>
    <ScoreTable game={game} standings={standings}/>
    <PlayAgain game={game}/>
  </div>
}

fn verdict(players: [Player], winners: [Creature], me: Creature) -> Text {
  if winners == [me] { return "You're the biggest eater!" }
  who = words.names(players, winners)
  if winners.size == 1 { "{who} is the biggest eater!" } else { "{who} share the win!" }
}

view PlayAgain(game: GameView) {
  <div class="row again">
    if game.rematch_code is some(code) {
      <span role="status">"A rematch is gathering."</span>
      <button
        class="primary"
        on.click={
          id = await Server.lobby.join(code)
          router.push("/games/{id}")
        }
      >
        "Join the rematch"
      </button>
    } else {
      <button
        class="primary"
        on.click={
          id = await Server.lobby.play_again(game.id)
          router.push("/games/{id}")
        }
      >
        "Play again"
      </button>
    }
  </div>
}

data ScoreRow { creature: Creature, place: Int, name: Text, total: Int }

ScoreRow is fields.Fields

view ScoreTable(game: GameView, standings: List<Standing>) {
  live feedings = game.rounds.map(round => round.feeding())
  live columns = score_columns(game.rounds.size)
  live rows = standings.map(it => ScoreRow {
    creature: it.creature,
    place: it.place,
    name: words.name(game.players, it.creature),
    total: it.total,
  })

  live table = data_table.table(@rows, row => row.creature.name, @columns)

  <data_table.Table table={@table} label="Scores" cards={false}>
    view cell(row, field) {
      if field.to_int() is some(number) {
        "{@feedings[number - 1].eaten_by(row.creature)}"
      } else if field == "name" {
        <span class="player"><Portrait creature={row.creature}/>{row.name}</span>
      } else {
        <strong>{@table.cell_text(row, field)}</strong>
      }
    }
  </data_table.Table>
}

// A round's column is named by its number.
fn score_columns(round_count: Size) -> List<data_table.Column> {
  var columns: List<data_table.Column> = [
    data_table.column("place", "#", sortable: false),
    data_table.column("name", "Player", sortable: false),
    data_table.column("total", "Total", sortable: false),
  ]

  for number in 1..=round_count {
    columns.push(data_table.column("{number}", "R{number}", numeric: true, has_data: false))
  }

  columns
}
