// How much each player has eaten so far, and where they like to dive.
import ../../share/creatures { Creature }
import ../../share/depths { Depth }
import ../../share/scores { Standing }
import ../../src/game_view { GameView }
import ../../src/tally { Tally }
import ./creature_art { Portrait }
import ./roster
import ./words

pub view StandingsView(game: GameView, standings: List<Standing>) {
  live most = max(standings.first()?.total else 0, 1)

  <div class="card stack">
    <h2>
      if game.is_over { "Eaten in all" } else { "Eaten so far" }
    </h2>
    <ol class="standings">
      for standing in standings {
        <li class="creature-{standing.creature.name}">
          <Portrait creature={standing.creature}/>
          <span>
            <strong>{words.name(game.players, standing.creature)}</strong>
            " "
            <small class="muted">{who_plays(game, standing.creature)}</small>
          </span>
          <b class="number">"{standing.total}"</b>
          <div class="bar" style.width="{100 * standing.total / @most}%"></div>
          if game.tallies.first_where(it => it.creature == standing.creature) is some(tally) {
            <TallyView tally={tally}/>
          }
        </li>
      }
    </ol>
  </div>
}

fn who_plays(game: GameView, creature: Creature) -> Str {
  if creature == game.me { return "you" }
  player = roster.find(game.players, creature) else return ""
  if player.is_away { return "away" }
  if player.is_computer { "computer" } else { "" }
}

// Each entry is a span, so that a line only breaks between them.
view TallyView(tally: Tally) {
  live entries = tally_entries(tally)

  if not @entries.is_empty() {
    <p class="tally muted">
      for i, entry in @entries key i {
        if i + 1 < @entries.size { <span>"{entry} ·"</span> " " } else { <span>{entry}</span> }
      }
    </p>
  }
}

// As in ["Sunlight 2", "Trench 1", "Stand-in 2"].
fn tally_entries(tally: Tally) -> List<Text> {
  var entries = List<Text>()
  for depth in Depth.all {
    count = tally.own_depths.count(it => it == depth)
    if count > 0 { entries.push("{depth.label} {count}") }
  }

  if tally.stand_ins > 0 { entries.push("Stand-in {tally.stand_ins}") }
  entries
}
