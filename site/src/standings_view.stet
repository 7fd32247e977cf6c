// How much each player has eaten so far, and where they like to dive.
import ../../share/scores { Standing }
import ../../src/game_view { GameView }
import ../../src/tally { Tally }
import ./creature_art { Portrait }
import ./words

pub view StandingsView(game: GameView, standings: List<Standing>) {
  live most = max(standings.first()?.total else 0, 1)

  <div class="card stack">
    <h2>
      if game.is_over { "Eaten in all" } else { "Eaten so far" }
    </h2>
    <ol class="standings">
      for standing in standings {
        <li class="creature-{standing.creature.name}">
          <Portrait creature={standing.creature}/>
          <span>
            <strong>{words.name(game.players, standing.creature)}</strong>
            " "
            <small class="muted">{words.who_plays(game, standing.creature)}</small>
          </span>
          <b class="number">"{standing.total}"</b>
          <div class="bar" style.width="{100 * standing.total / @most}%"></div>
          if game.tallies.first_where(it => it.creature == standing.creature) is some(tally) {
            <TallyView tally={tally}/>
          }
        </li>
      }
    </ol>
  </div>
}

// Each entry is a span, so that a line only breaks between them.
view TallyView(tally: Tally) {
  live entries = words.tally_entries(tally)

  if not @entries.is_empty() {
    <p class="tally muted">
      for i, entry in @entries key i {
        if i + 1 < @entries.size { <span>"{entry} ·"</span> " " } else { <span>{entry}</span> }
      }
    </p>
  }
}
