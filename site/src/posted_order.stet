// The order in which players at the same depth pick, and which of them have sealed a depth.
import icons { Icon }
import ../../share/round { Round }
import ../../src/game_view { GameView }
import ./creature_art { Portrait }
import ./words

pub view PostedOrder(game: GameView, round: Round) {
  <div class="posted-order">
    <span class="muted">"Order at the same depth"</span>
    <ol aria-label="Posted order">
      for creature in round.order {
        <li class.me={creature == game.me}>
          <Portrait creature={creature}/>
          <span>{words.name(game.players, creature)}</span>
          if round.is_sealed() and not game.awaited.has(creature) {
            <span class="sealed" role="img" aria-label="has chosen"><Icon name={icons.lock}/></span>
          }
        </li>
      }
    </ol>
  </div>
}
