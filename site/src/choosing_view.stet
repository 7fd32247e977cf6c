// The first half of a round, when everyone secretly chooses a depth.
import icons { Icon }
import ../../share/depths { Depth }
import ../../share/round { Round }
import ../../src/game_view { GameView }
import ../../src/moves
import ./absence_views { HurryButton }
import ./creature_art { Portrait }
import ./ocean { Ocean }
import ./prompt { Prompt }
import ./words

pub view ChoosingView(game: GameView, round: Round, number: Int) {
  var tried: Depth? = none
  live can_choose = game.awaited.has(game.me)
  live chosen = if @can_choose { @tried } else { game.my_depth }

  if @can_choose {
    <Prompt title="Choose your depth" detail={advice(@chosen)} is_my_move={true}>
      <button
        class="primary"
        disabled={@chosen is none}
        on.click={await Server.moves.seal(game.id, number, @chosen else return)}
      >
        <Icon name={icons.lock}/>
        "Seal it"
      </button>
    </Prompt>
  } else {
    <Prompt
      title="Waiting for {words.names(game.players, game.awaited)}"
      detail="Depths stay sealed until everyone has chosen."
    >
      <HurryButton game={game}/>
    </Prompt>
  }
  <Ocean flakes={round.flakes}>
    view band(depth) {
      <button
        class="plain depth-choice creature-{game.me.name}"
        aria-label={depth.label}
        aria-pressed={@chosen == depth}
        disabled={not @can_choose}
        on.click={@tried = depth}
      >
        <Portrait creature={game.me}/>
        if @chosen == depth {
          <span>
            if @can_choose { "You'll wait here" } else { "Sealed. Only you can see this." }
          </span>
        }
      </button>
    }
  </Ocean>
}

table advice(depth: Depth?) -> Str {
  none            => "Pick one below. The shallow eat first, and the deep get clumps, if any are left."
  some(:sunlight) => "Nobody can get above you, and nothing will have clumped."
  some(:trench)   => "Anyone above you eats first. It's a feast or a famine."
  else            => "The snow clumps once for each occupied depth above you."
}
