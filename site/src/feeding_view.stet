// The second half of a round, when each creature takes a piece.
import ../../share/creatures { Creature }
import ../../share/feeding { Feeding }
import ../../src/game_view { GameView }
import ../../src/moves
import ./absence_views { HurryButton }
import ./feeding_ocean { FeedingOcean }
import ./prompt { Prompt }
import ./words

// `children` is the way on from a round that's over.
pub view FeedingView(game: GameView, feeding: Feeding, number: Int, children: view()) {
  var tried: Int? = none
  live is_my_turn = feeding.next()?.creature == game.me
  live selected = if @is_my_turn { @tried } else { none }

  if @is_my_turn {
    <Prompt title="Take a piece" detail={words.what_follows(feeding)} is_my_move={true}>
      <button
        class="primary"
        disabled={@selected is none}
        on.click={await Server.moves.eat(game.id, number, @selected else return)}
      >
        if feeding.row.get(@selected else -1) is some(value) { "Eat the {value}" } else { "Eat" }
      </button>
    </Prompt>
  } else if feeding.next() is some(diver) {
    <Prompt
      title="{words.name(game.players, diver.creature)} is taking a piece"
      detail={
        if feeding.has_eaten(game.me) {
          "{outcome(feeding, game.me)}."
        } else {
          "You're still to eat."
        }
      }
    >
      <HurryButton game={game}/>
    </Prompt>
  } else {
    <Prompt title={outcome(feeding, game.me)} detail={words.recap(game.players, feeding)}>
      children()
    </Prompt>
  }
  <FeedingOcean
    feeding={feeding}
    players={game.players}
    can_pick={@is_my_turn}
    selected={@selected}
    on.select={@tried = value}
  />
}

fn outcome(feeding: Feeding, me: Creature) -> Text {
  if feeding.has_eaten(me) { "You ate {feeding.eaten_by(me)}" } else { "Nothing reached you" }
}
