// The ocean once the depths are revealed: who is where, what reached them, and what they ate.
import ../../share/creatures { Creature }
import ../../share/feeding { Feeding }
import ../../src/players { Player }
import ./creature_art { Portrait }
import ./layers { Layer, Piece, layers, position_left }
import ./ocean { Flake, Ocean }
import ./words

// If the viewer `can_pick`, the next diver's pieces are buttons. Once one is `selected`, the depth
// below shows what taking it would leave.
pub view FeedingOcean(
  feeding: Feeding,
  players: List<Player>,
  can_pick: Bool,
  selected: Int? = none,
  on.select: Int,
) {
  live reached = layers(feeding)
  live foreseen = layers(after_eating(feeding, selected))

  <Ocean
    flakes={feeding.flakes}
    settled={if feeding.next() is none { copy feeding.row } else { none }}
  >
    view band(depth) {
      index = @reached.find_where(layer => layer.depth == depth) else return
      layer = @reached[index]
      <div class="layer">
        if layer.pieces is some(pieces) {
          <Pieces
            pieces={pieces}
            can_pick={can_pick and feeding.next()?.depth == depth}
            selected={selected}
            on.select={on.select(value)}
          />
        } else if @foreseen[index].pieces is some(pieces) {
          <div class="foreseen"><Pieces pieces={pieces} on.select={}/></div>
        }
        <Divers layer={layer} feeding={feeding} players={players}/>
      </div>
    }
  </Ocean>
}

fn after_eating(feeding: Feeding, position: Int?) -> Feeding {
  var after = copy feeding
  if position is some(taken) { _ = after.eat(taken) }
  after
}

view Pieces(pieces: List<Piece>, can_pick: Bool = false, selected: Int? = none, on.select: Int) {
  if pieces.is_empty() { <p class="famine">"Nothing gets this far."</p> }
  <ol class="pieces">
    for i, piece in pieces key i {
      position = position_left(pieces, i)
      <li>
        if piece.eater is some(eater) {
          <span
            class="eaten creature-{eater.name}"
            role="img"
            aria-label="{piece.value}, eaten by the {eater.name}"
          >
            <Flake value={piece.value}/>
            <Portrait creature={eater}/>
          </span>
        } else if can_pick {
          <button
            class="plain"
            aria-label="Piece {position + 1}, worth {piece.value}"
            aria-pressed={selected == position}
            on.click={on.select(position)}
          >
            <Flake value={piece.value}/>
          </button>
        } else {
          <Flake value={piece.value}/>
        }
        if piece.parts is [first, second] { <small>"{first}+{second}"</small> }
      </li>
    }
  </ol>
}

view Divers(layer: Layer, feeding: Feeding, players: List<Player>) {
  <ol class="divers">
    for creature in layer.creatures {
      <li class="creature-{creature.name}" class.is-next={feeding.next()?.creature == creature}>
        <Portrait creature={creature}/>
        <span>
          <strong>{words.name(players, creature)}</strong>
          " "
          <small>{progress(feeding, creature)}</small>
        </span>
      </li>
    }
  </ol>
}

fn progress(feeding: Feeding, creature: Creature) -> Text {
  if feeding.has_eaten(creature) { return "ate {feeding.eaten_by(creature)}" }
  next = feeding.next() else return "went hungry"
  if next.creature == creature { "is choosing" } else { "is waiting" }
}
