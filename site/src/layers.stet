// Lays out a feeding for drawing, as the row that reached each occupied depth.
import ../../share/creatures { Creature }
import ../../share/depths { Depth }
import ../../share/feeding { Feeding, clump }

// `parts` are the pieces that it was at the occupied depth above, if there's one.
pub data Piece { value: Int, parts: List<Int>, eater: Creature? = none }

// `pieces` is none until the snow has got that far.
pub data Layer { depth: Depth, creatures: List<Creature>, pieces: List<Piece>? }

pub fn layers(feeding: Feeding) -> List<Layer> {
  var found = List<Layer>()
  var sinking: List<Piece>? = feeding.flakes.map(value => Piece { value, parts: [] })
  for depth in Depth.all {
    creatures = feeding.divers.filter(diver => diver.depth == depth).map(diver => diver.creature)
    if creatures.is_empty() { continue }
    pieces = sinking.map(arrived => with_eaters(arrived, creatures, feeding))
    is_still_eating = feeding.next()?.depth == depth
    sinking = if is_still_eating { none } else { pieces.map(passed => clumped(passed)) }
    found.push(Layer { depth, creatures, pieces })
  }

  found
}

fn with_eaters(arrived: [Piece], creatures: [Creature], feeding: Feeding) -> List<Piece> {
  var pieces = arrived.map(piece => piece), uneaten = List.filled_by(arrived.size, i => i)
  for meal in feeding.meals {
    if creatures.has(meal.creature) { pieces[uneaten.remove(meal.position)].eater = meal.creature }
  }

  pieces
}

fn clumped(passed: [Piece]) -> List<Piece> {
  left = passed.filter(piece => piece.eater is none).map(piece => piece.value)
  clumps = clump(left)
  List.filled_by(clumps.size, i => Piece {
    value: clumps[i],
    parts: left[2 * i..min(2 * i + 2, left.size)],
  })
}

// A move names a piece by its position among those that are left, but eaten ones are drawn too.
pub fn position_left(pieces: [Piece], index: Int) -> Int {
  pieces[..index].count(piece => piece.eater is none)
}
