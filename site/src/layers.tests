import ../../share/round { Round }

fn drawn(picks: List<Int>) -> List<Text> {
  round = Round {
    flakes: [1, 9, 2, 4, 8, 3, 5],
    order: [:snail, :crab, :eel, :squid, :octopus],
    depths: [:abyss, :twilight, :twilight, :trench, :trench],
    picks,
  }

  layers(round.feeding()).map(layer => {
    pieces = layer.pieces else return "{layer.depth.name}: not yet"
    "{layer.depth.name}: {pieces.map(described).join(" ")}"
  })
}

fn described(piece: Piece) -> Text {
  sum = if piece.parts.size == 2 { "={piece.parts[0]}+{piece.parts[1]}" } else { "" }
  "{piece.value}{sum}{if piece.eater is some(eater) { "({eater.name})" } else { "" }}"
}

test "the snow stays at a depth until everyone there has eaten" {
  expect drawn([1]) == ["twilight: 1 9(crab) 2 4 8 3 5", "abyss: not yet", "trench: not yet"]
}

test "each meal is marked where the piece was, and each clump says what it's made of" {
  expect drawn([1, 3, 1, 0])
    == ["twilight: 1 9(crab) 2 4 8(eel) 3 5", "abyss: 3=1+2 7=4+3(snail) 5", "trench: 8=3+5(squid)"]
}

test "the uneaten pieces that are drawn for whoever is next are the ones that they can take" (
  values: List<u8>,
  posted: List<Depth>,
  choices: List<u8>,
) {
  depths = posted[..min(posted.size, Creature.all.size)]
  var round = Round {
    flakes: values.map(it => Int(it)),
    order: Creature.all[..depths.size],
    depths,
  }

  while round.feeding().next() is some(diver) {
    feeding = round.feeding()
    pieces = layers(feeding).first_where(layer => layer.depth == diver.depth)?.pieces else []
    expect pieces.filter(piece => piece.eater is none).map(piece => piece.value) == feeding.row
    round.picks.push(Int(choices.get(round.picks.size) else 0) % feeding.row.size)
  }
}
