// Who has eaten the most.
import ./creatures { Creature }
import ./round { Round }

pub data Score { creature: Creature, total: Int }

// Those who tie share a place, and everyone whose place is 1 at the end has won.
pub data Standing { key creature: Creature, total: Int, place: Int }

// Gives the biggest eater first.
pub fn standings(creatures: [Creature], rounds: [Round]) -> List<Standing> {
  feedings = rounds.map(round => round.feeding())
  scores = creatures.map(creature => Score {
    creature,
    total: feedings.sum(feeding => feeding.eaten_by(creature)),
  })

  ranked(scores).sorted_by(standing => standing.place)
}

fn ranked(scores: [Score]) -> List<Standing> {
  claim result.size == scores.size
  claim every i in 0..scores.size {
    result[i].creature == scores[i].creature and result[i].total == scores[i].total
  }

  // A creature wins exactly when nobody has eaten more.
  claim every i in 0..scores.size {
    (result[i].place == 1) == (every other in scores { other.total <= scores[i].total })
  }

  scores.map(score => Standing {
    creature: score.creature,
    total: score.total,
    place: 1 + scores.count(other => other.total > score.total),
  })
}
