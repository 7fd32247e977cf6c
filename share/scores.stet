// Who has eaten the most.
import ./as_told
import ./creatures { Creature }
import ./round { Round }

pub data Score { creature: Creature, total: Int }

// Those who tie share a place, and everyone whose place is 1 at the end has won.
pub data Standing { key creature: Creature, total: Int, place: Int }

// Gives the biggest eater first.
pub fn standings(creatures: [Creature], rounds: [Round]) -> List<Standing> {
  claim is_permutation(result.map(it => it.creature), creatures)
  claim every standing in result { standing.total == as_told.total(rounds, standing.creature) }
  claim every standing in result {
    standing.place == 1 + creatures.count(other => as_told.total(rounds, other) > standing.total)
  }

  // A creature wins exactly when nobody has eaten more.
  claim every standing in result {
    (standing.place == 1)
      == (every other in creatures { as_told.total(rounds, other) <= standing.total })
  }

  claim every i in 1..result.size { result[i - 1].place <= result[i].place }

  feedings = rounds.map(round => round.feeding())
  prove every i in 0..rounds.size {
    every creature: Creature {
      feedings[i].meals.sum(meal => if meal.creature == creature { meal.value } else { 0 })
        == as_told.eaten_in(rounds[i], creature)
    }
  }

  scores = creatures.map(creature => Score {
    creature,
    total: feedings.sum(feeding => feeding.eaten_by(creature)),
  })

  prove every score in scores { score.total == as_told.total(rounds, score.creature) }
  ranked(scores).sorted_by(standing => standing.place)
}

fn ranked(scores: [Score]) -> List<Standing> {
  claim result.size == scores.size
  claim every i in 0..scores.size {
    result[i].creature == scores[i].creature and result[i].total == scores[i].total
  }

  // A creature wins exactly when nobody has eaten more.
  claim every i in 0..scores.size {
    (result[i].place == 1) == (every other in scores { other.total <= scores[i].total })
  }

  scores.map(score => Standing {
    creature: score.creature,
    total: score.total,
    place: 1 + scores.count(other => other.total > score.total),
  })
}
