// Looking a game's players up by their creatures.
import ../../share/creatures { Creature }
import ../../src/players { Player }

pub fn find(players: [Player], creature: Creature) -> read Player? {
  players.first_where(player => player.creature == creature)
}
