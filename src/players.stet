// What's shown of the players in a game. Their account ids stay on the server.
import ../share/creatures { Creature }
import ../share/names { ShownName }
import ./account
import ./fair_play
import ./game { Game, Seat }
import ./state { State }

// How a call says which player it means. Names are shared, so it's never by name.
// - In a lobby, creatures change hands, so Start and Remove go by `Who`.
// - Once a game has started its seats are fixed, so rounds, tallies and hurries go by creature.
// A person's `arrival` is their place in `Game.arrivals`, so it says nothing of their account.
pub type Who = person(arrival: Int) | computer(Creature)

pub data Player {
  key creature: Creature,
  who: Who,
  name: ShownName,
  is_computer: Bool,
  is_host: Bool,
  is_away: Bool = false,
}

pub fn in_seat(db: State, game: Game, seat: Seat) -> Player {
  Player {
    creature: seat.creature,
    who: who_has(game, seat),
    name: if seat.user_id is some(id) { account.name_of(db, id) } else { seat.creature.nickname },
    is_computer: seat.user_id is none,
    is_host: seat.user_id == game.host_id,
    is_away: seat.is_away,
  }
}

pub fn in_game(db: State, game: Game) -> List<Player> {
  game.seats.map(seat => in_seat(db, game, seat))
}

pub fn who_has(game: Game, seat: Seat) -> Who {
  id = seat.user_id else return :computer(seat.creature)
  :person(game.arrivals().find(id) else panic("whoever has a seat has arrived"))
}

pub fn who_is_in(game: Game) -> List<Who> { game.seats.map(seat => who_has(game, seat)) }

// Nobody is mistaken for someone else. However many changes that keep the rules come between the
// game that a screen showed and the one that's saved, one Who is one person in both.
pub proof fn is_same_person(shown: Game, saved: Game, was: Seat, now: Seat) {
  require fair_play.keeps_arrivals(shown, saved) and shown.seats.has(was) and saved.seats.has(now)
  claim (who_has(shown, was) == who_has(saved, now))
    == (was.user_id == now.user_id and (was.user_id is not none or was.creature == now.creature))
}
