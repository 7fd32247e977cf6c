// A proof that a sealed depth stays sealed. Nothing calls it.
import server/backend { User }
import server/private_rows { Private }
import ../share/depths { Depth }
import ./game_view
import ./state { Seal, SealKey, State }

// If someone else had sealed a different depth, the user would be shown just the same of any game.
pub fn shows_no_other_seal(
  edit db: State,
  user: User,
  id: Text,
  key: SealKey,
  other: Depth,
) -> ProofOnly<Bool> fails nothing {
  claim result

  seal = db.seals.get(key) else return proof_only(true)
  if seal.owner == user.id { return proof_only(true) }
  before = outcome(() => game_view.show(user, db, id))
  db.seals.put(key, Private(seal.owner, Seal { depth: other }))
  after = outcome(() => game_view.show(user, db, id))
  proof_only(identical(before, after))
}

type Outcome<T, E> = replied(T) | refused(E)

fn outcome<T, E>(query: fn() -> T fails E) -> Outcome<T, E> {
  :replied(query() catch refusal { return :refused(refusal) })
}
