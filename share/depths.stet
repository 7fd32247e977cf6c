// The depths that a creature can wait at, from the shallowest to the deepest.

pub table Depth | label: Str | meters: Int {
  sunlight      | "Sunlight" | 0
  twilight      | "Twilight" | 200
  midnight      | "Midnight" | 1_000
  abyss         | "Abyss"    | 4_000
  trench        | "Trench"   | 6_000
}

// The feeding order and its claims both go by `meters`, so only this would notice a slip in it.
claim every a: Depth, b: Depth { (a.meters < b.meters) == (Int(a) < Int(b)) }
