// How much snow falls.

// A round's kind of snow. Its row has `flakes_each` for each player, and up to three more in all.
pub table Snow | label: Str | flakes_each: Size {
  light        | "Light"    | 1
  heavy        | "Heavy"    | 2
  blizzard     | "Blizzard" | 3
}

// What the host chooses. `steady` is the snow of every round, unless that's drawn by lot.
pub table Weather | label: Str | steady: Snow? {
  light           | "Light"    | :light
  heavy           | "Heavy"    | :heavy
  blizzard        | "Blizzard" | :blizzard
  changing        | "Changing" | none
}
