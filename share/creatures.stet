// The creatures that people play as. No two players in a game have the same one at once, but in a
// lobby they change hands. `Who`, in src/players.stet, says when to go by which.

// A computer player goes by its creature's nickname.
pub table Creature | label: Str   | nickname: Str {
  jellyfish        | "Jellyfish"  | "Wobble"
  anglerfish       | "Anglerfish" | "Lumen"
  crab             | "Crab"       | "Pinch"
  octopus          | "Octopus"    | "Dumbo"
  eel              | "Eel"        | "Gulper"
  squid            | "Squid"      | "Inky"
  starfish         | "Starfish"   | "Twinkle"
  snail            | "Snail"      | "Dawdle"
}
