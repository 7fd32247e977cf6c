// The creatures that people play as. No two players in a game have the same one, so within a game a
// creature also says who is meant.

pub table Creature | label: Str {
  jellyfish        | "Jellyfish"
  anglerfish       | "Anglerfish"
  crab             | "Crab"
  octopus          | "Octopus"
  eel              | "Eel"
  squid            | "Squid"
  starfish         | "Starfish"
  snail            | "Snail"
}
