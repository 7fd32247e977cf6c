# Notes

## Open questions
The brief leaves these open. Each has the answer that the app gives today.

- **How often do pieces clump?** Once between each occupied depth and the next occupied one, however
  many empty depths lie between. Nothing clumps above the shallowest creature.
- **What becomes of the pieces that nobody eats?** They settle on the seabed, and aren't carried into
  the next round.
- **Who wins a tie?** Everyone who has the highest total shares the win.
- **May a depth be changed once it's sealed?** No.
- **What if somebody stops playing?** Nothing happens by itself. Once the game's patience has run
  out, a player who is waiting may have the computer stand in for them until they come back.
- **Does someone who comes back get time of their own?** No. Patience runs from the start of the
  round or the turn, so if it has already run out, they can be hurried again at once, even by the
  player who used it up. They could be given a fresh limit instead, though only once a round, or
  two players could stall a game for good by taking turns to step away.
- **Should the host be able to shut out a guest who dodges?** They can't. A removal is called off if
  the guest changes creature before it's confirmed, and one who leaves first may join again. The
  host can cancel and host afresh. They could be given a way to change the code or lock the lobby.
- **Should one account be limited further?** It isn't. Finished games are kept for good, and a script
  can add about 10,000 of the largest a day, or 40 MB, before Stet's limit on writes stops it. Wrong
  codes aren't limited either, though there are 850 billion codes. Either could have a quota.
- **May whoever runs the server play?** Yes, on trust. Sealed depths are plain text in its data folder.

## Rules that must always hold
### Who may see and do what
- **A visitor** can read how to play, create an account and sign in.
- **Anyone who is signed in** can host a game. With a game's code, they can see who is waiting in it
  and join it, until it starts.
- **A player** sees the games that they're in, and no others. They choose only their own creature,
  their own depth and their own piece.
- **The host** chooses the number of rounds, adds computer players, removes players and starts the
  game, or cancels it before it starts. Once it has started, the host is a player like any other. A
  game's host and its code never change.
- **Staff and admins** look after accounts. They see no more of a game than anyone else.

### The game
- Nobody learns another player's depth until everyone has chosen. That includes the host and the
  computer players.
- The depth that's revealed is the one that the player sealed, and nobody can change it. Once a
  round's depths are revealed, nobody can seal one for it, even if they were away until then.
- The shallowest creature eats first. Those at the same depth eat in the posted order, which moves on
  by one each round.
- Nobody eats out of turn, or more than one piece in a round. Nobody goes hungry while a piece is left.
- Between occupied depths, the pieces that are left clump in pairs from the left, and their values
  are added. An odd piece at the end stays as it is.
- No food is created or lost: what's eaten and what settles add up to what fell.
- A move that has been made is never changed, and a move that was meant for one round never counts in
  another.
- Once a game has started, its players and its settings stay as they are.
- A game ends after the number of rounds that the host chose, and the biggest eater wins.
- Nobody is hurried before the game's patience has run out, or unless the game is waiting for them.
  Only a player who is waiting can hurry anyone, and nobody comes back for someone else.
- Starting, removing and hurrying only apply to the people whom the screen named. If it has fallen
  behind and someone else would be affected, the press is refused.

## Other rules
- A game has 2 to 8 players, each a different creature, and 1 to 12 rounds. There are five depths.
- A row has a flake for each player, and up to three more. A flake is worth 1 to 9, and most are
  small. A row isn't drawn until its round begins.
- Who is first in the posted order in round 1 is drawn by lot.
- A player who is offered just one piece eats it without being asked.
- The host chooses the game's patience: 2 minutes, 15 minutes or a day. It's counted afresh from the
  start of each round, and from the start of each turn to eat.
- A player may step away and come back at will. The computer keeps a depth that they've already
  sealed. Someone who is away can't move, or hurry anyone.
- If the last player who is here steps away, they're warned, and the computer finishes the game.
- The computer guesses at the others' depths to choose its own, and always takes the biggest piece.
- Someone whom the host has removed can't join that game again.
- Any player of a finished game may host a rematch, with the same settings and computer players. The
  others are offered it, and nobody is seated without asking.
- One rematch is offered at a time. Someone who can't get into it, because it's full or they were
  removed, may host another. That's offered in its place only if the first is full.
- A game's tab says "Your move" in its title. In the background it looks every 15 seconds, though a
  browser may slow that to once a minute, and a phone may stop it.
- A player's name has up to 30 characters, and needn't be unique. Their creature tells them apart.
- Finished games are listed by when they were hosted, newest first, and not by when they ended.
- Nobody is in more than 30 unfinished games at once.
