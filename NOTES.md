# Notes

## Open questions
There are none. The owner's answers to the earlier ones are at the end.

## Rules that must always hold
### Who may see and do what
- **A visitor** can read how to play, create an account and sign in.
- **Anyone who is signed in** can host a game. With a game's code, they can see who is waiting in it
  and join it, until it starts.
- **A player** sees the games that they're in, and no others. They choose only their own creature,
  their own depth and their own piece. Of another player's account, they learn only the name.
- **The host** chooses the number of rounds and the weather, adds computer players, removes players
  and starts the game, or cancels it before it starts. Only the host changes the weather. Once the
  game has started, the host is a player like any other. A game's host and its code never change.
- **Staff and admins** look after accounts. They see no more of a game than anyone else.
- Nobody is hurried, disabled or given another role, and no invitation is deleted, without a question
  that names them, and a yes. Declining changes nothing. A yes applies only to the people whom the
  question named, and for a hurry, only to the round in which it was asked.

### The game
- Nobody learns another player's depth until everyone has chosen. That includes the host and the
  computer players.
- The depth that's revealed is the one that the player sealed, and nobody can change it. Once a
  round's depths are revealed, nobody can seal one for it, even if they were away until then.
- The shallowest creature eats first. Those at the same depth eat in the posted order, which moves on
  by one each round.
- Nobody eats out of turn, or more than one piece in a round. Nobody goes hungry while a piece is left.
- Between occupied depths, the pieces that are left clump in pairs from the left, and their values
  are added. An odd piece at the end stays as it is.
- No food is created or lost: what's eaten and what settles add up to what fell.
- A move that has been made is never changed, and a move that was meant for one round never counts in
  another.
- Once a game has started, its players, its settings and its forecast stay as they are. The weather
  is one of its settings.
- Every row is of the kind of snow that the forecast gave for its round.
- A game ends after the number of rounds that the host chose, and the biggest eater wins.
- Nobody is hurried before they've had the game's whole patience: from the start of the round or of
  their turn to eat, and, for a depth, also from their first return in that round.
- However often players step away and come back, each gains time at most once in a round, so nobody
  can stall a game for good.
- Nobody is hurried unless the game is waiting for them. Only a player who is waiting can hurry
  anyone, and nobody comes back for someone else.
- Starting, removing and hurrying only apply to the very people whom the screen showed, whatever
  they're called. If it has fallen behind and someone else would be affected, the press is refused.
  A guest who only changes creature doesn't stop a start.
- A depth that the computer chose for a person never counts as their own in a tally, except in a game
  from the very first version.
- In a finished game, each player's tally adds up to the number of rounds.

### Names
- Wherever a name shows, the words, numbers and other names around it read as they would beside
  "Ann". A Hebrew or Arabic name still reads from right to left.

## Other rules
- A game has 2 to 8 players, each a different creature, and 1 to 12 rounds. There are five depths.
- Each round has one kind of snow. A Light row has one flake for each player, a Heavy row two and a
  Blizzard three, and each has up to three more in all. In any snow, a flake is worth 1 to 9, and most
  are small. A row isn't drawn until its round begins.
- The weather is Light, Heavy, Blizzard or Changing. The form starts on Changing, and a request to
  host that names none gets Light. The lobby and the invitation show it.
- The host may change the weather until the game starts, which changes nothing else. Open screens
  follow, and a game starts with whichever weather was saved last.
- A game gets its forecast when it starts. With Light, Heavy or Blizzard, every round is that kind.
  With Changing, the rounds go in threes, and each three has each kind once, in an order that's drawn
  by lot for that three. A last one or two rounds have no kind twice. Every order is equally likely.
- Every player sees the whole forecast, from the start and in the finished game, and each round's
  screen names its own snow. The forecast gives only the kinds, each by its name. In Light, Heavy or
  Blizzard weather it's one line, such as "Heavy in every round". A Changing forecast lists each
  round, even if there's only one.
- A game that was saved before there was weather is Light.
- A row of up to 27 flakes shows whole on a desktop, and on a phone that's 390 pixels wide. Its pieces
  are no smaller than in a row of 11, so it may wrap. It still reads and clumps as one row.
- The practice round starts on Light. Choosing another snow starts it over, and keeps the depths.
- Each player has a tally in "Eaten so far" and "Eaten in all", such as "Sunlight 2 · Trench 1". It
  says how often they've chosen each depth in this game, shallowest first, and leaves out any that
  they never have. A player with nothing to count has none. On a phone it may wrap.
- A round joins the tallies when its depths are revealed, so a depth that's still sealed isn't even
  in its own player's. Everyone sees the same tallies, on any round's tab, and older games have them.
- A depth that a person sealed is theirs, even if the computer then ate for them. Rounds in which the
  computer chose their depth come last, as "Stand-in 2", even if they came back in time to eat. A
  computer player's depths are its own.
- Who is first in the posted order in round 1 is drawn by lot.
- A player who is offered just one piece eats it without being asked.
- The host chooses the game's patience: 2 minutes, 15 minutes or a day. It's counted afresh from the
  start of each round, and from the start of each turn to eat.
- A player may step away and come back at will. The computer keeps a depth that they've already
  sealed. Someone who is away can't move, or hurry anyone.
- The first time in a round that a player comes back with a depth still to choose, they get the whole
  patience, counted from their return, no matter why or for how long they were away. A later return
  in that round adds no time, and takes none away. Asking to come back when already here changes
  nothing, and doesn't use it up.
- That time is theirs alone. It keeps running if they step away again, but only holds the others up
  while the game is waiting for their depth. A return during the feeding lengthens nobody's turn.
- A hurry is refused, and sends nobody away, until everyone whom the game is waiting for is out of
  time. "Go on without them" comes and goes with that, on a screen that's already open. If that's
  showing and online, the button comes within 5 seconds, or within 5 of the device waking. It never
  comes early, whatever the device's clock says.
- A game that was saved before returns were recorded carries on as if nobody had yet come back in its
  current round.
- If the last player who is here steps away, they're warned, and the computer finishes the game.
- The computer guesses at the others' depths to choose its own, and always takes the biggest piece.
- Each click or tap on "Add a computer player" adds one, however quick, until the game has 8. Any
  more do nothing. A press whose reply is lost adds only one. The button stays put as the seats fill.
- Someone whom the host has removed can't join that game again.
- Any player of a finished game may host a rematch, with the same settings and computer players, and
  a forecast of its own. The others are offered it, and nobody is seated without asking.
- One rematch is offered at a time. Someone who can't get into it, because it's full or they were
  removed, may host another. That's offered in its place only if the first is full.
- A game's tab says "Your move" in its title. In the background it looks every 15 seconds, though a
  browser may slow that to once a minute, and a phone may stop it.
- A player's name has up to 30 characters, and needn't be unique. Their creature tells them apart.
- A name is saved as it was typed. It's shown without any characters that override the direction of
  text, such as U+202E, and with a space for each line break.
- Inviting an address again with another role asks first, as any change of role does. Enabling an
  account doesn't ask.
- Finished games are listed by when they were hosted, newest first, and not by when they ended.
- Nobody is in more than 30 unfinished games at once.

### Decided by the owner
The brief left these open.

- Pieces clump once between each occupied depth and the next occupied one, however many empty depths
  lie between. Nothing clumps above the shallowest creature.
- The pieces that nobody eats settle on the seabed, and aren't carried into the next round.
- Everyone who has the highest total shares the win.
- A depth can't be changed once it's sealed.
- If somebody stops playing, nothing happens by itself. Once they're out of time, a player who is
  waiting may have the computer stand in for them until they come back.
- The host can't shut out a guest who dodges removal.
- Finished games and wrong codes have no quota of their own.
- Whoever runs the server may play, on trust.
- Games from the very first version stay as they are, even where a tally is wrong.

The last four are accepted limits, which README.md describes.
