# Notes

## Rules that must always hold
### Who may see and do what
- **A visitor** can read how to play, create an account and sign in.
- **Anyone who is signed in** can host a game. With a game's code, they can see who is waiting in it
  and join it, until it starts.
- **A player** sees the games that they're in, and no others. They choose only their own creature,
  their own depth and their own piece. Of another player's account, they learn only the name.
- **Only the host** chooses the number of rounds, the patience and the weather, adds computer players,
  removes players, and starts the game or cancels it before it starts. Once the game has started, the
  host is a player like any other. A game's host and its code never change.
- **Staff and admins** look after accounts. They see no more of a game than anyone else.
- Nobody is hurried, disabled or given another role, and no invitation is deleted, without a question
  that names them, and a yes. That includes inviting an address again with another role. Declining
  changes nothing.
- A yes applies only to the people whom the question named, and for a hurry, only to the round in
  which it was asked. Starting, removing and hurrying only apply to the very people whom the screen
  showed, whatever they're called. If it has fallen behind and someone else would be affected, the
  press is refused. A guest who only changes creature doesn't stop a start.

### The game
- Nobody learns another player's depth until everyone has chosen. That includes the host and the
  computer players.
- The depth that's revealed is the one that the player sealed, and nobody can change it. Once a
  round's depths are revealed, nobody can seal one for it, even if they were away until then.
- The shallowest creature eats first. Those at the same depth eat in the posted order, which moves on
  by one each round.
- Nobody eats out of turn, or more than one piece in a round. Nobody goes hungry while a piece is left.
- Pieces clump once between each occupied depth and the next, however many empty depths lie between,
  and never above the shallowest creature. They clump in pairs from the left, and their values are
  added. An odd piece at the end stays as it is.
- No food is created or lost: what's eaten and what settles on the seabed add up to what fell. Nothing
  is carried into the next round.
- A move that has been made is never changed, and a move that was meant for one round never counts in
  another.
- Once a game has started, its players, its settings and its forecast stay as they are. The weather is
  one of its settings, and every row is of the kind of snow that the forecast gave for its round.
- A game ends after the number of rounds that the host chose, and everyone who has the highest total
  shares the win.
- Each revealed round counts once in each player's tally, so in a finished game a tally adds up to the
  number of rounds. A depth that the computer chose for a person never counts as their own, except in
  a game from the very first version.

### Patience and returns
- If somebody stops playing, nothing happens by itself. Only a player who is here and waiting can
  hurry anyone, and only those whom the game is waiting for. Nobody comes back for someone else.
- A hurry is refused, and sends nobody away, until everyone whom the game is waiting for has had the
  whole patience. That's counted from the start of the round or of their turn to eat, and for a depth,
  also from the first time in that round that they came back with it still to choose, no matter why
  or for how long they were away.
- No other return adds time or takes any away. So each player gains time at most once in a round, and
  nobody can stall a game for good.

### Names
- Wherever a name shows, the words, numbers and other names around it read as they would beside
  "Ann". A Hebrew or Arabic name still reads from right to left.

## Other rules
### Before and after a game
- A game has 1 to 12 rounds, and a patience of 2 minutes, 15 minutes or a day. Each player is a
  different creature.
- Nobody is in more than 30 unfinished games at once.
- The host can't leave, and has to cancel the game instead. Someone whom the host has removed can't
  join that game again.
- Each click or tap on "Add a computer player" adds one, however quick, until the game has 8. Any
  more do nothing. A press whose reply is lost adds only one. The button stays put as the seats fill.
- Any player of a finished game may host a rematch, with the same settings and computer players, and
  a forecast of its own. The others are offered it, and nobody is seated without asking.
- One rematch is offered at a time. Someone who can't get into it, because it's full or they were
  removed, may host another. That's offered in its place only if the first is full.
- Finished games are listed by when they were hosted, newest first, and not by when they ended.

### A round
- There are five depths. Who is first in the posted order in round 1 is drawn by lot.
- A row isn't drawn until its round begins. In any snow, a flake is worth 1 to 9, and most are small.
- A player who is offered just one piece eats it without being asked.
- The computer guesses at the others' depths to choose its own, and always takes the biggest piece.
- A row of up to 27 flakes shows whole on a desktop, and on a phone that's 390 pixels wide. Its pieces
  are no smaller than in a row of 11, so it may wrap. It still reads and clumps as one row.
- A game's tab says "Your move" in its title. In the background it looks every 15 seconds, though a
  browser may slow that to once a minute, and a phone may stop it.

### Weather
- The form starts on Changing. A request to host that names no weather gets Light, and a game that
  was saved before there was weather is Light too.
- The host may change the weather until the game starts, which changes nothing else. The lobby and
  the invitation show it, open screens follow, and a game starts with whichever was saved last.
- A game gets its forecast when it starts. In Changing weather, each three rounds have an order of
  their own, every order is equally likely, and a last one or two rounds have no kind twice.
- Every player sees the whole forecast, from the start and in the finished game. It gives only the
  kinds, each by its name: as one line in steady weather, such as "Heavy in every round", and as a
  list in Changing weather, even of one round. Each round's screen also names its own snow.
- The practice round starts on Light. Choosing another snow starts it over, and keeps the depths.

### Being away
- A player may step away and come back at will. The computer keeps a depth that they've already
  sealed, and they can't move until they're back. If the last player who is here steps away, they're
  warned, and the computer finishes the game.
- The time that a return gives is that player's alone. It keeps running if they step away again, but
  only holds the others up while the game is waiting for their depth. Asking to come back when already
  here changes nothing, and doesn't use it up. In a game that was saved before returns were recorded,
  nobody has yet come back in the current round.
- "Go on without them" shows just while a hurry would be accepted, even on a screen that's already
  open. If that's showing and online, the button comes within 5 seconds, or within 5 of the device
  waking. It never comes early, whatever the device's clock says.

### Tallies
- A tally is in "Eaten so far" and "Eaten in all", and is the same for everyone, on any round's tab.
  It goes from the shallowest depth down, leaves out any that the player has never chosen in this
  game, and ends with their stand-ins. A player with nothing to count has none. On a phone it may wrap.
- A depth that's still sealed isn't even in its own player's tally. Once revealed it's theirs, even if
  the computer then ate for them. One that the computer chose is a stand-in, even if they came back in
  time to eat. A computer player's depths are its own.

### Names
- A name has up to 30 characters, and needn't be unique. On a screen, a player's creature tells them
  apart.
- A name is saved as it was typed. It's shown without any characters that override the direction of
  text, such as U+202E, and with a space for each line break.
