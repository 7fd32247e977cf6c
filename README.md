# Snow on the Seabed

A drafting game for 2 to 8 players, as a web app written in Stet. Each round, a row of marine snow falls. Everyone secretly chooses a depth, and then takes one piece, starting with the shallowest. What's passed over clumps in pairs on its way down, so waiting deep brings a feast or nothing at all. The biggest eater wins.

The host chooses the weather. Light snow has one flake for each player, Heavy two and Blizzard three, each with up to three more. Changing weather has each kind once in rounds 1 to 3, once in 4 to 6, and so on, by a forecast that everyone sees from the start.

The standings give each player a tally of the depths that they've chosen, such as "Sunlight 2 · Trench 1", to help with guessing where they'll go. Rounds in which the computer chose for a person are counted apart, as "Stand-in".

Friends join by a link or a code, and play live or over days. Computer players can fill seats, and stand in for anyone who is away. Someone who comes back gets the game's whole patience to choose a depth, once in each round. There's a round to practice on at /how-to-play.

    stet run --watch    # serves it at http://127.0.0.1:8081, and prints the code to create an account with
    stet test           # runs the tests, which need Node 22.15 or later, and Chromium
    stet prove          # proves the claims

SPEC.md is the brief, and NOTES.md has the rules and what was decided where the brief is silent.

## Limits
It's a game among friends, so its owner accepts these:
- **A guest can dodge removal.** It's called off if they change creature before the host confirms it, and one who leaves first may join again. The host's remedy is to cancel the game and host afresh.
- **Finished games and wrong codes have no quota of their own.** Finished games are kept for good, and a script with one account can add about 10,000 a day, or 40 MB, before Stet's limit on writes stops it. Anyone who is signed in may keep guessing codes, of which there are 850 billion.
- **Whoever runs the server can read sealed depths, and plays on trust.** They're plain text in its data folder, so anyone else who can read that can see them too.
- **A game from the very first version may have a wrong tally.** That version let someone who came back after a reveal still seal a depth for that round, and the computer's depth then counts as theirs. Telling those apart would mean opening other people's seals for a screen, and secrecy matters more.

## What's proved, and what's tested
A player is *here* unless the computer is standing in for them. A game's *patience* is the time that each move may take. After that, a player who is waiting may *hurry* those who are late, which has the computer stand in for them.

The proofs are about the rules, and about what the server saves and sends. Apart from two things that are proved about the page, all that it shows or sends is only tested.

**Proved about a round and its scores,** against share/as_told.stet, which works them out from the saved moves as the brief tells it:
- The shallowest creature eats first, and those at one depth keep the posted order. Each gets the piece that was picked for it. Nobody goes hungry while a piece is left.
- No food is created or lost. Pieces clump in pairs from the left, and an odd one stays alone. They clump just when the next creature is at another depth.
- A creature's total is all that it has eaten, and it's ranked first exactly when nobody has eaten more.
- A game is over exactly when all its rounds have been played out, and is filed as won by just those who are first. Counting a player's wins from that is only tested.
- Each flake is worth 1 to 9. The computer takes the biggest piece.

**Proved about every call that saves anything,** including any that's added later, and also checked on every save:
- A player can seal only their own depth, and only before the reveal. A seal is never changed or withdrawn.
- Depths are revealed as they were sealed, and not until everyone who is here has chosen.
- A move is never changed, and nobody chooses a piece for another person who is here.
- Each player has one seat, a creature of their own, and one place in each round's posted order, which rotates. A round only begins once the last is played out.
- Every row has as many flakes as the forecast's kind of snow gives for its round. In Light, Heavy or Blizzard weather, that's the same kind throughout. A Changing forecast covers every round, with no kind twice in rounds 1 to 3, or in 4 to 6, and so on.
- A game keeps its host and its code. Once it has started, it also keeps its players, its number of rounds, its patience, its weather and its forecast.
- Only the host changes the weather, starts or cancels the game, adds a computer or removes someone, who then stays out. Nobody is seated or given a creature by someone else.
- Screens know a person by the order in which people first came to that game. Everyone keeps their place in it, even if they leave, and no two people share one, whatever they're called.
- Only a player who is here and waiting can hurry anyone, and only those whom the game is waiting for. Nobody comes back for someone else.
- Nobody is hurried before they've had the whole patience, from the start of the round or of their turn to eat. Someone who comes back with a depth still to choose gets it afresh, but only once in a round.

Some of those proofs rest on the saved games being well formed, which a new release checks when it starts.

**Proved about today's calls**
- Starting, sealing, eating, hurrying, coming back and changing the weather are accepted exactly when the rules allow them. That stepping away and the lobby's other calls are accepted is only tested.
- The depth or the piece that's saved is the one that was asked for, in the round that it was meant for. A change of weather saves that weather, and changes nothing else.
- A game only starts with the very people that the call lists. A removal unseats and bars nobody but the person that it gives, and a hurry only sends away the players that it lists. That a call has the people whom the screen showed is only tested.
- Coming back takes no time from anyone, and gives none to anyone else.
- The server plays on by itself until the game is over, or a person who is here has a choice to make.
- A game's screen is sent to exactly its players, whatever their role. It has the settings, the whole forecast and the rounds as they were saved. It offers a hurry exactly when one would be accepted, by the server's clock. That an open screen hears of that within 5 seconds is only tested.
- A player's lists have only their own games.
- A code finds only the game that has it. A newcomer can use it only before the game starts, and not if they've been removed. That every way to join goes by the code is only tested.

**Proved about the page**
- It only hurries anyone, deletes an invitation, disables an account or calls for a change of role after a yes to a question. That the question names the right people, and that a second invitation can't change a role without one, are only tested.
- The compiler checks that its own code doesn't read the date from the device's clock, except for words such as "2 minutes ago".

**Checked on every call:** a name that's sent to a screen has nothing that could change the direction of the words around it. That the check knows every such character is only tested.

**Proved about tallies**
- Every player's screen is sent the same tallies, one for each player. A revealed round counts once in each: for that player's depth, or as a stand-in if they're a person who sealed none. In a finished game, each tally adds up to the number of rounds.
- A depth that the computer chose never counts as a person's own, even if they come back later. That rests on the rules for every save. The first version lacked one of them, so its games may be an exception, as the limits above say.

**Proved about sealed depths**
- What's in someone else's seal makes no difference to any game's screen, either list of games, an invitation, or the answer to any call about games.
- No such call copies a sealed depth anywhere else. That proof leaves out a game that the call moves on, as a reveal does.
- The computer's depth depends only on what everyone can see of the round, and on a random seed. That the seed owes nothing to the seals is only tested.
- The compiler checks that a seal is only opened for its owner's screen, for the reveal, or to check a save.

The first two cover just the calls that src/secrecy.stet lists, so a new one has to be added there, and those about accounts are only tested. They say nothing of timing, panics or the server's log.

All the proofs are about calls that return, and take Stet's store on trust. Replaying a round panics on a pick that isn't there, and nothing is saved then.

**Also only tested:**
- that a game starts with the number of rounds, the patience and the weather that its host chose, how long each patience is, and that older games are Light
- whose move a screen or a list says it is, the order and paging of the lists, and the limit of 30 games
- the odds of the snowfall, of a Changing forecast and of the first posted order, and how well the computer chooses a depth
- that each press of "Add a computer player" adds one
- rematches, the warning before the last player steps away, and accounts

Whole games are played against a plain model of NOTES.md, in src/play_model.tests. The tests also include several people acting at once, screens that are out of date, hidden or narrow, repeated presses, devices that sleep or have the wrong time, namesakes, names that read from right to left, lost replies, restarts, strangers, rows of 27 and the longest tally on a phone and a desktop, and data folders from before there were returns, weather or tallies.

## Where things are
- share/ has the game's rules, which the server and the page both use. Start at feeding.stet.
- src/ is the server. state.stet and fair_play.stet say what's saved and how it may change, access.stet says who may see and do what, and referee.stet moves a game along.
- site/ is the page, which starts in site/src/app.stet. It uses Stet's look, dialogs, toasts, tabs, relative times and data table. Players are drawn as their creatures, so it doesn't use `avatar`.
- proofs/ keeps the proofs that took a long search. Commit what `stet prove` puts there.
- saved/ records the layout of the stored types. Run `stet accept` after changing one.
- test/before_returns/, test/before_weather/ and test/before_tallies/ are simulated data folders that earlier versions wrote, which src/older_data.tests describes. Their accounts are the tests' own.

## Putting it online
Stet's pages are experimental.

For a hosting service, run `stet release --verify --target x86_64-linux-gnu` and then `stet deploy docker`, which adds a Dockerfile and out/backup. Ship everything in out/, and give it these settings. `stet doc DEPLOY BACKUPS` has the rest.
- HOST=0.0.0.0 serves other machines, and PORT is 8080 by default. HOSTS lists the names that people call it by, separated by commas, such as notes.example.com or a router's nas.lan or nas.fritz.box. The server refuses any other, apart from an address or a local name such as localhost.
- STET_BEHIND_PROXY=https says that a proxy in front of it handles TLS. With no proxy, as on a local network, set it to `none`. Passwords and cookies then travel unencrypted.
- DATA is the folder that it saves in, which has to be on a disk that lasts. After the first start, set DATA_THERE=1, so that it won't start empty if that disk is missing. Back it up with `out/backup --from FOLDER --to NEW_FOLDER`, and never with cp.
- ADMIN_EMAIL and ADMIN_PASSWORD add an admin. Use an address that's yours, since its mail can reset the password. If no admin can sign in, a new address adds another.
- SMTP is the mail relay's HOST:PORT, and SMTP_LOGIN is user:password@HOST if it needs a login. MAIL_FROM is the sender's address, and SITE_URL is where a mail's links lead. Without these a built server starts, but nobody can create an account. To try it on your own machine, SMTP=log prints each mail instead.
- Admins give roles, and can demote or disable each other. Staff can invite members and disable them, at /people. Neither sees any more of a game than its players do.
