# Snow on the Seabed

Snow on the Seabed is a drafting game for 2 to 8 players, who play in their browsers. It's a web app with a server of its own, written in Stet.

Each round, a row of marine snow falls. Everyone secretly chooses a depth, and then takes one piece, starting with the shallowest. What's passed over clumps in pairs on its way down, so waiting deep brings a feast or nothing at all. The biggest eater wins. The standings give each player a tally of the depths that they've chosen, such as "Sunlight 2 · Trench 1", to help with guessing where they'll go.

The host chooses the weather. Light snow has one flake for each player, Heavy has two and Blizzard has three, each with up to three more in all. Changing weather has each kind once in rounds 1 to 3, once in 4 to 6, and so on, by a forecast that everyone sees from the start.

Friends join by a link or a code, and play live or over days. Computer players can fill seats. Each move may take as long as the game's *patience*. After that, a player who is waiting may *hurry* those who are late, and the computer stands in for them until they come back. A player is *here* unless the computer is standing in for them. A tally counts the rounds in which the computer chose for a person apart, as "Stand-in".

## Your first game
Start the server from this folder, and leave it running:

    stet run --watch

1. Open http://127.0.0.1:8081, and press **Create an account**.
2. Enter ann@example.com, the name Ann and the password marine-snow-42, and press **Join**. No mail is really sent. The server prints it instead, and the code is on the line below "Your code to join". Enter that code, and press **Join** again.
3. Under "Host a game", set **Rounds** to "1 round" and **Weather** to "Blizzard", and press **Host a game**.
4. Press **Add a computer player**, which seats Lumen. Then press **Start the game**.
5. Press **Sunlight**, and then **Seal it**. Both depths are revealed.
6. Press a piece in your row, and then the button that offers to eat it, such as **Eat the 7**. Lumen eats without being asked.
7. Press **See who won**. The table shows what each of you ate.

The rules are at /how-to-play, with a round to practice on. Press Ctrl-C to stop the server.

## Limits
It's a game among friends, so its owner accepts these:
- **A guest can dodge removal.** It's called off if they change creature before the host confirms it, and one who leaves first may join again. The host's remedy is to cancel the game and host afresh.
- **Finished games and wrong codes have no quota of their own.** Finished games are kept for good, and a script with one account can add about 10,000 a day, or 40 MB, before Stet's limit on writes stops it. Anyone who is signed in may keep guessing codes, of which there are 850 billion.
- **Whoever runs the server can read sealed depths, and plays on trust.** They're plain text in its data folder, so anyone else who can read that can see them too.
- **A game from the very first version may have a wrong tally.** That version let someone who came back after a reveal still seal a depth for that round, and the computer's depth then counts as theirs. Telling those apart would mean opening other people's seals for a screen, and secrecy matters more.
- **A weather button ignores a press while its last one is unanswered.** So on a slow network, a game can start in weather that wasn't pressed last.
- **A name can be invisible,** such as one that's just U+3164.
- **Words such as "2 minutes ago" go by the device's clock,** so they're wrong if it is.

## What's proved
`stet prove` proves the following. The proofs are about calls that return, and take Stet's store on trust. Some rest on the saved games being sound, which a new release checks when it starts.

**Rounds and scores follow the brief,** as share/as_told.stet restates it.
- The shallowest creature eats first, those at one depth keep the posted order, and each gets the piece that was picked for it. Nobody goes hungry while a piece is left.
- Pieces clump in pairs from the left, just when the next creature is at another depth. No food is created or lost.
- A game is over exactly when all its rounds have been played out, and is won by just those who have eaten the most.
- Each flake is worth 1 to 9, and the computer takes the biggest piece.

**No call can break these rules,** even one that's added later. They're also checked on every save.
- A player seals only their own depth, and only before the reveal. Depths are revealed as they were sealed, and not until everyone who is here has chosen.
- A seal or a move is never changed, and nobody chooses a piece for another person who is here.
- Each player has one seat, a creature of their own and one place in the posted order, which rotates. Every row is of the kind of snow that was forecast, and the forecast suits the weather.
- Only the host changes the weather, starts or cancels the game, adds a computer or removes someone, who then stays out. Nobody is seated by someone else. A game keeps its host and its code, and once it has started, its players, its settings and its forecast.
- Only a player who is here and waiting can hurry anyone, and only those whom the game has waited the whole patience for. Coming back with a depth to choose starts that time afresh, once in a round. Nobody comes back for someone else.

**Today's calls do what they're asked.**
- Starting, sealing, eating, hurrying, coming back and changing the weather are accepted exactly when the rules allow them. The depth, the piece or the weather that's saved is the one that was asked for.
- Starting, removing and hurrying apply only to the very people whom the call lists, whatever they're called.
- The server plays on by itself until the game is over, or a person who is here has a choice to make.
- A game's screen is sent to exactly its players, with the saved settings, forecast and rounds. It offers a hurry on the same terms on which the server accepts one.
- Every player is sent the same tallies. A revealed round counts once in each, and a depth that the computer chose never counts as a person's own, except in a game from the very first version.
- A player's lists have only their own games. A code finds only the game that has it, and a newcomer can't use it after the start, or if they've been removed.

**A sealed depth stays secret.**
- What's in someone else's seal makes no difference to the answer to any call about games, and no such call copies it elsewhere. That covers the calls that src/secrecy.stet lists. It says nothing of what's saved in a game that the call moves on, as a reveal does, or of timing, panics or the server's log.
- The computer's depth depends only on what everyone can see of the round, and on a random seed.

**The page asks first.** It only hurries anyone, deletes an invitation, disables an account or calls for a change of role after a yes to a question.

The compiler also checks that a seal is only opened for its owner's screen, for the reveal or to check a save, and that the page reads the device's date only for words such as "2 minutes ago". Two more things are checked on every call: a name that's sent to a screen can't change the direction of the words around it, and a round that's replayed has no pick of a piece that isn't there.

## What's only tested
`stet test` runs the tests, which need Node 22.15 or later, and Chromium. Take anything that isn't listed above as only tested, including:
- **The page.** That covers all that it shows and sends, such as whom a question names, whom a call lists, that "Go on without them" comes within 5 seconds, and that each press of "Add a computer player" adds one.
- **Accounts.** That covers signing in, roles, that a second invitation can't change a role unasked, that calls about accounts give no seal away, and that the check of names knows every character that matters.
- **Hosting and leaving.** That covers a game having the settings that its host chose, how long each patience is, rematches, the limit of 30 games, that every way to join goes by the code, and that stepping away and the lobby's other calls are accepted.
- **The lists of games.** That covers their order and pages, the count of wins, and whose move a list or a screen says it is.
- **Luck.** That covers the odds of the snowfall, the forecast and the first order, how well the computer chooses a depth, and that its seed owes nothing to the seals.
- **Older data.** The tests open data folders that four earlier versions wrote.

The tests also play whole games against a plain model of the rules, and try people acting at once, stale screens, lost replies, restarts, wrong clocks and narrow phones.

## Where things are
- SPEC.md is the brief, NOTES.md has the rules, and AGENTS.md says what to watch for when you change the code.
- share/ has the game's rules, which the server and the page both use. Start at feeding.stet.
- src/ is the server. state.stet says what's saved, soundness.stet what's true of any game, and fair_play.stet how a game may change. access.stet says who may see and do what, and referee.stet moves a game along.
- site/ is the page, which starts in site/src/app.stet. It uses Stet's look, dialogs, toasts, tabs, relative times and data table. Players are drawn as their creatures, so it doesn't use `avatar`.
- Each .tests file is named for its subject, and src/helpers.tests has the steps that they share. The folders in test/ are simulated data from earlier versions, which src/older_data.tests describes. Their accounts are the tests' own.
- proofs/ keeps the proofs that took a long search. Commit what `stet prove` puts there.
- saved/ records the layout of the stored types. Run `stet accept` after changing one.

## Putting it online
Stet's pages are experimental.

For a hosting service, run `stet release --verify --target x86_64-linux-gnu` and then `stet deploy docker`, which adds a Dockerfile and out/backup. Ship everything in out/, and give it these settings. `stet doc DEPLOY BACKUPS` has the rest.
- HOST=0.0.0.0 serves other machines, and PORT is 8080 by default. HOSTS lists the names that people call it by, separated by commas, such as snow.example.com or a router's nas.lan or nas.fritz.box. The server refuses any other, apart from an address or a local name such as localhost.
- STET_BEHIND_PROXY=https says that a proxy in front of it handles TLS. With no proxy, as on a local network, set it to `none`. Passwords and cookies then travel unencrypted.
- DATA is the folder that it saves in, which has to be on a disk that lasts. After the first start, set DATA_THERE=1, so that it won't start empty if that disk is missing. Back it up with `out/backup --from FOLDER --to NEW_FOLDER`, and never with cp.
- ADMIN_EMAIL and ADMIN_PASSWORD add an admin. Use an address that's yours, since its mail can reset the password. If no admin can sign in, a new address adds another.
- SMTP is the mail relay's HOST:PORT, and SMTP_LOGIN is user:password@HOST if it needs a login. MAIL_FROM is the sender's address, and SITE_URL is where a mail's links lead. Without these a built server starts, but nobody can create an account. To try it on your own machine, SMTP=log prints each mail instead.
- Anyone who can reach the server and receive its mail can create an account. Admins give roles, and can demote or disable each other. Staff can invite members and disable them, at /people. Neither sees any more of a game than its players do.
