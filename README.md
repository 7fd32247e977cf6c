# Snow on the Seabed

A drafting game for 2 to 8 players, as a web app written in Stet. Each round, a row of marine snow falls. Everyone secretly chooses a depth, and then takes one piece, starting with the shallowest. What's passed over clumps in pairs on its way down, so waiting deep brings a feast or nothing at all. The biggest eater wins.

Friends join by a link or a code, and play live or over days. Computer players can fill seats, and stand in for anyone who is away. There's a round to practice on at /how-to-play.

    stet run --watch    # serves it at http://127.0.0.1:8081, and prints the code to create an account with
    stet test           # runs the tests, which need Node 22.15 or later
    stet prove          # proves the claims

SPEC.md is the brief, and NOTES.md has the rules and what was decided where the brief is silent.

## What's proved, and what's tested
**Proved**
- No food is created or lost in a round. Pieces clump in pairs from the left, an odd one stays alone, and they clump just when the next creature is at another depth.
- The shallowest creature eats first, those at one depth keep the posted order, and each turn takes one piece. A pick is accepted exactly when it's that creature's turn and the piece is there. Replaying a round from its saved moves, which all of this is applied to, is only tested.
- A creature is ranked first exactly when nobody has a higher total. Adding up the totals is only tested.
- No mutation changes or withdraws a sealed depth, or seals one for someone else.
- What the server sends for a game's screen doesn't depend on what's in anyone else's seal, and the function that opens the seals for a reveal does so exactly when everyone who is here has chosen. That no other reply gives a depth away is only tested.

**Checked on every save,** so that a change which broke one of these would be refused:
- Depths are revealed as they were sealed, and nobody chooses another's piece.
- A move is never changed, and a game that has started keeps its players and settings.
- Each player has one place in each round's posted order, which rotates.
- Only the host starts or cancels a game, or removes someone. Nobody is hurried early.

**Only tested:** who may see and join a game, when a game ends, the snowfall, the computer's play, rematches, accounts, and everything that the page shows. The tests include several people acting at once, screens that are out of date, lost replies, restarts and strangers.

Whoever can read the server's data folder can read the sealed depths.

## Where things are
- share/ has the game's rules, which the server and the page both use. Start at feeding.stet.
- src/ is the server. state.stet and fair_play.stet say what's saved and how it may change, access.stet says who may see and do what, and referee.stet moves a game along.
- site/ is the page, which starts in site/src/app.stet. It uses Stet's look, dialogs, toasts, tabs, relative times and data table. Players are drawn as their creatures, so it doesn't use `avatar`.
- saved/ records the layout of the stored types. Run `stet accept` after changing one.

## Putting it online
Stet's pages are experimental.

For a hosting service, run `stet release --verify --target x86_64-linux-gnu` and then `stet deploy docker`, which adds a Dockerfile and out/backup. Ship everything in out/, and give it these settings. `stet doc DEPLOY BACKUPS` has the rest.
- HOST=0.0.0.0 serves other machines, and PORT is 8080 by default. HOSTS lists the names that people call it by, separated by commas, such as notes.example.com or a router's nas.lan or nas.fritz.box. The server refuses any other, apart from an address or a local name such as localhost.
- STET_BEHIND_PROXY=https says that a proxy in front of it handles TLS. With no proxy, as on a local network, set it to `none`. Passwords and cookies then travel unencrypted.
- DATA is the folder that it saves in, which has to be on a disk that lasts. After the first start, set DATA_THERE=1, so that it won't start empty if that disk is missing. Back it up with `out/backup --from FOLDER --to NEW_FOLDER`, and never with cp.
- ADMIN_EMAIL and ADMIN_PASSWORD add an admin. Use an address that's yours, since its mail can reset the password. If no admin can sign in, a new address adds another.
- SMTP is the mail relay's HOST:PORT, and SMTP_LOGIN is user:password@HOST if it needs a login. MAIL_FROM is the sender's address, and SITE_URL is where a mail's links lead. Without these a built server starts, but nobody can create an account. To try it on your own machine, SMTP=log prints each mail instead.
- Admins give roles, and can demote or disable each other. Staff can invite members and disable them, at /people. Neither sees any more of a game than its players do.
