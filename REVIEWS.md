# Reviews

## 2027-01-09, at abecb1c
Three bugs were found. None changes a score, loses data or gives a sealed depth away.

### What was tried
- 1,181 random games on the built server, with 2 to 8 seats, in every weather, and with everyone sealing, eating, stepping away and coming back at once. Rows, turns, tallies, wins and the pages of finished games all matched a separate model, and strangers were refused.
- A call repeated after `kill -9`, a data file cut short (the server refuses to start), a data folder from the first version, and extreme numbers, codes and cursors.
- In Chromium, at desktop and phone widths: a whole game on three screens, double clicks, odd names, a wrong clock, and 1,500 random steps in the practice round.
- In scenes: screens that are out of date, offline or hidden through an outage, rematches that fill up, and random presses.

### Bugs, worst first
**1. Remove and Start can act on the wrong person when two people have the same name.** Sam 1 and Sam 2 are different accounts, both named "Sam". In each case, the host's press was delayed by `set_network(:late_request(5s))`.
- **Input:** Sam 1 is in Ann's lobby as the anglerfish. She presses "Remove Sam" and confirms. Before that arrives, Sam 1 leaves and Sam 2 joins, and is given the anglerfish.
- **It did:** Sam 2 was removed, and is told "The host has removed you from that game." on trying to join again. Sam 1 could join again.
- **Input:** Sam 1 is in the lobby as the snail, and Ann presses "Start the game". Before that arrives, Sam 1 leaves and Sam 2 joins as the anglerfish.
- **It did:** the game started with Sam 2, whom Ann's screen never showed, even though his creature differed. Sam 1 is told "That game has already started."
- **Right:** both presses are refused, as they are when the names differ. NOTES.md says that if the screen "has fallen behind and someone else would be affected, the press is refused", and that a name "needn't be unique". Neither press can be undone. This isn't the accepted limit about dodging removal, since it's a bystander who is shut out.

**2. "Go on without them" stays hidden after the device has slept, or if its clock is slow.**
- **Input:** in a game with 2 minutes for each move, Ann seals and Bo doesn't. Her device sleeps with the game open, from about 15 seconds into the round until 130. Sleep was imitated in Chromium, by stopping the page's timers and `performance.now` while the date ran on, and then showing the tab again.
- **It did:** on waking, the screen had no button. That came between 223 and 238 seconds, so it was late by the length of the sleep. A tab that stayed awake already had it. At that rate, with a day for each move, a laptop that's shut for the night hides it for 8 hours, with no hint that a reload would help.
- **Input:** the same game, on devices whose clocks are 1 minute slow and 3 minutes fast.
- **It did:** the slow one got the button a minute late. The fast one had it at once, and pressing it gave "They still have time."
- **Right:** the button shows from 120 seconds, and not before. NOTES.md says that it comes and goes with everyone being out of time, "on a screen that's already open". It's the only way past a player who has stopped.

**3. A name that's written from right to left scrambles the words around it.** Both of these were seen in Chromium.
- **Input:** players named "שרה" and "דוד" start a game, and open "Your games" two minutes later.
- **It did:** the line under the game's title shows the "2" at the far left, then the names, and then "minutes ago".
- **Input:** a player whose name is "Eve" followed by U+202E, which is accepted, eats the round's biggest piece, a 43.
- **It did:** another player's recap reads "Eve.34 htrow ,laem tseggib eht dah", and the time in their list of games is backwards too.
- **Right:** the names and then "· 2 minutes ago", and "Eve had the biggest meal, worth 43." A name shouldn't change how the rest of someone's screen reads.

### For the owner to decide
- **A game from the first version can have a wrong tally,** as NOTES.md's open question says. On a build of 576aa47, Bo stepped away, the computer put him at Sunlight, and he came back and sealed Trench. Today's server opens that folder, and counts Sunlight as his own with no stand-in. It only matters if such games were kept.
- **The accepted limits in README.md are real, and need no new decision.** A guest dodged removal by changing creature, 500 wrong codes in a row were all answered, and depths are plain text in the data folder.

## 2027-01-09, at 0b0766d
This second review looked where the first didn't, and found one bug. The first's three weren't tried again, and their code hasn't changed.

### What was tried
All of it was on the built server, with a mail relay of its own, and the page was in Chromium.
- **Accounts:** invitations that are repeated, disabled or withdrawn too late, staff acting on an admin's, an address that's taken or invited, odd addresses and names, a reload while joining by a link, and a session that ends in a game before someone else signs in.
- **Running it:** README.md's settings for mail and admins, DATA_THERE, two servers on one folder, plain HTTP as nas.lan, a seal pressed during a restart, and mail that was queued while the relay was down.
- **The page:** a game by keyboard alone, touch, widths from 320 to 1,280, high contrast, three other browser languages, nine tabs of one game, signing in with no script, a seat that changes hands under the Remove dialog, and repeated presses on a slow network.
- **The odds,** over 300 games of 12 rounds with 8 seats. Forecasts, first places in the order, row lengths and flakes were spread as they should be.
- **Not tried:** the Dockerfile and out/backup, since this toolchain lacks the part that `stet deploy docker` needs.

### Bugs
**1. Pressing a button again can act on someone else, because another button has just taken its place.** The second press counts if it comes 0.6 seconds after the first. With replies that take a second, it counts at 1.1 seconds, when the new button has been there for about a tenth of a second. A double click on "Seal it", at 0.3 seconds or less, is safe.
- **Input:** Ann and Bo are over 2 minutes into a round, with 2 minutes for each move. Bo has picked Trench, and is about to seal it. Ann picks Sunlight, presses "Seal it", and presses the same spot again. It's the same with a mouse, and by touch at 390 pixels.
- **It did:** her second press landed on "Go on without them". Bo was sent away, and the computer chose his depth. In one run it ate for him too. His tally has "Stand-in 1", and once he's back, sealing Trench gives "The depths have already been revealed." That can't be undone.
- **Input:** an admin invites Fi, and then Gus creates an account. At /people, 1,280 pixels wide, the admin presses Fi's "Delete", and presses the same spot again.
- **It did:** the second press landed on Gus's "Disable". He was signed out, and is told "That account has been disabled." until someone enables it.
- **Right:** Ann's depth is sealed and the game waits for Bo, and Fi's invitation goes and Gus is left alone. The server may accept both calls, since Bo was out of time and the admin outranks Gus. But neither was meant, and nothing asked first. NOTES.md leaves it to a waiting player whether to go on without someone.

### For the owner to decide
- **Quick presses of "Add a computer player" are lost.** Seven clicks that were 0.3 or 0.45 seconds apart, and counted by the browser as one run of clicks, added one player. Seven taps added five. At 0.7 seconds apart, all seven counted.
- **On a slow network, a game can start in weather that the host didn't press last.** With replies that took 1.8 seconds, she pressed Heavy, Blizzard, Heavy and "Start the game", 0.7 seconds apart, and got a Blizzard. Heavy still had its spinner when she pressed it again, and NOTES.md only promises the weather that was saved last.
- **A name can be invisible.** One that's just U+3164, U+200E or U+0000 is accepted. With the first, another player's screen says "Waiting for" and then a blank.
