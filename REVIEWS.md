# Reviews

## 2027-01-09, at abecb1c
Three bugs were found. None changes a score, loses data or gives a sealed depth away.

### What was tried
- 1,181 random games on the built server, with 2 to 8 seats, in every weather, and with everyone sealing, eating, stepping away and coming back at once. Rows, turns, tallies, wins and the pages of finished games all matched a separate model, and strangers were refused.
- A call repeated after `kill -9`, a data file cut short (the server refuses to start), a data folder from the first version, and extreme numbers, codes and cursors.
- In Chromium, at desktop and phone widths: a whole game on three screens, double clicks, odd names, a wrong clock, and 1,500 random steps in the practice round.
- In scenes: screens that are out of date, offline or hidden through an outage, rematches that fill up, and random presses.

### Bugs, worst first
**1. Remove and Start can act on the wrong person when two people have the same name.** Sam 1 and Sam 2 are different accounts, both named "Sam". In each case, the host's press was delayed by `set_network(:late_request(5s))`.
- **Input:** Sam 1 is in Ann's lobby as the anglerfish. She presses "Remove Sam" and confirms. Before that arrives, Sam 1 leaves and Sam 2 joins, and is given the anglerfish.
- **It did:** Sam 2 was removed, and is told "The host has removed you from that game." on trying to join again. Sam 1 could join again.
- **Input:** Sam 1 is in the lobby as the snail, and Ann presses "Start the game". Before that arrives, Sam 1 leaves and Sam 2 joins as the anglerfish.
- **It did:** the game started with Sam 2, whom Ann's screen never showed, even though his creature differed. Sam 1 is told "That game has already started."
- **Right:** both presses are refused, as they are when the names differ. NOTES.md says that if the screen "has fallen behind and someone else would be affected, the press is refused", and that a name "needn't be unique". Neither press can be undone. This isn't the accepted limit about dodging removal, since it's a bystander who is shut out.

**2. "Go on without them" stays hidden after the device has slept, or if its clock is slow.**
- **Input:** in a game with 2 minutes for each move, Ann seals and Bo doesn't. Her device sleeps with the game open, from about 15 seconds into the round until 130. Sleep was imitated in Chromium, by stopping the page's timers and `performance.now` while the date ran on, and then showing the tab again.
- **It did:** on waking, the screen had no button. That came between 223 and 238 seconds, so it was late by the length of the sleep. A tab that stayed awake already had it. At that rate, with a day for each move, a laptop that's shut for the night hides it for 8 hours, with no hint that a reload would help.
- **Input:** the same game, on devices whose clocks are 1 minute slow and 3 minutes fast.
- **It did:** the slow one got the button a minute late. The fast one had it at once, and pressing it gave "They still have time."
- **Right:** the button shows from 120 seconds, and not before. NOTES.md says that it comes and goes with everyone being out of time, "on a screen that's already open". It's the only way past a player who has stopped.

**3. A name that's written from right to left scrambles the words around it.** Both of these were seen in Chromium.
- **Input:** players named "שרה" and "דוד" start a game, and open "Your games" two minutes later.
- **It did:** the line under the game's title shows the "2" at the far left, then the names, and then "minutes ago".
- **Input:** a player whose name is "Eve" followed by U+202E, which is accepted, eats the round's biggest piece, a 43.
- **It did:** another player's recap reads "Eve.34 htrow ,laem tseggib eht dah", and the time in their list of games is backwards too.
- **Right:** the names and then "· 2 minutes ago", and "Eve had the biggest meal, worth 43." A name shouldn't change how the rest of someone's screen reads.

### For the owner to decide
- **A game from the first version can have a wrong tally,** as NOTES.md's open question says. On a build of 576aa47, Bo stepped away, the computer put him at Sunlight, and he came back and sealed Trench. Today's server opens that folder, and counts Sunlight as his own with no stand-in. It only matters if such games were kept.
- **The accepted limits in README.md are real, and need no new decision.** A guest dodged removal by changing creature, 500 wrong codes in a row were all answered, and depths are plain text in the data folder.
