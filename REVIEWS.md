# Reviews

## 2027-01-08, at cefd524
**No bug found.**

### What I tried
All of it was on the built program, in a terminal.
- 16,000 random steps against a model of my own, with 754 wins and 1,717 moves taken back, among restarts, hints, refusals, the help, the logbook, sailing, quits and kills. The shares, ticks, stars and messages on the screen all matched. So did 555 previews of finished and unfinished words.
- Coasts 2 to 3,000 at 64 by 16. The demands add up, no line is cut off, every village shows, and none starts won. The largest coast number plays and saves.
- Control keys, Ctrl-Z and `fg`, pastes, other alphabets, broken UTF-8, and 400 resizes between 1 and 600 columns.
- Saving through links, under odd and long names, and with an odd or missing home folder. A second game was refused on each file. So were a logbook cut at each byte, a doubled one, a folder and a pipe. The file opened after kills and signals in 100 busy games.
- 1,200 words on one coast, where a puzzle needs nine. Typing and digging a word took 0.03 s at 200 and 0.5 s at 1,200. Resuming that river, or taking back its restart, took under 0.1 s.

I didn't try a read-only file or folder, a full disk or a power cut.

### For the owner to decide
NOTES.md or README.md allows each of these, but each could hurt a player. The worst is first.
1. **A file that's replaced during play is saved over, with no warning.** Should the game leave it alone, and say "Not saved"?
   - Start a new voyage, copy a backup with two coasts won over its file, press → and quit. The next start has 0 stars. A file that isn't a logbook is saved over too.
   - Leave game A running, and rename an exact copy over its file, as a sync tool might. Game B can now start. Win coast 1 in B and quit, and then dig cow in A. B's ★★★ are gone, though rule 9 says that stars never go down.
2. **A file that's removed during play isn't written again on quitting.** Win coast 1, remove the file, and quit with no further move. The game never says "Not saved", prints nothing and exits with 0, and the whole voyage is lost. Should quitting save it?
3. **Adding one word to the list can lock a player out of the whole voyage.** I won coasts 1 and 11, and built a copy of the game with "aback" added. It says "the logbook is damaged", so even the lessons' stars are out of reach. README.md warns whoever edits the list, but a player isn't told the real reason.
4. **Taking back a winning move keeps its stars.** On coast 1, dig car, cat and dog, and press Ctrl-U. The win is undone, and the title still has ★★★. Likewise a hint that's taken between a move and Ctrl-U stays, and holds later wins to ★. The ticket says "as if I'd never made it". Both are open questions in NOTES.md.
5. **Quitting after a failed save doesn't say that work was lost.** Move the file's folder away, win coast 1 and quit. The screen did say "Not saved", but the game exits with 0 and prints only "To come back to this coast, start with --coast 1", which won't bring the win back.

### Too small to count
- A kill during a save can leave a hidden `.NAME.….saving~` file beside the logbook.
- `--save /dev/tty` waits for input until Ctrl-C, and isn't refused at once.
