# Reviews

## 2027-01-08, at cefd524
**No bug found.**

### What I tried
All of it was on the built program, in a terminal.
- 16,000 random steps against a model of my own, with 754 wins and 1,717 moves taken back, among restarts, hints, refusals, the help, the logbook, sailing, quits and kills. The shares, ticks, stars and messages on the screen all matched. So did 555 previews of finished and unfinished words.
- Coasts 2 to 3,000 at 64 by 16. The demands add up, no line is cut off, every village shows, and none starts won. The largest coast number plays and saves.
- Control keys, Ctrl-Z and `fg`, pastes, other alphabets, broken UTF-8, and 400 resizes between 1 and 600 columns.
- Saving through links, under odd and long names, and with an odd or missing home folder. A second game was refused on each file. So were a logbook cut at each byte, a doubled one, a folder and a pipe. The file opened after kills and signals in 100 busy games.
- 1,200 words on one coast, where a puzzle needs nine. Typing and digging a word took 0.03 s at 200 and 0.5 s at 1,200. Resuming that river, or taking back its restart, took under 0.1 s.

I didn't try a read-only file or folder, a full disk or a power cut.

### For the owner to decide
NOTES.md or README.md allows each of these, but each could hurt a player. The worst is first.
1. **A file that's replaced during play is saved over, with no warning.** Should the game leave it alone, and say "Not saved"?
   - Start a new voyage, copy a backup with two coasts won over its file, press → and quit. The next start has 0 stars. A file that isn't a logbook is saved over too.
   - Leave game A running, and rename an exact copy over its file, as a sync tool might. Game B can now start. Win coast 1 in B and quit, and then dig cow in A. B's ★★★ are gone, though rule 9 says that stars never go down.
2. **A file that's removed during play isn't written again on quitting.** Win coast 1, remove the file, and quit with no further move. The game never says "Not saved", prints nothing and exits with 0, and the whole voyage is lost. Should quitting save it?
3. **Adding one word to the list can lock a player out of the whole voyage.** I won coasts 1 and 11, and built a copy of the game with "aback" added. It says "the logbook is damaged", so even the lessons' stars are out of reach. README.md warns whoever edits the list, but a player isn't told the real reason.
4. **Taking back a winning move keeps its stars.** On coast 1, dig car, cat and dog, and press Ctrl-U. The win is undone, and the title still has ★★★. Likewise a hint that's taken between a move and Ctrl-U stays, and holds later wins to ★. The ticket says "as if I'd never made it". Both are open questions in NOTES.md.
5. **Quitting after a failed save doesn't say that work was lost.** Move the file's folder away, win coast 1 and quit. The screen did say "Not saved", but the game exits with 0 and prints only "To come back to this coast, start with --coast 1", which won't bring the win back.

### Too small to count
- A kill during a save can leave a hidden `.NAME.….saving~` file beside the logbook.
- `--save /dev/tty` waits for input until Ctrl-C, and isn't refused at once.

## 2027-01-08, at ade01ab
A second look, where the review above didn't go. **One small bug found.**

### Bug: the game starts with a logbook that it can never save, if its folder is read-only
- **Input.** Dig car on coast 1 and quit. Run `chmod 555` on the logbook's folder, and start again. Dig cat and dog, and quit. Root ignores file modes, so as root, start the game with `setpriv --bounding-set=-dac_override,-dac_read_search tmp/main`.
- **The right answer.** It refuses to start, with one line and exit code 1. NOTES.md says "The game refuses to start with a logbook that can be read but not written", and TICKET.md confirms that. The reason that was put to the owner, in NOTES.md at c465e60, was that it "doesn't play a voyage that could never be saved". The game does refuse a read-only file, and a new logbook in this same folder.
- **What it did.** It started with no warning. "Not saved" showed from the first move on, and no save succeeded. It gave ★★★ for the win, said on quitting that the folder isn't writable, and exited with 0. The next start had only car, and 0 stars.

### What I tried
All of it was on the built program.
- Read-only files and folders, before and during play, and a limit on file size. Once saving worked again, Ctrl-Q, Ctrl-C, SIGTERM, SIGHUP and closing the terminal each saved the unsaved move.
- About 200 runs with a system call made to fail by `strace`: a full disk, I/O errors, no locks, no file handles, and kills in the middle of a save. The logbook always opened afterward, and every move that was shown without "Not saved" was in it. I also quit during a slow save, and typed while the terminal was stalled.
- Four games racing to create one file, 100 times. Just one played each time. Hard links, `..` after a link, a renamed working folder, and leftovers under the temporary file's name did no harm.
- 3,000 altered logbooks with a correct checksum. None caused a panic, and the 2,989 that were refused were left untouched. A logbook from before Ctrl-U was added still opens.
- 600 maps of up to 12 words, from 64 to 200 columns wide. Every letter and word was in its right place.
- 20,000 coasts between 3,001 and the largest number. Each has nine demands that add up, and none starts won.
- Winning 2,000 coasts by their hints, at 64 by 16. That voyage starts in 0.35 s, and a move takes about 0.01 s.
- Other terminal types and key encodings, keys typed after quitting, odd options, and piped or closed input and output.

I didn't try a real power cut or a network file system.

### For the owner to decide
**Just quitting a game that says "Not saved" can wipe out another game's stars.** This is item 1 above by another road. NOTES.md allows it, since a failed save is tried again on quitting, but rule 9 says that stars never go down. Should a game refuse to save over a voyage that it didn't write?
- Leave game A running, and remove its file. Start game B and win coast 1. Dig cow in A, which says "Not saved". Quit B, and then A. Both print nothing and exit with 0, and B's ★★★ are gone.
- It can also happen with nobody touching the file, though I saw that only with a planted fault. Start A on an existing logbook under `strace -f -o /dev/null -e inject=flock:error=ENOLCK:when=3`, and dig car, which says "Not saved". B now starts, though A is still running. Dig cat and dog in B, and quit B and then A. The next start has 0 stars.

### Too small to count
- In a window that's too short for the help, Page Down scrolls it but ↓ doesn't, and nothing says so.
- If a terminal doesn't mark pastes, pasted text is played as keys. "wow!! a cat " takes a hint and digs cat.
- With piped input, the refusal is obscure: "can't use the terminal: the path or the operation is invalid".
