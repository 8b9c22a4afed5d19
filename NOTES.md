# Notes

## Rules that must always hold
1. Water divides equally at each fork, so car, cat and dog get a quarter, a quarter and a half.
2. The shares are exact, and add up to the whole river as soon as there's one channel.
3. The order in which I typed my words never affects the flow.
4. A new word never gives an older one more water, and never leaves it dry.
5. Every coast can be won, with words from the list.
6. I win when every village has a channel of its own with exactly its share, and not before. Two smaller channels don't add up, and too much is no better than too little. A village that lives on an old channel takes only that one, and the others take any channel that isn't old.
7. I can dig any listed word, and nothing else. A refused move changes nothing.
8. Old channels are dug when a coast starts or restarts, and stay dug.
9. A coast's stars never go down, and go up only by a win on that coast that earns them.
10. Taking back a move leaves exactly the channels and shares that there were just before it, and never touches another coast.
11. Whatever the file holds, I never play with an unlisted word dug or an old channel missing.
12. A game never saves over anything but what it last read or wrote itself, so a file that's refused is left untouched.
13. When I quit a voyage that's being saved, either the file holds it as it stands, or I'm told that it doesn't. Killing the game loses at most the move being made. Coming back to a saved voyage never changes a coast's river, its hints, its stars, or what its next win would earn.

## Other rules that a player would notice
These are the ones that neither SPEC.md nor README.md gives.

### The river and the coasts
- Where one word is the beginning of another, ending counts as a difference in spelling, so it's a branch of the fork. Car and cart get a half each.
- With no channel dug, the river stops at its source and nobody has a share.
- Every coast is open from the start. Invented coasts grow from five villages to nine, and half of them, rounded down, live on old channels.
- Digging more on a won coast undoes the win.
- Hints all come from one answer, which may not include the player's words.

### The keys
- Capitals count as small letters, and other characters are ignored. A paste isn't a key, so it doesn't even cancel the warning about a hint.
- Entering a word clears the draft, even if the word is refused.
- A Ctrl-R that only forgets a filling in is a move, since it changes what the next win earns. Taking it back makes the filling in count again.
- Choosing the current coast in the logbook, or pressing ← on the first, isn't going to another coast, so the latest move can still be taken back.

### The screen
- Hints take the advice's line.
- A won coast shows the rating of its latest win, which may be below the best one, by its title. If Ctrl-U brings a win back after a hint, that rating is ★.
- The map scrolls to follow the word that's being typed or picked, and stays there once it's entered. It goes to a word that's taken back or put back, and stays put if there's nothing to take back.
- Below 80 columns, the demands and the line of keys are packed more tightly. Below 64 by 16, the map asks for a larger window.

### Starting, saving and quitting
- Giving both `--save` and `--no-save` exits with 2, like any wrong option. The folder for `--save` has to exist.
- An empty file isn't a logbook. A logbook is damaged if it's cut short or garbled, or has a word that isn't one to five small letters, even with a right checksum. An intact one "doesn't fit this game's words and coasts" if any coast in it has an unlisted word, lacks an old channel, or has a hint that isn't from its answer.
- A full or failing disk doesn't keep a voyage from resuming.
- A new logbook can be read only by its owner, and a save keeps the file's mode. If the file is a symbolic link, the link stays.
- A save that failed is tried again at each key. It never makes the game take the file for someone else's, since both the last good save and what the failed one left count as the game's own.
- Quitting says nothing if the file holds the voyage as it stands, even after "Not saved", or if another game wrote it or has it. Otherwise it saves. A save that reached the file, but that the disk never confirmed, is reported as not saved if trying again fails too.
- With `--no-save`, the screen never shows "Not saved", and quitting after the first coast prints how to come back.
