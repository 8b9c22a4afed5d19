# Notes

## Open questions about the spec
- **What if one word is the beginning of another?** Ending counts as a difference in spelling, so it's a branch of the fork. Car and cart get a half each.
- **Which channel waters which village?** A village needs one channel of its own that carries exactly its share. Two smaller channels don't add up, and too much is no better than too little. Most villages take any such channel. To make spelling matter, some live on an *old channel*, a word that's dug from the start, and take only that one.
- **Is a logbook intact if its checksum is right, but it has a word that isn't one to five small letters?** No, it's damaged. No edit to the word list makes a game that could write one.

## Rules that must always hold
1. Water divides equally at each fork, so car, cat and dog get a quarter, a quarter and a half.
2. The shares are exact, and add up to the whole river as soon as there's one channel.
3. The order in which I typed my words never affects the flow.
4. A new word never gives an older one more water, and never leaves it dry.
5. Every coast can be won, with words from the list.
6. I win when every village has a channel of its own with exactly its share, and not before.
7. I can dig any listed word, and nothing else. A refused move changes nothing.
8. Old channels are dug when a coast starts or restarts, stay dug, and water only their own villages.
9. A coast's stars never go down, and go up only by a win on that coast that earns them.
10. Quitting and coming back to a saved voyage never changes a coast's river, its hints, its stars, or what its next win would earn.
11. Whatever the file holds, I never play with an unlisted word dug or an old channel missing.
12. Killing the game loses at most the move being made, and a file that's refused is left untouched.
13. Taking back a move leaves exactly the channels and shares that there were just before it.
14. Ctrl-U never touches another coast.
15. A game never saves over anything but what it last read or wrote itself.
16. When I quit a voyage that's being saved, either the file holds it as it stands, or I'm told that it doesn't.

## Other rules that a player would notice
- With no channel dug, the river stops at its source and nobody has a share.
- A coast's number always gives the same puzzle. Changing the word list changes those after the tenth.
- Invented coasts grow from five villages to nine, and half of them, rounded down, live on old channels.
- Every coast is open from the start.
- If quitting leaves the file without the voyage as it stands, it says why on standard error, and Ctrl-Q exits with 1. So it does if the voyage reached the file, but the disk never confirmed that.
- Quitting says nothing if the file holds the voyage as it stands, even after "Not saved", or if another game wrote it or has it.
- With `--no-save`, quitting after the first coast prints how to come back, and the screen never shows "Not saved".
- A save that failed is tried again at each key. Quitting saves unless the file holds the voyage as it stands, so it writes a missing file again.
- A game saves where the file is missing, or is an exact copy of its own that no other running game has. Anything else counts as a failed save.
- A game's own failed save never makes it take the file for someone else's. Both its last good save and what the failed one left count as its own.
- The game refuses to start with a logbook that can be read but not written, or whose folder is read-only. A full or failing disk doesn't keep it from resuming.
- A new logbook can be read only by its owner. If the file is a symbolic link, the link stays.
- An empty file isn't a logbook. One that's cut short or garbled is damaged. An intact one "doesn't fit this game's words and coasts" if any coast in it has an unlisted word, lacks an old channel, or has a hint that isn't from its answer.
- Giving both `--save` and `--no-save` exits with 2, like any wrong option. The folder for `--save` has to exist.
- On a won coast, Enter with nothing typed goes to the next. Digging more there undoes the win.
- Hints all come from one answer, which may not include the player's words. They take the advice's line, and a restart keeps them.
- A paste isn't a key, so it doesn't cancel the warning about a hint.
- A won coast shows the rating of its latest win, which may be below the best one, by its title. If Ctrl-U brings a win back after a hint, that rating is ★.
- A win that's taken back keeps its stars, and a hint that came after the move stays.
- A Ctrl-R that only forgets a filling in is a move, since it changes what the next win earns. Taking it back makes the filling in count again.
- Choosing the current coast in the logbook, or pressing ← on the first, isn't going to another coast, so the latest move can still be taken back.
- Entering a word clears the draft, even if the word is refused.
- Capitals count as small letters. Other characters, and pasted text, are ignored.
- Ctrl-H counts as Backspace, and Ctrl-J as Enter.
- The map scrolls to follow the word that's being typed or picked, and stays there once it's entered. It goes to a word that's taken back or put back, and stays put if there's nothing to take back. Below 64 by 16, it asks for a larger window.
