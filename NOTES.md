# Notes

## Open questions about the spec
- **What if one word is the beginning of another?** Ending counts as a difference in spelling, so it's a branch of the fork. Car and cart get a half each.
- **Which channel waters which village?** A village needs one channel of its own that carries exactly its share. Two smaller channels don't add up, and too much is no better than too little. Most villages take any such channel. To make spelling matter, some live on an *old channel*, a word that's dug from the start, and take only that one.
- **Is progress kept?** The spec doesn't ask for it, so nothing is saved. Every coast is open from the start.
- **Should a coast outlast a change to the word list?** For now, those after the tenth don't. They would if they were drawn from a frozen copy of the list, but then none of its words could be removed.
- **Should a lesson's advice come back after a hint?** For now, the hints take its line until the program ends, even after a restart. Showing both would cost the map a row.

## Rules that must always hold
1. Water divides equally at each fork, so car, cat and dog get a quarter, a quarter and a half.
2. The shares are exact, and add up to the whole river as soon as there's one channel.
3. The order in which I typed my words never affects the flow.
4. A new word never gives an older one more water, and never leaves it dry.
5. Every coast can be won, with words from the list.
6. I win when every village has a channel of its own with exactly its share, and not before.
7. I can dig any listed word, and nothing else. A refused move changes nothing.
8. Old channels are dug when a coast starts or restarts, stay dug, and water only their own villages.

## Other rules that a player would notice
- With no channel dug, the river stops at its source and nobody has a share.
- A coast's number always gives the same puzzle. Changing the word list changes those after the tenth.
- Invented coasts grow from five villages to nine, and half of them, rounded down, live on old channels.
- A coast stays as it was left until the program ends. Quitting after the first prints how to come back.
- On a won coast, Enter with nothing typed goes to the next. Digging more there undoes the win.
- Hints all come from one answer, which may not include the player's words. They're free, and a restart keeps them.
- Entering a word clears the draft, even if the word is refused.
- Capitals count as small letters. Other characters, and pasted text, are ignored.
- Ctrl-H counts as Backspace, and Ctrl-J as Enter.
- The map scrolls to follow the word that's being typed or picked, and stays there once it's entered. Below 64 by 16, it asks for a larger window.
