# Notes

## Open questions about the spec
- **What if one word is the beginning of another?** Ending counts as a difference in spelling, so it's a branch of the fork. Car and cart get a half each.
- **Which channel waters which village?** A village needs one channel of its own that carries exactly its share. Two smaller channels don't add up, and too much is no better than too little. Most villages take any such channel. To make spelling matter, some live on an *old channel*, a word that's dug from the start, and take only that one.
- **Is progress kept?** The spec doesn't ask for it, so nothing is saved. Every coast is open from the start.

## Rules that must always hold
1. Water divides equally at each fork, so car, cat and dog get a quarter, a quarter and a half.
2. The shares are exact, and add up to the whole river as soon as there's one channel.
3. The order in which I typed my words never affects the flow.
4. A new word never gives an older one more water, and never leaves it dry.
5. Every coast can be won, with words from the list.
6. I win when every village has a channel of its own with exactly its share, and not before.
7. I can dig any listed word, and nothing else. A refused move changes nothing.
