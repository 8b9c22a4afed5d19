# A Delta of Words

A puzzle for the terminal. Each word you type becomes a river channel, which runs with the others until their spellings differ. Water divides equally at each fork, and every village on the coast asks for an exact share.

      ╭─C──A─┬─R── car 1/4   ⌂ Ashmere
    ──┤      ╰─T── cat 1/4   ⌂ Crabport
      ╰─D──O───G── dog 1/2   ⌂ Dunby

Ten coasts teach the game, and after those it invents new ones without end. You may use any of about 4,200 words of three to five letters. The screen lists words that fit as you type, and shows what the new channel would take from the older ones.

    stet build
    tmp/main               # starts at the first coast
    tmp/main --coast 12    # or at any other

It looks best in 256 colors, in a window of at least 80 by 24.

| Key | What it does |
|-|-|
| Letters, Backspace, Esc | Type, erase or clear a word |
| Tab | Finish the word |
| Enter or Space | Dig the word, or fill it in if it's dug |
| ↑ ↓ | Pick a dug channel |
| ← → | Go to the previous or next coast |
| ! | Show a word of one answer |
| ? | Show the help |
| Ctrl-R, Ctrl-Q | Restart this coast, quit |

A village marked ⌂ moves to any channel that has its share. One marked ♜ lives on an old channel, which you can't fill in, so you have to branch off that word in just the right places.

## What's proved
- Each channel's share is what equal division at every fork gives it, and the shares of one or more channels add up to exactly the whole river.
- The same words give the same shares, in whatever order they were dug.
- A new word never gives an older one more water, and never leaves it dry.
- Every coast's demands are the shares of a set of listed words, which includes its old channels, and having just those words dug wins it. That they're listed is checked each time a coast is made.
- A coast is won only when every village has exactly its share, from a channel of its own, and from its old channel if it has one.
- Any listed word that isn't dug can be dug, and no other. A refused move changes nothing.

## What's only tested
That every other right answer wins too, that making a coast always succeeds, that the hints add up to an answer, and that a draft's preview matches what digging it does. So are the keys, and all that's drawn on the screen.

## The code
| In src/ | What it has |
|-|-|
| lexicon, words.txt | The word list |
| flow, delta | How water divides, and the channels that are dug |
| villages, coast | Demands, and puzzles that are made from an answer |
| atlas, survey | The ten lessons, and the invented coasts |
| attempt, app | The player's moves, and the state of the game |
| main, view, help | The terminal, the screen and its keys |
| picture, layout, riverbed, scenery | The map |
