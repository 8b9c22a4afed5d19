# A Delta of Words

This is a puzzle game for the terminal, in which you share out a river by choosing words. Each word you type becomes a channel, which runs with the others until their spellings differ. Water divides equally at each fork, so every new branch takes water from the older ones. Each village on the coast asks for an exact share, and you win when they all have theirs.

      ╭─C──A─┬─R── car 1/4   ⌂ Ashmere
    ──┤      ╰─T── cat 1/4   ⌂ Crabport
      ╰─D──O───G── dog 1/2   ⌂ Dunby

Ten coasts teach the game, and after those it invents new ones without end. A coast's number always gives the same puzzle. You may use any of about 4,200 words of three to five letters.

## Winning the first coast
Build the game and start it, from this folder. It looks best in 256 colors, in a window of at least 80 by 24.

    stet build
    tmp/main --no-save

The first coast's villages want a half and two quarters, so the screen begins with these lines:

    A Delta of Words  ·  Coast 1: Headwaters
    Asked 1/2 + 1/4 + 1/4 = 1

1. Type `car` and press Enter. It's the only channel, so it gets all of the river.
2. Type `cat` and press Enter. The river forks after "ca", and each word gets a half.
3. Type `dog` and press Enter. It takes a half at the first fork, which leaves a quarter each for car and cat.

You've won, and the line under the map says so:

    Every village has its share! ★★★

Press Enter to sail on to the second coast, or Ctrl-Q to quit. To keep your progress next time, leave out `--no-save`.

## How to play
As you type, the screen lists the words that fit, and shows what the new channel would take from the older ones.

| Key | What it does |
|-|-|
| Letters, Backspace, Esc | Type, erase or clear a word |
| Tab | Extend the word to the shortest listed one that isn't dug, taking the first in the alphabet |
| Enter or Space | Dig the word, or fill it in if it's dug |
| ↑ ↓ | Pick a dug channel |
| ← → | Go to the previous or next coast |
| ! | Show a word of one answer. A coast's first hint takes two presses |
| * | Open the logbook, where ↑ ↓ and Enter choose a coast |
| ? | Show the help |
| Ctrl-U | Take back the latest dig, filling in or restart |
| Ctrl-R, Ctrl-Q | Restart this coast, quit |

A village marked ⌂ moves to any channel that has its share. One marked ♜ lives on an old channel, which you can't fill in, so you have to branch off that word in just the right places. If a village's channel has scrolled out of sight, an arrow points the way, as in ♜↑.

Ctrl-U takes back only your latest move, and only once. You can use it until you make another move, go to another coast or quit. A slip that's taken back costs no star. Stars that you've earned and hints that you've seen stay.

## Stars and the logbook
A win earns ★ if you've ever taken a hint on that coast, ★★ if you've filled in a channel there since it started or last restarted, and otherwise ★★★. Each coast keeps its best. The logbook has your total, and lists the lessons, the current coast and every coast that you've begun.

## Saving
Your voyage is your work on all of the coasts. Each move is saved as you make it, in `.delta-of-words` in your home folder, unless you choose otherwise.

    tmp/main               # resumes your voyage, or starts one
    tmp/main --coast 12    # goes to that coast, with all your work kept
    tmp/main --save FILE   # keeps the voyage in FILE
    tmp/main --no-save     # reads and writes nothing

If the file is damaged, isn't a logbook, can't be opened, is read-only or in a read-only folder, or is in use by another game, the game says so, leaves it alone and exits with 1. If a save fails during play, the screen says "Not saved" until one succeeds.

### If the file changes during play
A game saves only where the file is missing, or holds just what that game last read or wrote there. An exact copy counts, unless another running game has it. Anything else, such as a backup that you restore during play, is left untouched and counts as a failed save.

### Quitting
Quitting writes a missing file again, whether by Ctrl-Q, Ctrl-C, SIGTERM or closing the terminal. If it leaves the file without your voyage as it stands, it prints this on standard error:

    delta: this voyage wasn't saved to FILE: REASON

The reason is "it was changed during play", "it's in use by another game", or the system's. Ctrl-Q then exits with 1, and Ctrl-C and signals keep their usual codes.

## Limits
- The word list has few plurals, so "cats" is refused.
- The game ignores pasted text, but a terminal that doesn't mark pastes plays them as keys.
- A kill during a save can leave a hidden temporary file beside the logbook.
- The game looks at the file just before it replaces it, so a change in that very instant may go unnoticed, and be saved over.
- If the disk hangs for 5 seconds after a signal, the game is stopped with another message than the one above, and may lose its last move.
- **Editing src/words.txt may spoil saved voyages.** It changes the coasts after the tenth, and a logbook whose channels or hints no longer fit is refused, with the reason "it doesn't fit this game's words and coasts". It's left untouched, so the earlier game still opens it.

## What's proved
These rules about the water are proved:
- Each channel's share is what equal division at every fork gives it, and the shares of one or more channels add up to exactly the whole river.
- The same words give the same shares, in whatever order they were dug.
- A new word never gives an older one more water, and never leaves it dry.

So are these about the puzzles:
- Whatever words you chose, a coast is won exactly when every village can have a channel of its own with exactly its share. A ♜ village takes only its old channel, and a ⌂ village never takes an old one.
- Every coast's demands are the shares of a set of words, which includes its old channels, and having just those words dug wins it.
- A coast starts, and restarts, with just its old channels dug, and no move fills one in.
- Each hint is a new word of the answer, and no move takes one back, not even a restart. When they run out, having just them and the old channels dug wins.
- A listed word that isn't dug always has a preview, with the channels and shares that digging it gives.

So are these about the voyage:
- Each dig or filling in that wins a coast is rated as above. A coast's stars never go down, and go up only by a win there that earns them.
- A saved voyage is never refused, if its bytes come back unchanged to a game with the same coasts and word list. You're on the same coast, and every coast has the same river, hints and stars, and would earn the same for its next win.
- A logbook whose bytes come back unchanged is never found to be damaged, even by a game with another word list. It's resumed, or found not to fit. The message that says so is only tested.
- Whatever the file holds, no coast has an unlisted word dug or an old channel missing.
- The logbook's coasts are just the ten lessons, the current one, and those with stars, a hint or a channel of yours, in order.

These rules about the keys are proved for when the help and the logbook are closed:
- Every letter key adds its letter to the draft, Backspace takes off the last, and Esc clears it.
- Enter or Space digs any listed word that isn't dug, fills in any dug one that isn't old, and refuses the rest with the right reason. No other channel comes or goes, and a refusal leaves the river and the hints as they were.
- With nothing typed, Enter goes to the next coast if this one is won, and otherwise stays.
- ↑ and ↓ go round the dug channels in alphabetical order. ← and → go to the neighboring coast, if there is one. Every coast is kept as it was left, under its own number.
- Ctrl-R restarts this coast alone.
- Ctrl-U can take back the latest move, once. A move is a dig, a filling in, or a restart that resets more than the draft. While the game runs, only another move or going to another coast uses up that chance.
- Taking back a move leaves exactly the channels and shares that there were just before it, and the next win is rated as if you'd never made it. The draft is cleared, and stars and hints stay.
- Ctrl-U never touches another coast. With no move to take back, it leaves this coast and the draft alone too.
- No key but Enter, Space, Ctrl-R and Ctrl-U changes a river.
- On a coast with no hints, ! only warns, a second ! takes the hint, and any other key cancels the warning. On a won coast, ! does nothing.
- `*` opens the logbook at the current coast.

These are proved for the keys on any page:
- While the help is open, no key changes the coast, the river or the draft. A paste changes nothing.
- In the logbook, Enter goes to the chosen coast with an empty draft, and Esc or `*` just closes it. ↑ and ↓ change only the choice, and other keys change nothing.
- No key but ! gives away a hint.
- No key but Ctrl-Q makes the game quit. Ctrl-C and Ctrl-Z are outside the proofs, and stop or suspend the program as usual.

These rules are proved for the game as it's held in memory. Handing it the key that you pressed, the saving that follows each key, and drawing the screen are only tested. So it isn't proved that your work reaches the file or stays there. The proofs don't rule out a crash or an endless loop, and those about the keys and the voyage assume that making a coast succeeds.

## What's checked as it runs
That a coast's answer has only listed words is checked each time a coast is made. A logbook's checksum, words, old channels and hints are checked each time it's opened.

## What's only tested
The rest is tested on examples and on random play, and isn't proved.

- Tests check that making a coast succeeds, and that an invented one has the right numbers of villages and old channels.
- They check that a number gives the same puzzle from one version to the next. For that, src/pinned_coasts.txt has the title, answer, shares and old channels of the first 100 coasts and of four distant ones.
- They check that the preview of an unfinished word has the shares that it will have when it's finished.
- They check what Tab does to the draft, which word a hint picks, and where `--coast` starts. They also check that the help opens and closes, that Ctrl-Q quits, and that there's nothing to take back after quitting.
- All that touches the file is only tested. The game saves after each move and each taking back, and the file survives a kill, a power cut or a failing disk. The game notices damage, keeps a second game out, refuses a file that can't be saved, and leaves a changed file alone. On quitting, it saves or says why not. `--save` and `--no-save` are tested too.
- The logbook's total, each row's state, and where ↑ and ↓ move its choice are only tested.
- A test of the built game checks that starting and opening the logbook each take under a second with 1,000 coasts won.
- Reading keys and pastes from the terminal and handing them to the game is only tested, and that includes taking Ctrl-H as Backspace and Ctrl-J as Enter. So is all that's drawn on the screen.

To check it all, run `stet prove --thorough`, and then `stet test --thorough --scripts`.

## The code
| In src/ | What it has |
|-|-|
| lexicon, words.txt | The word list |
| flow, delta | How water divides, and the channels that are dug |
| villages, coast | Demands, and puzzles that are made from an answer |
| atlas, survey, pinned_coasts.txt | The ten lessons, the invented coasts, and what a test expects of them |
| attempt | The player's work on one coast |
| app, app/ | The state of the game, with a part each for the draft, moves, hints, sailing, the logbook's list and saving |
| voyage | What's saved, and its bytes |
| save_file, save_history | The locked file that holds a voyage, and what a game knows about it |
| main | The options, starting and leaving, and the terminal |
| controls | What each key does, on every page |
| view, view/ | The screen, with a part each for the coast, the logbook and the help |
| picture, layout, riverbed, scenery | The map |
| proofs/ | The lemmas behind the claims of flow and villages |
| tests/playing/ | Tests that press keys and read the screen, by topic |
| tests/saving/ | Tests of the saved file, mostly by whole games on a simulated machine, by topic |
| tests/helpers/ | What the tests share, such as the keys' names and a plain model of the water |

A module's own tests are beside it, in a .tests file of the same name. Outside src/, test/run.stet plays the built game on a real terminal, saved/ records the layout of a logbook, and proofs/found/ keeps proofs that took a long search.
