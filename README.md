# The Caddis Case

A word game in a stream. You're a caddisfly larva, and your tube of gravel is a word. Catch drifting letters at its mouth and shed old ones from its tail, so that SCAR becomes CARE and then AREA, until you've grown enough to hatch.

It's written in Stet, and draws on a 2D canvas. Stet's pages are experimental, and this one has been tried only in Chromium.

    stet run --watch    # serves the page, and prints its address
    stet test           # needs Node 22.15 or later, and Chromium
    stet prove
    stet release        # writes the site to site/dist

## How to play

| To | Pointer | Key |
|-|-|-|
| Catch a stone | Tap it | Its letter |
| Let a loose stone go | Tap it, or Let go | Backspace |
| Trim more or less of the tail | Tap the case, or Trim and Untrim | → and ← |
| Bind the new word | Bind | Enter |
| See a word that would work | Hint | ? |
| Pause, and read the rules | The pause button | Escape |

- **Building.** The game reads the longest word that your stones finish, and trims the tail to suit. SCAR and an E make SCARE, and you trim once more for CARE. It warns you if no words lead from yours to hatching, and asks before binding it. A case that nothing continues ends the game.
- **Growing.** The larva hatches once 48 stones have been bound into words that it hadn't worn before. Its four molts raise the shortest word from 3 letters to 7.
- **Floods.** A stone weighs 1, 2 or 3, as its dots show. The first flood demands a case that weighs 6, and each later one demands one more. A lighter case loses one of its three anchors, and is swept away with the last. Floods come every 60 seconds in the brook and every 30 in the torrent. The pool has no clock, and floods after every second case.
- **Points.** A new word scores its weight times the letters that it kept, or nothing after a hint. So adding letters grows the larva, and keeping them scores. Each anchor adds 50 at hatching.

The browser keeps your best score in each water, and whether you've muted the sound. It doesn't keep a game in progress.

## The rules that it keeps

These are proved, in site/src/rules:

1. **Every new case begins with an unchanged ending of the old one, at least two letters long.** It's also a word of the vocabulary, and long enough for the larva. (joining.stet, tube.stet, larva.stet)
2. **Added letters come only from gravel that was caught.** A catch puts just that stone's letter at the mouth. Binding adds exactly the stones that are there, and uses them up. (larva.stet)
3. **The stream supplies a legal continuation whenever the vocabulary contains one.** The stream's stones always include all the letters of one such word. Whatever you've caught or wasted, the larva can drop it, catch those stones and bind them. You're never told that you're walled in while there's a legal word. (larva.stet, game.stet)
4. **A flood takes an anchor exactly when the weight that it's given is below its demand,** and the next flood demands one more. Working out that weight is only tested. (floods.stet)

The proofs are about calls that don't panic. The rules' code expects words in capitals, and a test checks that of every built-in word.

These are only tested:

- that the stream's stones drift into view, that only one in view can be caught, and that a touch catches the one under it
- that the page offers Bind for a legal word, and that it paints the right kinds of stone in the case. The letters on the canvas, the scenery and the animations were checked only by eye, and nobody has listened to the sounds.
- the warning about dead ends, that hints lead to hatching, and that letters also come for words other than the promised one
- growth, points, the floods' timing, the gauges, pausing and the saved scores

## Decisions that the brief left open

- A legal continuation adds at least one letter and fits the larva. Trimming alone doesn't make a new case.
- A word may be worn again, but gives no growth or points.
- The vocabulary has about 18,800 words of 3 to 10 letters, mostly in American spelling. They come from lists of stems that were written for this game, with no dictionary to check against, so some real words are missing. To add one, put it in the list in site/src/words that gives it the right endings.

## The code

| In site/src | |
|-|-|
| words/ | The vocabulary |
| rules/ | The game, with no vars or views |
| scene/ | Where things are, and how they move |
| paint/ | The drawing |
| ui/ | The page's state, input, views and sounds |
| *.tests | Page tests, which play the game in a browser |

The page uses Stet's look, icons, dialog, toasts and shortcuts. It leaves out tooltips, since the play buttons carry their own labels and a finger can't hover.
