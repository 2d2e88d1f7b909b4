# The Caddis Case

This is a word game for one player, in a web page. You're a caddisfly larva, and your case of gravel is a word. You catch drifting letters at its mouth and shed old ones from its tail, so that SCAR becomes CARE and then AREA. The aim is to grow until you hatch, in cases that are heavy enough for the floods.

## Running it

The game is written in Stet, and draws on a 2D canvas. You need Stet and Node 22.15 or later, and the tests need Chromium.

    stet run --watch    # serves the page, and prints its address
    stet test --scripts # runs the tests
    stet prove          # proves the claims
    stet release        # writes the site to site/dist

## Your first moves

Open the page, choose **Pool**, and press **Begin**. Your case is SCAR. If a letter isn't in the water yet, the larva waits for it, so let each word be bound before you start the next.

1. Type `E`, which spells SCARE. Press → to trim the S, and Enter to bind the word. Your case is now CARE, and you have 15 points.
2. Type `ER` and press Enter. Your case is CAREER, and you have 43 points. It holds against the first flood, and the larva molts.
3. Type `RAND` and press Enter. The tail is trimmed for you, so your case is ERRAND, and you have 57 points.

## How to play

| To | Pointer | Key |
|-|-|-|
| Catch a stone | Tap it | Its letter |
| Let a loose stone or an outline go | Tap it, or Let go for the last | Backspace, for the last |
| Trim more or less of the tail | Tap the case, or Trim and Untrim | → and ← |
| Bind the new word | Bind | Enter |
| Get a hint | Hint | ? |
| Pause, and read the rules | The pause button | Escape |

The title offers three *waters*, which are the pool, the brook and the torrent, and also a daily game. It starts on Daily once today's has been begun, and otherwise on the brook. After a game, it stays on what was played. The browser keeps your best score in each water, and whether you've muted the sound.

Under the stream is the *advice*, which says where you stand. News of a molt or a flood takes its place for a few seconds, or until your next step.

### Building

A word is *legal* if it keeps an unchanged ending of your case that's at least two letters long, adds at least one letter, is in the vocabulary, and is long enough for the larva. Words have ten letters at most. The stream always carries the letters of one legal word, if there is one.

The game offers the longest word that your letters finish, and trims the tail to suit, so you trim only to choose a shorter one. When no word fits, the advice names the case and your letters apart.

A letter that you type while it's out of reach waits at the mouth as an *outline*, and so do those that you type after it. The larva fills them in order, each with the first stone of its letter that's in reach, but not during a pause. The advice and the trim count outlines as letters, and the advice names the one that's awaited. Tapping a drifting stone clears them. The mouth holds eight letters, outlines included, and refuses any more.

If you press Enter or Bind while a word has outlines, it's bound once they're filled. Trimming, letting go, tapping a stone, asking for a hint or typing another letter calls that off, even if the letter is refused.

### Growing, floods and points

The larva hatches once 48 stones have been bound into words that it hadn't worn before. Its four molts raise the shortest word from 3 letters to 7. A word may be worn again, but gives no growth or points.

A stone weighs 1, 2 or 3, as its dots show. The first flood demands a case that weighs 6, and each later one demands one more. A lighter case loses one of its three anchors, and is swept away with the last. Floods come every 60 seconds in the brook, every 30 in the torrent, and after every second case in the pool. A word that hatches the larva meets no flood, and so is never too light. A word that nothing continues meets none either, but walls the larva in, which ends the game.

A new word scores its weight times the letters that it kept, or nothing after a hint. Each anchor adds 50 at hatching. If you give up, your points so far count toward that water's best, with nothing for anchors.

The results show each word that you bound beside the *top word* that you could have bound, and nothing shows one before then. That's the new word that leads on to hatching and scores most, hints aside, and there may be none. One that would cost an anchor ranks below all that wouldn't, and ties go to the first in the alphabet.

### When the game asks first

Giving up always asks. Bind asks, once any outlines are filled, about the first of these that applies, and says why. The advice also warns of the first two.

1. Binding the word would bring the flood that takes your last anchor. That can't happen in the brook or the torrent, where the clock brings the floods.
2. The word is a *dead end*, from which no words lead to hatching.
3. A full mouth refused a letter that you typed, and the same eight letters are still there, even after a tap or a hint. A refused tap doesn't count.
4. You typed on behind a waiting Enter. Those letters join the same word, so VE, Enter and S spell SCARVES, and not CARVE and then CARVES.

### Hints

A hint is a new word that leads on to hatching, and isn't too light for the next flood when you ask. If all such words are too light, it's the heaviest. It doesn't look ahead to later floods. If no new word leads to hatching, it goes back through worn ones by the shortest way.

Asking trims the case for the hint, and drops the outlines and the stones that don't begin it. It may change letters in the water too. Stones with the next letter glow, except while there's an outline, when the advice says what to type.

A hint changes only when you ask again, and then only if it's too light and another word is heavier or hatches. So a flood changes neither the hint nor the water's letters. While a hint is too light, the advice says so, even if your letters stray from it. That goes for one that an earlier version saved, too.

### The daily

The daily plays by the pool's rules, but never changes the pool's best.

- **The day.** The device's local date alone decides the first word and the *gem*, which is a letter. The word has four or five letters and 20 continuations or more, and none comes twice in 365 days. The gem is never J, Q, X, Z or yesterday's.
- **The gem.** A word scores double if any stone that it adds is the gem. Gems are cut as diamonds, and weigh as usual.
- **Par** is the score for binding the top word every time, which hatches the larva with three anchors. The results show its words. It can be beaten, since the top word doesn't look ahead to later points.
- **One try.** Each date keeps its own game, which is saved at every binding and hint. Leave for now, or a reload, drops only the loose stones, the outlines and any trim that you made. A hint keeps its own trim. Giving up ends the day with the points so far.
- **Tabs** share the game. One that's behind catches up in place of the Bind or Hint that was pressed, and any question that it was asking goes away. Giving up there ends the game as the other tab left it.
- **Midnight.** A game that's on screen can be finished, and counts for its own date. The title offers only today's, so if the game's date is no longer today's, Leave for now asks first, and says that you can't come back. Enter or Escape keeps the game.
- **The streak** is the days in a row on which the daily hatched, up to today, or up to yesterday while today's isn't over.
- **The story** that you can copy gives away no words. Each binding gets ⬜ if it scored nothing, 🟩 if there was a top word and it matched or beat that, and otherwise 🟨.
- **Saving.** A saved game that's unreadable or breaks the rules is dropped, and that date starts afresh. A saved hint breaks them if it's illegal, or is a dead end while another word isn't. If the browser won't save, the daily still plays, and says so.

## What's proved

The proofs are about calls that return, so they don't rule out a panic or a search that never ends. They say nothing of what the page shows, or which call a key or a touch makes. Several rest on three things that are only tested: what each letter weighs, the search that tells a dead end, and that the built-in words are in capitals. That a binding is legal, and that a caught stone is in view, are checked on every call.

These are proved of the game's rules, whose files are in site/src/rules.

- **Cases.** Every new case is legal. The claims spell out what that means, and the length for each molt. The vocabulary holds just the words of up to ten letters that it's given, and binding never changes it.
- **Stones.** Added letters come only from stones that were caught. Only a catch or filling an outline adds a stone, and binding uses up exactly those at the mouth.
- **The stream** holds all the letters of a legal word whenever there is one. Whatever you've wasted, until the game ends you can drop it, catch those stones and bind them. You're never called walled in while there's a legal word.
- **The offer.** The search finds every legal word and no others. The longest that your letters finish at your trim is offered, and one whose stones you've caught binds once you trim to it, unless the game is over or outlines follow. No word is said to fit only if your letters begin none at that trim.
- **Typing.** Letters keep their order as they're typed, filled and let go. Only the first outline is filled, and only by its own letter. A refused letter is remembered while the mouth's letters stay the same, and forgotten once there are fewer than eight.
- **Typing a legal word never binds a different one,** whenever its stones come. That covers one word at a time, which you trim to and type into an empty mouth. Nothing is bound while there's an outline, and a waiting Bind is always for the word on offer. That the outlines get filled, and that the page then binds, are only tested.
- **Growth and points.** A binding grows the larva and scores as the rules say, with the gem. What the anchors add is only tested.
- **Floods** take an anchor exactly when the bound case weighs less than they demand, and the next demands one more. The game foresees exactly the bindings that would have the larva swept away. When floods come is only tested.
- **A hint** names the word whose letters the stream holds, clears the outlines, and asks for the letters that finish it. It changes only as the rules say, and when you ask, it's never too light if any legal word would hatch.
- **The search for a hint** finds a new word that isn't too light, if one leads on to hatching, and otherwise one as heavy as any new one that does. That the hint itself leads on is only tested. So is that the game asks for the right weight and takes the answer, where no word hatches.
- **The top word** is new and leads on to hatching, and no such word outranks it. There's none only if there are none. Which bindings would cost an anchor is only tested.
- **A game agrees with its record,** from which dailies are saved and par is worked out. They have the same cases and growth. In the pool and the daily they have the same floods and score, and agree on whether it's over or hatched. A continued game starts with just its record, and its hint if that's legal.
- **No run of steps takes back** a binding, a hint or giving up, and nor does choosing between a tab's unsaved game and the saved one take back the saved one. A saved game is played through with just its own bindings. That it comes to the same points, anchors and ending, and that a real game is never dropped, are only tested.
- **The gem** is never one of the barred letters, and no two dates within 365 days take the same place in the list of words. That the list has no word twice is only tested.

These are proved of the whole page, in site/src/app.stet.

- **Bind needs a yes** if the game finds any of its four reasons to ask. Giving up needs one too, and so does Leave for now, unless the page has just found that the game's date is today's. Noticing that you typed on, and that the question is the right one about the right word, are only tested.
- **A tab looks for another's moves** before it binds, hints or gives up, and calls for a save afterward. That it looks again after a question, and what it reads and writes, are only tested.
- **A game is replaced only** from the title or the results, or by giving up, Leave for now or catching up with another tab. The last two leave the three waters alone.
- **The code has just one way** to tap a stone, to fill an outline, to bind, to ask a question, to drop several stones at once, and to run the floods' clock.

## What's only tested

Besides the parts named above, these are tested and not proved.

- **The picture.** Tests read all 26 letters, some cases, outlines, hints and gems back from the canvas, though not stones that are tumbling away. A touch picks the stone that's painted there, even in a flood. The picture mends itself after a graphics reset. After every event of every page test, the case's stones have to spell the game's word.
- **The drift.** Stones come into view, and keep apart, in the water and clear of the resting case, on canvases from 240 by 220 to 3840 by 2160. Letters come for more than the one word that the stream always holds, and fill the outlines of every word that continues SCAR.
- **The layout,** in 132 windows from 320 by 320 to 1280 by 800. No gauge, text or button lies over the gravel or the case, the advice isn't cut off, and Begin is in sight. The daily's results are checked at 320 by 568. With a default font of up to 24 pixels, the gauges and buttons fit the width and the gauges cover no stone, in over 120 windows from 320 wide.
- **Dead ends, hints and top words** agree with a plain search, on drawn vocabularies. The hints lead to hatching wherever that search can, floods aside.
- **The advice** is checked at each step of some careless games, and says the same of outlines as of stones.
- **Every date's daily.** All 374 words have their length and continuations, and each par hatches with three anchors on stones from the stream.
- **Continuing.** Careless games are saved and taken up at each step. Page tests cover reloads, damaged saves, full storage, several tabs, midnight, time zones, the streak and the story.
- **Time and keys.** The floods' clock counts just the time that's played. Holding Enter, Escape or a letter does what one press does.
- Tests also cover the first moves above, what calls off a waiting Enter, the Bind button, the counts of words, the words' endings, the gauges, pausing and the best scores.

The scenery, the animations and that the daily's words are everyday ones were judged only by eye. Nobody has listened to the sounds.

## Limits

**Words**

- The vocabulary has about 31,300 words of 3 to 10 letters, mostly in American spelling. It was written with no dictionary to check against, so the game refuses some real words, and may call a case a dead end though English would continue it.
- The stream deals the same stones whatever outlines there are, so one that no word calls for may never be filled.
- The daily's words and gems start again after 374 days.
- Adding words may change par and the top words, even for a day that's been played. If it leaves a date's par short of three anchors, a test fails, and that date needs another word in site/src/words/daily-words.txt.

**Saving**

- A reload doesn't ask, and nor does closing the tab. Either one ends a game in the three waters, and after midnight it leaves the day before's daily for good.
- Clearing the browser's storage gives another try, and ends the streak. So does another browser or device.
- What the browser wouldn't save lasts only in its own tab, until that's reloaded or another tab saves a different move. A browser that's killed may lose its last minute of saves.
- If two tabs bind within a few milliseconds, one binding may be lost.
- The device's date is trusted, so setting it opens any day. So is a saved game that keeps the rules, even if it was written by hand.

**Screens and keys**

- Stet's pages are experimental, and this one has been tried only in Chromium.
- Enter, Backspace and the arrows do nothing while Shift is held.
- A window that's both narrow and short, such as 480 by 320, has to be scrolled to reach the buttons. In a window that has to be scrolled, a swipe catches the stone that it starts on.
- With forced colors, the title doesn't show which water is chosen, and the gauges' bars vanish.
- The gravel drifts in five lanes, or as few as two in a short window. A resize that changes their number spreads the same stones out afresh. Two pebbles' rough edges may touch.
- Long advice is set smaller in a small window, and in a short one it takes the place of the list of endings.
- With a large default font, the layout changes at wider windows, and a phone's gauges go one above the other. The page may then have to be scrolled, and long advice may run over its place.
- The floods go by the stream's clock, so both slow down on a device that paints under four frames a second.
- The page uses the device's font, so the tests that read letters pass only where that's DejaVu Serif, from which site/src/capitals.txt was traced.

## The code

| In site/src | What it holds |
|-|-|
| words/ | The vocabulary, and the daily's first words |
| rules/ | The game, with no vars or views. Start at game.stet |
| scene/ | Where things are, and how they move |
| paint/ | The drawing |
| ui/ | The page's state, input, views and sounds. Start at session.stet |
| *.tests | Page tests, whose helpers are in player.tests and reading.tests |

The scripts in test/ drive the built site in Chromium, for what a page test can't set up.

To add a word, put it in the list in site/src/words that gives it the right endings.

The page uses Stet's look, icons, dialog, shortcuts and data table. It leaves out toasts, since a phone has no room for one that wouldn't cover the gravel or a control. It also leaves out tooltips, since the play buttons carry their own labels and a finger can't hover.
