# The Caddis Case

A word game in a stream. You're a caddisfly larva, and your tube of gravel is a word. Catch drifting letters at its mouth and shed old ones from its tail, so that SCAR becomes CARE and then AREA, until you've grown enough to hatch.

It's written in Stet, and draws on a 2D canvas. Stet's pages are experimental, and this one has been tried only in Chromium.

    stet run --watch    # serves the page, and prints its address
    stet test --scripts # needs Node 22.15 or later, and Chromium
    stet prove
    stet release        # writes the site to site/dist

## How to play

| To | Pointer | Key |
|-|-|-|
| Catch a stone | Tap it | Its letter |
| Let a loose stone or an outline go | Tap it, or Let go for the last | Backspace, for the last |
| Trim more or less of the tail | Tap the case, or Trim and Untrim | → and ← |
| Bind the new word | Bind | Enter |
| See a legal word, and drop the outlines and the stones that don't begin it | Hint | ? |
| Pause, and read the rules | The pause button | Escape |

- **Building.** The game reads the longest word that your stones finish, and trims the tail to suit. SCAR and an E make SCARE, and you trim once more for CARE. Words have ten letters at most, and when none fits, the advice names the case and the loose stones apart. It warns you if no words lead from yours to hatching, and asks before binding it. A case that nothing continues ends the game.
- **Outlines.** A letter that you type while it isn't in reach takes its place at the mouth as an outline, and so do the letters that you type after it. The larva fills them in order, each with the first stone of its letter that's in reach, but not during a pause. The advice and the trim count them as letters of the word, and the advice names the one that's awaited. The mouth holds eight letters, outlines included. Tapping a drifting stone, or asking for a hint, first clears the outlines.
- **Binding early.** Press Enter or Bind on a word that still has outlines, and it's bound once they're filled. Typing on, trimming, letting go, tapping a stone or asking for a hint calls that off.
- **A full mouth** refuses a typed letter, and that calls off a waiting Enter too. While those eight letters are all still there, Bind asks first, and says that a letter didn't fit. A question about a dead end or the last anchor takes that one's place.
- **Growing.** The larva hatches once 48 stones have been bound into words that it hadn't worn before. Its four molts raise the shortest word from 3 letters to 7.
- **Floods.** A stone weighs 1, 2 or 3, as its dots show. The first flood demands a case that weighs 6, and each later one demands one more. A lighter case loses one of its three anchors, and is swept away with the last. Floods come every 60 seconds in the brook and every 30 in the torrent. The pool has no clock, and floods after every second case. There, if binding a word would bring the flood that takes your last anchor, the advice says so, and Bind asks first.
- **Hints.** A hint is a new word that leads on to hatching, and either weighs what the flood gauge needs when you ask or hatches the larva at once. If none does, it's the heaviest of them. It doesn't look ahead to later floods. Asking may change letters in the water, but a flood changes neither those nor the hint. Asking again gives the same word, unless that's now too light and another is heavier or hatches. While the hinted word is too light, the advice says so. A word that hatches is never too light.
- **Points.** A new word scores its weight times the letters that it kept, or nothing after a hint. So adding letters grows the larva, and keeping them scores. Each anchor adds 50 at hatching.
- **Giving up** asks first. Your points so far then count toward that water's best, with nothing for anchors.
- **Top words.** At any case, the top word is the new word that leads on to hatching and scores most, hints aside. One whose binding would cost an anchor ranks below all that wouldn't, and ties go to the first in the alphabet. There may be none. The results show each word that you bound beside the top word that you could have bound, and nothing shows one before then.

The browser keeps your best score in each water, and whether you've muted the sound. It doesn't keep a game in the three waters, so a reload ends one without asking.

## The daily

The daily plays by the pool's rules, but never changes the pool's best.

- **The day.** The device's local date alone decides the first word and the gem, which is a letter. The word has four or five letters and 20 continuations or more, and none comes twice in 365 days. The gem is never J, Q, X, Z or yesterday's.
- **The gem.** A word scores double if any stone that it adds is the gem. Gems weigh as usual, and hinted and worn words still score nothing. Gem stones are cut as diamonds.
- **Par** is the score for binding the top word every time, which hatches the larva with three anchors. The results show its words. It can be beaten, since the top word doesn't look ahead to later points.
- **One try.** Each date keeps its own game, which is saved at every binding and hint. Leave for now, or a reload, drops only the loose stones, the outlines and the trim. Giving up ends the day with the points so far. Tabs share the game, and one that's behind catches up before it can bind or hint.
- **Midnight.** A game that's on screen can be finished, and counts for its own date. The title always offers today's. So if the game's date is no longer today's, Leave for now asks first, and says that you can't come back. Enter or Escape keeps the game.
- **The streak** is the days in a row on which the daily hatched, up to today, or up to yesterday while today's isn't over.
- **The story** gives away no words. It has a mark for each binding: ⬜ if it scored nothing, 🟩 if it matched or beat the top word, and otherwise 🟨.
- **Saving.** A saved game that's unreadable or breaks the rules is dropped, and that date starts afresh. If the browser won't save, the daily still plays, and says so.

It has these limits:

- A reload doesn't ask, and nor does closing the tab. After midnight, either one leaves the day before's game for good.
- Clearing the browser's storage gives another try, and ends the streak. So does another browser or device.
- Adding words to the vocabulary may change par and the top words, even for a day that's been played. It may also leave a date's par short of three anchors. A test then fails, and that date needs another word in site/src/words/daily-words.txt.
- The words and gems start again after 374 days.
- What the browser wouldn't save lasts only in its own tab, until that's reloaded or another tab saves a different move. A browser that's killed may lose its last minute of saves.
- A browser has no lock on its storage, so if two tabs bind within a few milliseconds, one binding may be lost.
- The device's date is trusted, so setting it opens any day. So is a saved game that keeps the rules, even if it was written by hand.

## The rules that it keeps

A move is *legal* if it keeps an ending of two letters or more, adds at least one, and makes a word of the vocabulary that's long enough for the larva. That's spelled out in a claim of its own (joining.stet), and so are the lengths (growth.stet). The vocabulary is proved to hold just the words of up to ten letters that it's given (words/vocabulary.stet).

These are proved in site/src/rules, up to the `Game` that the page plays through:

1. **Every new case begins with an unchanged ending of the old one, at least two letters long.** It's also a word of the vocabulary, and long enough for the larva. (tube.stet, larva.stet)
2. **Added letters come only from gravel that was caught.** A catch, or filling an outline, puts just that stone's letter at the mouth, and typing, trimming, letting go, hints and time add no stone. Letting one stone go leaves the others in order. Binding adds exactly the stones that are there, and uses them up. (larva.stet, game.stet)
3. **The stream supplies a legal continuation whenever the vocabulary contains one.** The stream's stones always include all the letters of one such word, which is called the *promised* word. Whatever you've caught or wasted, a larva that hasn't hatched, been swept away or given up can drop it, catch those stones and bind them. You're never told that you're walled in while there's a legal word. (larva.stet, game.stet, fairness.stet)
4. **Any legal word whose letters you've caught is offered once you trim to it, and binds,** unless the game is over or outlines follow them. With less trimmed, the longest word that they finish is offered. Outlines count as letters in what's offered. The game finds that no word fits your letters only if, with that much trimmed, they begin no legal word. The quick search behind this finds every legal word, and no others. (draft.stet, planner.stet, game.stet, fairness.stet)
5. **A flood takes an anchor exactly when the bound case's stones weigh less than it demands,** and the next flood demands one more. When floods come is only tested. (floods.stet, game.stet)
6. **Binding grows the larva by just the stones that it adds to a word that it hasn't worn,** and never changes the vocabulary. (game.stet)
7. **A hint names the promised word,** and clears the outlines. Catching the letters that it asks for finishes that word. Asking changes the promised word only if it's too light for the next flood, and only to one that's heavier or hatches, whose letters the stream then carries. When you ask, the hint is never too light if any legal word would hatch the larva. A flood changes neither the promised word nor the hint. (game.stet, larva.stet)
8. **The search for a hint gives a new word that's heavy enough or hatches,** if such a word leads on to hatching. Otherwise its word is as heavy as any new one that does. That the hint itself leads on to hatching is only tested. So is that the game asks for the right weight and takes the answer, where no word hatches. (planner.stet)
9. **The game foresees exactly the bindings that would bring the flood that takes the last anchor.** That's in the pool and the daily. In the brook and the torrent, the clock brings the floods, and Bind doesn't ask about them. (game.stet)
10. **A new word scores its weight times the letters that it kept, and double if it adds the gem.** Hinted and worn words score nothing. What the anchors add at hatching is only tested. (course.stet, game.stet)
11. **No word outranks the top word,** among the new ones that lead on to hatching. The top word is one of those, and there's none only if there are none. Which bindings would cost an anchor is only tested. (top_words.stet)
12. **A game never differs from its record,** which is what a daily is saved from, and what par is worked out on. They have the same cases and growth, and in the pool and the daily the same floods, score and ending. A game that's continued from a record starts with just that record, and with its hint if that's legal. So rules 1 to 10 hold for a continued game, though the words that it had already bound come from what was saved. (game.stet, fairness.stet)
13. **No step of a game takes back a binding, a hint or giving up,** and nor does any run of steps. Choosing between a tab's unsaved game and the saved one never takes back the saved one. Playing a saved game through again gives it just the bindings that were saved. That it gives the same points, anchors and ending, and that a real game is never dropped, are only tested. (progress.stet, game.stet)
14. **The gem is never J, Q, X, Z or yesterday's,** and no two dates within 365 days take the same place in the list of words. That the list has no word twice is tested. (day.stet)
15. **Typed letters stay in order.** Each goes behind whatever is at the mouth, unless that's eight letters already or the game is over. Only the first outline can be filled, only by a stone of its letter, and that leaves the spelling as it was. Letting one letter go leaves the others in order. (game.stet)
16. **Typing a legal word never binds a different one.** That's proved for one word at a time: start with an empty mouth, trim to the word and type its letters. Whenever the stones come, that word is offered. Nothing is bound while it has an outline, and once it has none, that word is. A Bind that's waiting is always for the word on offer. That the outlines do get filled, and that the page then binds for a waiting Enter, are only tested. Typing the next word before the last is bound isn't covered by this rule. (game.stet, fairness.stet)
17. **A letter that a full mouth refused is remembered** through any keys, taps, hints, trims and time, for as long as the mouth's letters stay the same. It's forgotten once there are fewer than eight. (game.stet, fairness.stet)

These are proved of the whole page (app.stet):

- **Bind needs a yes from you** if the game finds that the word is a dead end, would have the larva swept away, had a letter refused behind it (rule 17), or was typed on behind a waiting Enter. Noticing that last one is only tested.
- **Giving up needs a yes too,** and so does Leave for now, unless the page has just found that the game's date is today's. For all of these, that the question is the right one, about the right word, is only tested.
- **A tab looks for another's moves** before it binds, hints or gives up, and calls for a save afterward. That it looks again after a question, and what it then reads and writes, are only tested.
- **A game is replaced only** from the title or the results, or by giving up, Leave for now or catching up with another tab. The last two leave the three waters alone.
- **There's just one way in the code** to catch a stone, to bind, to drop several stones at once (a hint), and to run the floods' clock (with the stream's).

Several of these rules rest on two things that are only tested: what each letter weighs, and the search that tells a dead end from a word that leads on to hatching.

The proofs are about calls that return, so they don't rule out a panic or a search that never ends. The rules' code expects words in capitals, and a test checks that of every built-in word. They say nothing of what the page shows, or which call a key or a touch makes. That a binding is legal, whether it's new or saved, and that a caught stone is in view, are checked at run time, each time.

These are only tested:

- **The letters on the canvas.** Tests read them back from its pixels: all 26 on drifting stones, a few cases with their loose stones and the faded ones that are about to be shed, a hint with its glow, and which stones are gems. A touch catches the letter that's shown. After every event of every page test, the case's stones have to spell the game's word. Stones that have left the case, and are tumbling away, aren't read.
- **Graphics resets.** After the browser has restored its graphics, the picture is as it was, the game goes on, and a tap catches the letter that's painted there. One script has Chromium really lose them, at three pixel ratios. Another loses and restores each of the page's canvases in drawn orders.
- **Outlines.** Tests read their letters and frames back from the canvas, and remove them by touch. They cover pauses, hints, reloads and other tabs, and what calls off a waiting Enter. The stream fills the outlines of every word that continues SCAR. The advice says the same of outlines as of stones, in some careless games.
- **The stones' drift.** They come into view. They keep apart, in the water and clear of the resting case, on canvases from 240 by 220 to 3840 by 2160 and through resizing. That takes them as circles, so two pebbles' rough edges may touch.
- **The layout,** in 132 windows from 320 by 320 to 1280 by 800. No gauge, text or button lies over the gravel or the case, the advice isn't cut off, and Begin is in sight. The daily's results are checked at 320 by 568.
- **Large type.** With a default font of up to 24 pixels, in windows from 320 wide, the gauges and the buttons are whole within the window's width, and the gauges cover no stone. Scripts check that in four phones' windows and 120 drawn ones, with a mouse and with a touch screen.
- **Touches and keys.** A touch picks the stone of the case that's painted there, even in a flood. Holding Enter, Escape or a letter does what one press does.
- **The floods' clock** counts just the time that's played, however often that's interrupted.
- **Dead ends and hints.** On drawn vocabularies, and lives that go back to worn words, the warning agrees with a plain search, and the hints lead to hatching wherever that search can, floods aside. Between floods, each hint hatches or is as heavy as that search says it should be.
- **The advice,** at each step of some careless games. It warns of a light hint, and of being swept away, just when it should.
- **Every date's daily.** All 374 words are checked for their length and continuations. Each par is played with stones from the stream, and hatches with three anchors. That the words are everyday ones was judged by eye.
- **Top words** agree with a plain search, on drawn vocabularies.
- **Continuing.** Careless games are saved and taken up at each step, and go on as they would have. Page tests cover reloads, damaged saves, full storage, several tabs, midnight, time zones, the streak and the story. A test's clock can't go back, so they set the date back by changing the time zone.
- That the Bind button follows the game's offer, the counts of words, and that letters also come for words other than the promised one.
- The built-in words' endings, points, the gauges, pausing and the saved scores.

The scenery and the animations were checked only by eye, and nobody has listened to the sounds.

## Decisions that the brief left open

- A legal continuation adds at least one letter and fits the larva. Trimming alone doesn't make a new case.
- The outlines' ticket doesn't say what Enter does before they're filled, but wants you to get your word without watching the water. So Enter waits for them. Any question about a dead end or the last anchor comes when they're filled.
- You can't type the next word ahead. Letters that follow a waiting Enter join the word at the mouth, so VE, Enter, S would turn CARVE and then CARVES into SCARVES. Bind therefore asks before it binds such a word, unless it has a dead end or the last anchor to ask about.
- A refused letter is still asked about after a tap or a hint that leaves the same eight letters at the mouth, such as a tap on the last outline's letter. A tapped stone that's refused brings no question, since it wasn't typed.
- The stream deals the same stones whatever outlines there are. So one that no word calls for may never be filled.
- While there's an outline, no stone glows for a hint, since tapping it would clear the outline. The advice says which letter to type.
- A word may be worn again, but gives no growth or points. A hint goes back to one only if no new word leads to hatching, and then by the shortest way.
- A word that nothing continues walls the larva in at once, and so brings no flood. Bind asks about it as a dead end, even on the last anchor. Any other dead end that would take that anchor gets just the question about being swept away.
- The warning about a light hint stays while your stones stray from the hint. Long advice is set smaller in a small window, and in a short one it takes the place of the list of endings.
- A hint changes only when you ask. So one that a flood has made too light stands until then, with its warning, even if another word would hatch. So does a light one that an earlier version saved.
- A hint trims the case for its word, so a continued daily keeps that trim along with the hint. It drops any that you made.
- A tab that's behind catches up in place of the Bind or Hint that was pressed, and any question that it was asking goes away. Giving up ends the game as the other tab left it.
- Where there was no top word, a binding that scored gets 🟨, since it matched nothing.
- The title starts on Daily once today's has been begun, and otherwise on the brook. After a game, it stays on what was played.
- A saved hint breaks the rules if it's illegal, or if it's a dead end while another word isn't.
- The page uses the device's font. So the tests that read letters pass only where that comes out as DejaVu Serif, as on most Linux machines. site/src/capitals.txt was traced from that.
- The gravel drifts in five lanes, or in as few as two in a short window. A resize that changes their number spreads the same stones out afresh. A window that's both narrow and short, such as 480 by 320, has to be scrolled to reach the buttons.
- With a large default font, the layout changes at wider windows, and on a phone the gauges go one above the other. The page may then have to be scrolled down, and long advice may run over its place.
- Enter, Backspace and the arrows do nothing while Shift is held.
- In a window that has to be scrolled, a swipe catches the stone that it starts on.
- With forced colors, the title doesn't show which water is chosen, and the gauges' bars vanish.
- The floods go by the stream's clock, so both slow down on a device that paints under four frames a second.
- News of a molt or a flood takes the advice's place for a few seconds, or until your next step.
- The vocabulary has about 31,300 words of 3 to 10 letters, mostly in American spelling. They come from lists of stems that were written for this game, with no dictionary to check against, so some real words are missing. The game refuses those, and may call a case a dead end though English would continue it. To add one, put it in the list in site/src/words that gives it the right endings.

## The code

| In site/src | |
|-|-|
| words/ | The vocabulary, and the daily's first words |
| rules/ | The game, with no vars or views |
| scene/ | Where things are, and how they move |
| paint/ | The drawing |
| ui/ | The page's state, input, views and sounds |
| *.tests | Page tests, which play the game in a browser |

The scripts in test/ drive the built site in Chromium, for what a page test can't set up.

The page uses Stet's look, icons, dialog, shortcuts and data table. It leaves out toasts, since a phone has no room for one that wouldn't cover the gravel or a control. It also leaves out tooltips, since the play buttons carry their own labels and a finger can't hover.
