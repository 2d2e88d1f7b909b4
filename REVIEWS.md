# Reviews

## 9 January 2027, of 9728693

One bug was found, and it's a narrow one. Daily games below are those of 1 March 2027, with nothing saved.

### Bug: typing on behind a full mouth binds a word that was never typed, without asking

- **Input.** In the daily, play ARTICULATE, LATEST and STARS. With no T in reach, type `TICULATE` and Enter, and then `ST` and Enter while the outlines are still waiting. Once they're filled, type `ARS` and Enter.
- **The right answer.** Those three words are bound, for 78 points, as they are when the stones come in time. Or else the game stops or asks, as it does after a shorter first word. The ticket says that typing a legal word's letters and pressing Enter never binds a different word, however fast you type.
- **What it did.** S and T were refused, and the Enter after them cleared that message and bound ARTICULATE. The last Enter bound **TEARS** with no question, and the flood took an anchor. After a reload the case was still TEARS, with 54 points.
- **How often.** With the water left as it came, four keys a second and two seconds between words, 4 of 40 games bound TEARS, and 35 bound the three words. With no wait between words, none of 40 bound TEARS. It takes a word that adds eight letters, and a player who types the next one before that's bound.

### For the owner to decide

- **Typing the next word calls off a waiting Enter.** While no V is in reach, `VE`, Enter, `TERAN`, Enter binds neither CARVE nor VETERAN, and leaves "No known word fits SCAR + VETERAN". Par's first four words, typed at four keys a second, stopped after SCARECROW in 2 of 5 games. README.md gives this rule, but the help says only that the word "is bound once they're filled". About a quarter of 833 typed words had to wait, and the longest wait was 11 seconds.
- **Leave for now, after midnight, leaves for good.** Bind SCARE at 23:59, and choose Leave for now at 00:00. The title offers 2 March, so 1 March can't be finished, or count toward the streak. Nothing warns of that.
- **Some everyday words are refused,** such as KINDS, FINES, FINED, FIRMS, COLDS and REDS. README.md says that some are missing.
- **Without a trim, the longest word wins.** `E` and Enter, meant as CARE, binds SCARE, as the ticket's case 1 asks. That affects 9 of SCAR's 290 words.
- **Enter does nothing while Shift is held,** which may catch out someone who types capitals.

### What else was tried

All of this was on the built page in Chromium, with real key and mouse events, and went as it should.

- Most steps of the ticket's seven cases, and typing straight after Begin, a pause or a question.
- 788 bindings in 90 dailies on random dates, each trimmed, typed and entered without watching the water, with reloads in between. The saved word and the score always agreed with a separate model.
- About 15,000 random keys, clicks and resizes in the three waters and the daily, with no panic.
- Two tabs that bind at once or both have an Enter waiting, nine damaged saves, full storage, and a streak of 730 days, which loads in 0.2 seconds.
- Advice of 193 characters in 13 windows, from 320 by 568 to 1280 by 800.

The lists of verbs and adjectives, and the nouns with unusual endings, were read for wrongly made words, and none was found. Sound, touch screens and other browsers weren't tried.

## 9 January 2027, a second review, of bb9374c

This one looked where the first didn't: touch, sound, the browser's own events and settings, the timed waters, hints and the results. It found one more bug. The code hasn't changed, so the first review's still stands.

### Bug: after the browser resets its graphics, the picture stays broken, and taps miss

- **Input.** Begin in the pool, in a phone's window of 390 by 844 with a pixel ratio of 3. Bind SCARE, and pause. Have Chromium restart its graphics process, with the DevTools command `Browser.crashGpuProcess`. That stands in for a driver's reset, or a phone taking back memory. The page lives on, and its canvas is lost and then restored. Resume, and tap a drifting stone.
- **The right answer.** The stream looks as it did, and the tap catches that stone. README.md says that a touch catches the letter that's shown.
- **What it did.** The game was drawn at half size in the top left corner, with no backdrop, and everything that moved left a smear. Of 20 taps on stones, none caught the letter that was shown: 6 caught another, and 14 caught nothing. Before the reset, all 20 were right. Pausing again didn't mend it. Resizing the window did, but nothing says so, and a reload ends a game in the three waters.
- **How widely.** It happened at every reset, with graphics acceleration on or off. At 1280 by 800, 19 of 20 clicks went wrong with a pixel ratio of 1.25, and all 20 with a ratio of 2. With a ratio of 1 the clicks are right, but the smears cover the water. How often real devices reset wasn't measured.

### For the owner to decide

- **A hint can name a word that loses, while another would hatch the larva.** In the daily of 1 March 2027, bind AREAS, EASELS, ELSE, SETUPS, UPSIDE, DEFINE, INERT, INERTIA, TIARAS, ASCRIBE, BECKON, BECKONING and INGRESS. The hint is ESSAYISTS, which is too light for the flood that takes the last anchor. ESSENTIALS is lighter, but hatches at once. The hint follows README.md's rule, and the game warns and asks. It's rare: 3 of 647,000 random games in a model came to such a case.
- **A hint's trim stays when you type a word of your own.** At SCAR, Hint and then `E` and Enter bound ARE or CARE in 8 games of 8, and never SCARE. The trim is shown, but the player didn't make it.
- **A reload loses a game in the three waters, and its points.** It doesn't ask, and 89 points in the pool left no best score, though giving up would have kept them.
- **Scrolling catches stones.** A window of 480 by 320 has to be scrolled to reach the buttons. A swipe that began on a P scrolled the page, and caught the P too.
- **High contrast hides which water is chosen.** With forced colors, the title's four choices look alike, and the gauges' bars vanish.
- **Large type pushes the flood gauge off a phone.** At 360 by 640 with a default font of 24 pixels, two anchors and part of the needed weight are past the edge.

### What else was tried

All of this went as it should. Apart from the last two lines, it was on the built page in Chromium, with touch emulated.

- 199 whole games in the three waters and the daily, against a separate model. They had 2,073 bindings, 955 hints, 124 worn words and 181 floods by the clock. The anchors, hints, questions, scores, top words, stories and bests all agreed. The longest wait for a word's outlines was 22 seconds.
- Double taps on Begin, Give up, Keep this game and Bind, in four to six phones' windows. None answered a question or took a hint, though a second tap on Begin can catch a stone.
- Typing after a click on the advice, a gauge or a disabled button, keys with no time between them, and repeated Escapes. Letters and `?` work as German, French and Dvorak keyboards send them, but Cyrillic letters do nothing.
- Blocked storage, six damaged best scores, two tabs that set a best or mute, and leaving the page and coming back, which pauses the game.
- The daily's date in ten locales and time zones, some with other calendars. A catch and a binding start the right notes, though nobody has listened to them.
- In a model, the search for dead ends took at most 24 steps, from any word at any growth, and in 300,000 random games.
- The nouns, the doubling verbs and the other words were read for misspellings and slurs, and none was found.

Real phones, screen readers and other browsers weren't tried.
