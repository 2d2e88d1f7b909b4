# Reviews

## 9 January 2027, of 9728693

One bug was found, and it's a narrow one. Daily games below are those of 1 March 2027, with nothing saved.

### Bug: typing on behind a full mouth binds a word that was never typed, without asking

- **Input.** In the daily, play ARTICULATE, LATEST and STARS. With no T in reach, type `TICULATE` and Enter, and then `ST` and Enter while the outlines are still waiting. Once they're filled, type `ARS` and Enter.
- **The right answer.** Those three words are bound, for 78 points, as they are when the stones come in time. Or else the game stops or asks, as it does after a shorter first word. The ticket says that typing a legal word's letters and pressing Enter never binds a different word, however fast you type.
- **What it did.** S and T were refused, and the Enter after them cleared that message and bound ARTICULATE. The last Enter bound **TEARS** with no question, and the flood took an anchor. After a reload the case was still TEARS, with 54 points.
- **How often.** With the water left as it came, four keys a second and two seconds between words, 4 of 40 games bound TEARS, and 35 bound the three words. With no wait between words, none of 40 bound TEARS. It takes a word that adds eight letters, and a player who types the next one before that's bound.

### For the owner to decide

- **Typing the next word calls off a waiting Enter.** While no V is in reach, `VE`, Enter, `TERAN`, Enter binds neither CARVE nor VETERAN, and leaves "No known word fits SCAR + VETERAN". Par's first four words, typed at four keys a second, stopped after SCARECROW in 2 of 5 games. README.md gives this rule, but the help says only that the word "is bound once they're filled". About a quarter of 833 typed words had to wait, and the longest wait was 11 seconds.
- **Leave for now, after midnight, leaves for good.** Bind SCARE at 23:59, and choose Leave for now at 00:00. The title offers 2 March, so 1 March can't be finished, or count toward the streak. Nothing warns of that.
- **Some everyday words are refused,** such as KINDS, FINES, FINED, FIRMS, COLDS and REDS. README.md says that some are missing.
- **Without a trim, the longest word wins.** `E` and Enter, meant as CARE, binds SCARE, as the ticket's case 1 asks. That affects 9 of SCAR's 290 words.
- **Enter does nothing while Shift is held,** which may catch out someone who types capitals.

### What else was tried

All of this was on the built page in Chromium, with real key and mouse events, and went as it should.

- Most steps of the ticket's seven cases, and typing straight after Begin, a pause or a question.
- 788 bindings in 90 dailies on random dates, each trimmed, typed and entered without watching the water, with reloads in between. The saved word and the score always agreed with a separate model.
- About 15,000 random keys, clicks and resizes in the three waters and the daily, with no panic.
- Two tabs that bind at once or both have an Enter waiting, nine damaged saves, full storage, and a streak of 730 days, which loads in 0.2 seconds.
- Advice of 193 characters in 13 windows, from 320 by 568 to 1280 by 800.

The lists of verbs and adjectives, and the nouns with unusual endings, were read for wrongly made words, and none was found. Sound, touch screens and other browsers weren't tried.
