# Reviews

## 2027-01-09, at 9f8edd0

The page was tried in Chromium with a mouse, keys and simulated touch, in windows from 320 to 1440 wide. No real phone or screen reader was used.

- About 650 spells, strikes, rub-outs and moves were made on the page from random noons. The list, its numbers, the room, the clock, each refused change and the copied link always agreed with a model that was written separately.
- In the rules, none of 66,400 moves changed noon or how the room ends. The diagrams of 40,000 faulty plans for made afternoons all gave a way to win, and called no step missing or spoiled without cause.
- Also tried: double clicks, other buttons while a row is held, swipes, the longest afternoon from its link to three stars, a plan of 153 steps, damaged and odd links, damaged saved stars, a reload after handing over, and a browser that refuses the clipboard.

No proved rule was found to be false.

### Bugs, worst first

**1. If a long link can't be copied, its notice is cut off, can't be closed on a phone, and covers "Cast the plan".**

- Input: at 390 by 800, with the clipboard denied to the site, make an afternoon and start the clock. Tie the shoe, wind the wool, empty the cup, light the candle, furl the umbrella, wake the cat, shut the box, open the basket, put the box in the basket, and shut the basket. Tap "Copy the link". Then tap "Hand it over", watch, and write the ten opposites.
- Right: the whole link can be read, since the notice is then the only way to get it. The notice can be closed, and the friend can cast the plan.
- Seen: "The link couldn't be copied. It's …" runs off the right of the screen, with the code's last digits and the notice's ×. It doesn't scroll, and neither a tap, a swipe nor waiting removes it. It stays through the friend's round, and with the page scrolled to its end it covers all of "Cast the plan" but 12 pixels at the left. A tap on the button's middle does nothing. A reload would lose the afternoon.
- At that size the × is off the screen from 9 spells, and the code is cut from 10. At 1280 by 800, both happen with 13.

**2. A plan is cast in another order than the screen shows, if a step is still held by the keys.**

- Input: open `?day=wednesday&seed=0`, and watch. Write: unwind the wool, snuff the candle, put the candle in the box, shut the box, open the box. On the handle of "Open the box", press Space, Up, Up. The rows now read unwind, snuff, open, put, shut, which wins, though they keep their old numbers. Click "Cast the plan".
- Right: the order that shows is cast, and earns three stars, as it does after one more Space. Or else nothing is cast until the step is put down, as a maker's list can't be passed on until then. A first try can't be had again, so it shouldn't be spent on an order that wasn't showing.
- Seen: the old order is cast, with no warning. Steps 3 and 4 are blocked, and the verdict is "Not quite: 2 things aren't as they were." Mending it to the order that had been showing earns one star.

**3. A screen reader is told that a refused move was made.**

- Input: make an afternoon and start the clock. Open the basket, put the wool in the basket, and shut the basket. On the handle of spell 2, press Space, Up, Space.
- Right: nothing says that the spell has moved. README.md says that such a move is refused and changes nothing.
- Seen: the spell stays second, and the caption says "That would block spell 2: “The basket is shut.”" But the list's live region says "Dropped Put the wool in the basket, 1 of 3 in Your afternoon."

### For the owner to decide

- **Should a day's link be checked for damage, as a made one is?** `?day=sunday&seed=123456` with its last digit lost opens a different Sunday, so two friends would compare different afternoons without knowing. With a full stop after it, it opens the first screen with no message.
- **Should a swipe that starts on a handle move the spell at once?** On a phone the handles make a strip 44 pixels wide down the list's left. A swipe there moved spell 2 to fifth, where a swipe anywhere else scrolls. The plan has the same kind of handle.

## 2027-01-09, at 14b5e57

This looked where the review above didn't: the week's rounds on the page, the diagram's words, the browser's settings, and where the site is put. The release build was tried in Chromium, with simulated touch and no real phone. The code hasn't changed since that review, so its bugs are still open.

- 150 rounds of the week were played on the page, with 222 casts of right, faulty and mended plans, and a third of them with reduced motion. The captions, the room, the verdict, the blocked steps, the replays and the saved stars agreed with a model that was written separately.
- In the rules, 126,000 plans had the right spells in a shuffled order, and none had a step called spoiled.
- These all worked: folders with odd names, plain HTTP, Back and Forward in mid-round, storage that's blocked or full, a minimized window, a processor ten times slower, a phone on its side, short windows, the keys in each phase of a round, drags in a scrolled plan, and the ring and bubble for things three containers deep.

No proved rule was found to be false, and nothing was found that loses work or gives a wrong verdict.

### Bugs, worst first

**1. On a phone with large text, the diagram's words run off the paper and can't be read.**

- Input: at 390 by 800, set the browser's font size to 24 pixels, which is 150%. A window 260 wide, as a page zoom of 150% gives, does the same. Open `?day=sunday&seed=5`, and watch. Write: furl the umbrella, open the box, shut the trunk, unwind the wool, open the basket, take the cat out of the basket, tie the shoe, put the umbrella in the basket, shut the basket, take the cup out of the box, shut the box. Cast it, and scroll to the diagram.
- Right: each step can be read, since SPEC.md has the diagram show which steps were missing or blocked. The page fits that screen until the verdict.
- Seen: the nine threads take most of the paper, and 9 of the 12 steps run past its right edge, where they're dark ink on the dark page. They read "Furl th", "umbre" and "Unwin". The page grows to 469 pixels wide, and all 11 replay buttons are off the screen.
- At 125% the words stay on the paper. About half of Sundays have nine threads.

**2. With a dark high-contrast theme, a plan's handles can hardly be seen.**

- Input: with forced colors on and dark, open `?day=wednesday&seed=0`, watch, and write any steps.
- Right: each row's handle shows, as its cross does, since it's the only sign that a step can be moved.
- Seen: the handle's dots are nearly black, on black.

**3. The keys can land on a replay button that's hidden.**

- Input: at 1280 by 580, open `?day=thursday&seed=418916`, and watch. Write: open the basket, untie the shoe, take the shoe out of the box, put the shoe in the basket, snuff the candle, shut the basket, shut the box. Cast it. From the button under "Your other steps", press Shift+Tab five times.
- Right: the button that has the focus is in sight, as it is after each of the other presses.
- Seen: "Replay step 2" has the focus, but is behind the row of pictures at the top of the diagram.

### For the owner to decide

- **Should a step be called out of turn when the order was right?** On `?day=wednesday&seed=0`, write: unwind the wool, snuff the candle, open the box, put the wool in the box, put the candle in the box, shut the box. Striking out step 4 is all that it takes to win, but the diagram says "Your step 6 came out of turn.", which sends the player to reorder it. README.md allows this, since step 5 was blocked. But the help's own example of a *spoiled* step is "shutting a box with the wrong thing in it". Of 17,426 losing plans that were the right one with one spell added, 1,644 had a step called out of turn.
- **Should the diagram's key count "Your other steps" too?** On the same afternoon, write: unwind the wool, snuff the candle, tie the shoe, open the box, put the candle in the box, shut the box. The key says "0 blocked", and below it is "Your step 3 was blocked." A plan that loses only by a new mess has a key with no fault in it at all.
