# Reviews

## 2027-01-09, at 9f8edd0

The page was tried in Chromium with a mouse, keys and simulated touch, in windows from 320 to 1440 wide. No real phone or screen reader was used.

- About 650 spells, strikes, rub-outs and moves were made on the page from random noons. The list, its numbers, the room, the clock, each refused change and the copied link always agreed with a model that was written separately.
- In the rules, none of 66,400 moves changed noon or how the room ends. The diagrams of 40,000 faulty plans for made afternoons all gave a way to win, and called no step missing or spoiled without cause.
- Also tried: double clicks, other buttons while a row is held, swipes, the longest afternoon from its link to three stars, a plan of 153 steps, damaged and odd links, damaged saved stars, a reload after handing over, and a browser that refuses the clipboard.

No proved rule was found to be false.

### Bugs, worst first

**1. If a long link can't be copied, its notice is cut off, can't be closed on a phone, and covers "Cast the plan".**

- Input: at 390 by 800, with the clipboard denied to the site, make an afternoon and start the clock. Tie the shoe, wind the wool, empty the cup, light the candle, furl the umbrella, wake the cat, shut the box, open the basket, put the box in the basket, and shut the basket. Tap "Copy the link". Then tap "Hand it over", watch, and write the ten opposites.
- Right: the whole link can be read, since the notice is then the only way to get it. The notice can be closed, and the friend can cast the plan.
- Seen: "The link couldn't be copied. It's …" runs off the right of the screen, with the code's last digits and the notice's ×. It doesn't scroll, and neither a tap, a swipe nor waiting removes it. It stays through the friend's round, and with the page scrolled to its end it covers all of "Cast the plan" but 12 pixels at the left. A tap on the button's middle does nothing. A reload would lose the afternoon.
- At that size the × is off the screen from 9 spells, and the code is cut from 10. At 1280 by 800, both happen with 13.

**2. A plan is cast in another order than the screen shows, if a step is still held by the keys.**

- Input: open `?day=wednesday&seed=0`, and watch. Write: unwind the wool, snuff the candle, put the candle in the box, shut the box, open the box. On the handle of "Open the box", press Space, Up, Up. The rows now read unwind, snuff, open, put, shut, which wins, though they keep their old numbers. Click "Cast the plan".
- Right: the order that shows is cast, and earns three stars, as it does after one more Space. Or else nothing is cast until the step is put down, as a maker's list can't be passed on until then. A first try can't be had again, so it shouldn't be spent on an order that wasn't showing.
- Seen: the old order is cast, with no warning. Steps 3 and 4 are blocked, and the verdict is "Not quite: 2 things aren't as they were." Mending it to the order that had been showing earns one star.

**3. A screen reader is told that a refused move was made.**

- Input: make an afternoon and start the clock. Open the basket, put the wool in the basket, and shut the basket. On the handle of spell 2, press Space, Up, Space.
- Right: nothing says that the spell has moved. README.md says that such a move is refused and changes nothing.
- Seen: the spell stays second, and the caption says "That would block spell 2: “The basket is shut.”" But the list's live region says "Dropped Put the wool in the basket, 1 of 3 in Your afternoon."

### For the owner to decide

- **Should a day's link be checked for damage, as a made one is?** `?day=sunday&seed=123456` with its last digit lost opens a different Sunday, so two friends would compare different afternoons without knowing. With a full stop after it, it opens the first screen with no message.
- **Should a swipe that starts on a handle move the spell at once?** On a phone the handles make a strip 44 pixels wide down the list's left. A swipe there moved spell 2 to fifth, where a swipe anywhere else scrolls. The plan has the same kind of handle.
