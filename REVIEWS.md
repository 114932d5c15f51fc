# Reviews

## 2027-01-08, at 74d9718

### Bugs, worst first

**1. A double click on Start over, and then Space, wipes the player's setting.**
- Input: in a window of 1366 by 768, open `?kiln=1&commission=1&set=1_0_0_29.2_0_-400_0.3_500_0_2`. Click
  **Light the kiln**, double-click **Start over**, and press Space. It's the same at 1366 by 650 and 1536 by 730,
  but not at 1280 by 800.
- Right answer: the kiln lights with the same setting. README.md says that starting over keeps the setting, the
  page shows "Light the kiln, Space", and no other control looks focused.
- What it did: the kiln stayed unlit, every pot went back, and the address became `?kiln=1&commission=1`. The history
  has no step with the setting, so Back can't recover it.

**2. Q and E don't turn a pot that was picked from the list.**
- Input: open `?kiln=1&commission=1`, pick Amber Jar from the list, and press E or Q.
- Right answer: the jar turns one strip. README.md says "pick it from the list, and press the buttons beside the
  list, or Q and E", and the page says "Q and E turn it."
- What it did: nothing. It still said "The amber jar is in its own place." The buttons beside the list do turn it.
  After such a pick H shows no hints either, and R chooses the rust gourd.

**3. A refused move takes away a bad link and its message.** This one is slight.
- Input: open `?kiln=1&commission=1&set=2_0_0_4.x`, click the amber jar, press ← 40 times, and press Enter.
- Right answer: the message and the address stay. README.md says that they "stay until you set a pot", and that a
  refused move changes nothing.
- What it did: it said "The amber jar stays where it was: too near the wall.", and dropped both.

### For the owner to decide

These are known gaps or look deliberate, but each could cost a player something.

- **Put all back** and **Set it as the potter does** replace a setting at one press, and nothing brings it back.
- The address lags by about half a second after some 50 quick changes. After 56 presses of E at seven a second, a
  reload at once gave the turn before the last, and so did Back and then Forward. Kiln after and the switch kept it.
- A firing that would fill a commission earns nothing, with no warning, if it's left unopened with salt to spare.
  That's every firing that beats par. I threw at both rings in kiln 1, waited and pressed R: "Not filled yet".
- The potter's rings can need the very tick. Of kilns 1 to 1,499, 49 aren't filled if all the throws are one tick
  early, or if all are one tick late. Kilns 267, 295, 483, 665, 849 and 1,480 fail both ways.
- A link to a kiln that doesn't exist, such as `?kiln=1000000&commission=1`, gives kiln 1 without a word.
- With the browser's storage full, the page says that a score couldn't be saved, and a reload loses it.
- One bad score in the text that earlier versions saved hides all the others in it, without a word.

### What I tried

I drove the built page in Chromium by mouse, keys and touch, from 320 by 568 to 1920 by 1080. I used no other browser
and no screen reader. Apart from the above, these found nothing:

- Odd links: signs, leading zeros, huge numbers, escapes, stray separators, a second `set` and a fragment.
- Some 2,600 random steps, with keys pressed in mid-drag and with Back and Forward. Nothing panicked, and each of 64
  reloads gave the setting that had been shown.
- Shaky clicks on a moved pot, a fill seen from a second tab, and a page that the browser brought back from memory.
- Kilns 1 to 1,499, in a native build of the rules. In each, the potter's setting and rings fill the commission, and
  the potter's throws earn the potter's scores in the plain kiln. Four of the slower ones loaded in the page within
  three seconds, with the same par.
