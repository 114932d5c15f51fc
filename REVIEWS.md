# Reviews

## 2027-01-08, at 74d9718

### Bugs, worst first

**1. A double click on Start over, and then Space, wipes the player's setting.**
- Input: in a window of 1366 by 768, open `?kiln=1&commission=1&set=1_0_0_29.2_0_-400_0.3_500_0_2`. Click
  **Light the kiln**, double-click **Start over**, and press Space. It's the same at 1366 by 650 and 1536 by 730,
  but not at 1280 by 800.
- Right answer: the kiln lights with the same setting. README.md says that starting over keeps the setting, the
  page shows "Light the kiln, Space", and no other control looks focused.
- What it did: the kiln stayed unlit, every pot went back, and the address became `?kiln=1&commission=1`. The history
  has no step with the setting, so Back can't recover it.

**2. Q and E don't turn a pot that was picked from the list.**
- Input: open `?kiln=1&commission=1`, pick Amber Jar from the list, and press E or Q.
- Right answer: the jar turns one strip. README.md says "pick it from the list, and press the buttons beside the
  list, or Q and E", and the page says "Q and E turn it."
- What it did: nothing. It still said "The amber jar is in its own place." The buttons beside the list do turn it.
  After such a pick H shows no hints either, and R chooses the rust gourd.

**3. A refused move takes away a bad link and its message.** This one is slight.
- Input: open `?kiln=1&commission=1&set=2_0_0_4.x`, click the amber jar, press ← 40 times, and press Enter.
- Right answer: the message and the address stay. README.md says that they "stay until you set a pot", and that a
  refused move changes nothing.
- What it did: it said "The amber jar stays where it was: too near the wall.", and dropped both.

### For the owner to decide

These are known gaps or look deliberate, but each could cost a player something.

- **Put all back** and **Set it as the potter does** replace a setting at one press, and nothing brings it back.
- The address lags by about half a second after some 50 quick changes. After 56 presses of E at seven a second, a
  reload at once gave the turn before the last, and so did Back and then Forward. Kiln after and the switch kept it.
- A firing that would fill a commission earns nothing, with no warning, if it's left unopened with salt to spare.
  That's every firing that beats par. I threw at both rings in kiln 1, waited and pressed R: "Not filled yet".
- The potter's rings can need the very tick. Of kilns 1 to 1,499, 49 aren't filled if all the throws are one tick
  early, or if all are one tick late. Kilns 267, 295, 483, 665, 849 and 1,480 fail both ways.
- A link to a kiln that doesn't exist, such as `?kiln=1000000&commission=1`, gives kiln 1 without a word.
- With the browser's storage full, the page says that a score couldn't be saved, and a reload loses it.
- One bad score in the text that earlier versions saved hides all the others in it, without a word.

### What I tried

I drove the built page in Chromium by mouse, keys and touch, from 320 by 568 to 1920 by 1080. I used no other browser
and no screen reader. Apart from the above, these found nothing:

- Odd links: signs, leading zeros, huge numbers, escapes, stray separators, a second `set` and a fragment.
- Some 2,600 random steps, with keys pressed in mid-drag and with Back and Forward. Nothing panicked, and each of 64
  reloads gave the setting that had been shown.
- Shaky clicks on a moved pot, a fill seen from a second tab, and a page that the browser brought back from memory.
- Kilns 1 to 1,499, in a native build of the rules. In each, the potter's setting and rings fill the commission, and
  the potter's throws earn the potter's scores in the plain kiln. Four of the slower ones loaded in the page within
  three seconds, with the same par.

## 2027-01-08, a second review, at 7429335

The code is as it was for the review above, so its bugs stand, and aren't repeated here.

### Bugs, worst first

**1. A tap while a commission is being set can wipe that commission's setting.**
- Input: on a touch screen of 390 by 664, open `?kiln=7&commission=1&set=1_0_0_3`, and tap **Kiln after**. Once kiln 8
  is shown, go Back. Half a second later, with "Setting kiln 7…" up over kiln 8, tap **Put all back**.
- Right answer: kiln 7 with the moss bottle turned 3 strips. README.md says that Back gives the commission "set as the
  address says", and that presses do nothing while a kiln is being set. The tap was made on kiln 8's screen.
- What it did: kiln 7 came with no pot turned, and the address became `?kiln=7&commission=1`, in six tries of six.
  **Set it as the potter does** replaced the setting in the same way, also at 390 by 844 and 320 by 568, and no step
  in the history kept the old one. A tap on **Light the kiln** was rightly ignored.
- With a mouse at 1280 by 800, that click is ignored, but the next Space wipes the setting, and doesn't light the kiln.

**2. Pressing a pot that's partly scrolled out of view moves it, by a distance that the player never dragged.**
- Input: on a touch screen of 390 by 664, open `?kiln=7&commission=1`, and scroll to the bottom, where the instructions
  are. Tap the cobalt jar, at (138, 24), with the finger slipping 1 pixel to the right.
- Right answer: the jar is chosen and stays in its own place, as it does for the same tap before scrolling. README.md
  says that a click picks a pot to turn, and that a drag moves it.
- What it did: the page scrolled by 14 pixels, and said "The cobalt jar is 537 back and 31 right." The address gained
  `set=7_31_-537_0`, and one of the two moves was used. A drag of 20 pixels straight to the right also took it 537 back.
- With a mouse at 1366 by 500, scrolled to the bottom, such a click at (575, 11) moved the moss bottle 1,074 back.
  A press with no slip at all moves nothing.

**3. After the browser's graphics restart, the kiln, its pots and the vapor are invisible.**
- Input: open `?kiln=1&commission=1` in a Chromium whose canvases are accelerated, and restart its GPU process, as a
  driver's reset would. I used `--use-angle=swiftshader --enable-unsafe-swiftshader --ignore-gpu-blocklist
  --enable-gpu-rasterization`, and DevTools' `Browser.crashGpuProcess`. Both canvases got `contextrestored`.
- Right answer: the same picture as before, since the game goes on, and is played by looking at it.
- What it did: the wall, floor, flue and all four pots were gone, and only the guides, flames and damper were drawn.
  A scoop then showed as a few specks with no cloud, and a pot came back only once glaze reached it. Neither R nor
  the switch to the plain kiln brought the rest back.

**4. A click on one pot's mouth can choose the pot behind it.** This one is slight.
- Input: at 1366 by 768, open `?kiln=1&commission=1&set=1_1393_3719_0.4_4970_-3903_0`, and click the rust gourd's
  mouth, at (706, 386).
- Right answer: the gourd is chosen. It's the pot under the pointer, and the two don't overlap in the picture.
- What it did: it chose the moss bottle.

### For the owner to decide

- The white arcs can miss a pot altogether, though the page says "A scoop thrown now would land here", and README.md
  calls only the trails rough. In kiln 29 at tick 110 the rust urn has no arc, and that scoop leaves nine of its strips
  Thin. In 300 kilns, some pot with no arc got a strip that was Thin or more at about 3 moments in 100.
- After a click on a pot, Space lifts it and doesn't light the kiln, though the button still says "Space".
- H cancels the move of a pot that's being carried by the keys.
- With a Russian keyboard layout, the key for E turns no pot.

### What I tried

I drove the release build in Chromium, with a mouse, keys and emulated touch. I used no real phone, no other browser
and no screen reader, and didn't run the gate. Apart from the above, these found nothing new:

- Double clicks or taps on Light the kiln, Start over, Open the kiln and Fire it again, at seven sizes.
- A key pressed while a commission is being set, Caps Lock, and a drag that's let go outside the window.
- A seven-pot commission's controls at eleven sizes, as a pot is carried and the remark about it grows.
- A browser killed 0.3 seconds after a fill, storage that's forbidden, and 12,000 saved scores and fills.
- Thirty firings in one tab, which left the count of nodes and listeners as it was, and the heap under 5 MB.
- Kilns 9 to 158, and 150 more spread from 1,500 to 984,900, in a native build of the rules. The potter's way filled
  each. In 20 random settings of each, the link read back the same, and no trail left the wall.
