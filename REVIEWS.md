# Reviews

## 2027-01-08, at 4a5f4ce

**Tried.** 4,500 nights of random care, a third of them on kept sand, with no panic, and each game the same once saved. In Chromium: a kept night through its lens, glimpse and replay; the box ticked five times and Leave pressed three; two tabs leaving at once, a frozen tab and the Back button; odd text in a note; a save cut short; a full store; an 8,000-night journal, which opens in 5 s; a phone's screen; and saves passed to and from the builds at 6f64c0c (before kept tracks) and fe9c8f6 (before sheds).

### Bugs, worst first

**1. A game from the last build takes up twice its room, so saving can stop at half the size that README.md gives.**
- Input: a game that 6f64c0c saved on afternoon 231, with each night raked all over. That's 2.6 MB. I made it from golden/before_keeping.json, by repeating its second night with a stroke of 600 spots. Open it in this build, and play three more days, raking all over on each.
- Right answer: it's saved, since README.md says that the store holds 450 such nights. 6f64c0c saves the same three days, and reloads on afternoon 234.
- What happened: on the second day the page said "Your changes couldn't be saved on this device." A reload went back from afternoon 234 to 232. From the first move on, the browser's store also held the whole old game, as `shy-snake.replaced`.
- Starting over doesn't free that room. After "Erase it all" and another night, the 2.6 MB copy was still there, with the journal that was to be erased. The two-night golden/before_keeping.json gets such a copy too, as soon as the box is ticked. A game begun in this build got none.

**2. Escape doesn't put the lens away once you've turned to the field guide.** This is a small one.
- Input: in a new game, press "Follow the trail", then the "Field guide" tab or the "field guide" link, and then Escape.
- Right answer: the lens goes. Step 1 of How to play gives just this order.
- What happened: the lens stayed, on "Even strides, mark 1 of 15". Escape works while the focus is on the sand or its buttons.

### For the owner to decide

README.md already gives all of these but the last. I saw each happen.
- **A move in a build from before sheds replaces the game.** That build warns that the save can't be read, and one guess there turned an 11-night game into a new one. This build then opens the new one without a word. The old text is still in the store, as `shy-snake.unread`, but the page has no way to get it back.
- **A move in a build from before kept tracks changes past nights, with no warning.** One pull of the rake there leveled a kept night and dropped its lingering need, which makes a well read guess a misreading. That night's replay then lacks the kept sand that was read.
- **A full store loses play.** The page says that it can't save and lets the game go on, and a reload loses all that came after. The only cure is to erase the journal.
- **Heat doesn't change the route,** though SPEC.md says that temperature does. The snake took the same way at 26, 32 and 40 °C, and a shorter one at 22 °C.
- **A guess that goes by kept tracks is well read,** which is README.md's open question. It comes up often: a need lingered after 377 of 1,478 kept nights.
- **The lens can name an Imprint, but the field guide has no entry for one.** Keep the tracks after a skin has come off to see it.

## 2027-01-08, at a8eb078

The code is as the review above found it, so its two bugs are still open.

**Tried.** 8,000 nights with the things packed together or lined up along the glass, a third of them in a shed. None panicked, and the snake never wanted for water, warmth or damp with what the field guide asks for. In Chromium: 16 days of raking, undoing and keeping, with a shed and two glimpses, where each morning matched its reload and its replay's last frame over the whole canvas; a double click on "Write it down" at ten screen sizes, and on "Put away"; a drag that leaves the canvas; a note typed through an input method; a browser that blocks storage; two rakings of 5,000 spots on kept sand; a key's pull of the rake in a game of 400 raked nights, which takes 0.3 s; a phone on its side; and a restart of the browser's graphics. The phone was Chromium's touch emulation, and not a real one.

### Bugs, worst first

**1. On a phone that's on its side, pressing Add leaves you stuck on the sand.**
- Input: a new game on a touch screen of 844 × 390. Write a guess, press Add beside Warm stone, and then swipe up to get back to the notebook.
- Right answer: you can get back to the notebook and "Leave for the night", since the afternoon's page is meant to fit a phone.
- What happened: Add scrolled the page until the sand filled the screen from top to bottom, with no button in sight. No swipe on it scrolled. Each one raked the sand or dragged the new stone, and was saved, with "Undo raking" out of reach. So did a swipe with two fingers, and one in the margin, 5 pixels from the screen's edge. I got out only by swiping 1 pixel from the edge, turning the phone upright or reloading. It's just as stuck at 667 × 375, 915 × 412 and 932 × 430.

**2. After the browser restarts its graphics, the enclosure is drawn wrong until you reload.**
- Input: open golden/before_keeping.json at 1440 × 800, with two device pixels to each. Restart Chromium's graphics process, as a driver reset does. I used DevTools' `Browser.crashGpuProcess`. Then play two more nights.
- Right answer: the enclosure comes back as it was, or the page says to reload. The browser gives the canvas back, and sends it `contextrestored`.
- What happened: on morning 4, the stone, the brush, the shelters, the dish and the ledge were all invisible. The sand was drawn at about 70% of its size in the top left corner, with bits of the leveling board left beside it. The same restart on a new game's first morning left an empty brown frame, under "Pick any mark for a closer look". The page said nothing either time. The save was unharmed, and a reload put the picture right.

**3. The keys stop working on a selected thing once you've pressed Fill.** This is a small one, like bug 2 above.
- Input: on afternoon 1, click the stone, press Fill, and then press Down or Escape.
- Right answer: the stone moves, or is let go, as step 3 of How to play says.
- What happened: neither key did anything, though the stone was still selected. They work while the focus is on the sand or its buttons.

### For the owner to decide

- **A snake that itched all night can be said to have had "an easy night", and gain trust.** README.md says that a crowded out need makes no difference to trust or the news. But the afternoon says "It had an easy night", and the entry then says "It was itchy all night". In 18 of about 2,700 nights of a shed, the snake never soaked and yet had no unmet need.
