# Tracks of a Shy Snake

Care for a sidewinder that you almost never see, by reading the marks that it leaves overnight. It's a web page that draws on a 2D canvas, written in Stet. Stet's pages are experimental, and this one has been tried only in Chromium.

    stet run --watch    # serves the page, and needs Node 22.15 or later
    stet test --scripts # the page tests and the scripts in test/ need Chromium
    stet prove

## How to play

1. **Read the sand.** Pick a mark to put the lens on it, or follow the trail, and look it up in the field guide. Escape puts the lens away. One sign is a passing mood, and two of a kind are a need.
2. **Write down a guess,** with a note if you like. You're told how the night went, but not what was wrong.
3. **Rearrange and rake.** Drag things, or select one and use the arrow keys. Delete puts it away, and Escape lets go. Drag over the sand to rake it, or press Rake and use the arrow keys, with Shift held to pull it. Mind tonight's weather and moon.
4. **Leave for the night.** Your raking stays under the new tracks, and the rest of the sand is leveled, unless you keep the tracks.

Escape works wherever you are on the page, though it only closes "Start over?" while that's open. The arrows, Shift and Delete still work on a selected thing or the rake after you've used any control under the sand or on the afternoon's page. The notebook's tabs, the field guide, the journal, the guess and its note keep those keys for themselves.

A night with no unmet need earns 2 trust, or 1 if a mouse was left uneaten, or none if the moss was out and the snake wasn't shedding. A night with several costs 1. Your guess doesn't count. At 6, the snake comes out at dusk while you watch, the journal shows the truth and a replay of each night that you've read, and trust starts again from 0. The snake can't die, and the game has no end. It's saved in the browser, and so is a half written guess.

A save that can't be read is set aside in the browser's store, and the page says so. Starting over erases that too, with the game and any half written guess.

On a touch screen the whole enclosure fits, even on a phone that's on its side. However the page is scrolled, there's a strip at least 44 pixels across where a swipe only scrolls. If you've pinched the page larger, two fingers move it or pinch it back, even on the sand.

Several tabs share one game. When a night passes in one, the others close whatever they had open. If a tab has slept through another's moves, its next move only brings it up to date.

### Keeping the tracks

**Keep these tracks tonight** starts each afternoon unticked, and you can change it until you leave. It's saved with the game, and an older game has it too. If it's ticked when you leave, nothing is leveled. The night begins on last night's raking, last night's tracks and today's raking, in that order, and so do its glimpse and its replay. That never changes what the snake does, or the trust that the night earns.

In the morning, the lens finds the marks of both nights, and says which are from the night before last. The trail takes those first. An older mark still needs ten prints that show past today's raking, the new tracks and the things as they now stand. A skin that you've collected leaves only its **Imprint**, which is a mark like any other.

The sand holds only two nights' tracks. So on the next afternoon the box is disabled, that evening the sand is leveled, and the box is back the afternoon after.

### Shedding

A shed begins the night after the snake's second, third or fourth meal since the last shed. The three are equally likely, and the draw is saved with that night. It lasts four nights, and nothing announces it. A game from before there were sheds starts counting meals with its next night.

- The snake stays as full as that meal left it. It never eats, and a mouse that's left out has its usual cost.
- Where it would make even strides, it makes **Halting strides**, until the skin is off.
- It needs **Damp** from each dusk until it has soaked that night, even once the skin is off. Any other pressing need comes first, apart from one that it has just failed to meet.
- If the **Damp moss** is near cover, as a mouse has to be, it soaks there and leaves a **Curl**. Otherwise it makes Damp's sign, a **Scrape**.

You own one moss. It never dries, and gives no cover, warmth or coolness. Outside a shed it bothers the snake, wherever it lies.

As its last errand on the fourth night, the snake works its skin off on bare sand. The skin is *whole* if it soaked on at least three of the four nights, and otherwise *tattered*. It lies where the body lay until you write your guess, and then goes to the collection at the top of the journal, even while that entry is sealed. It's no obstacle and hides no mark, and the lens always finds it. Starting over empties the collection.

Glimpses and replays show the snake as it was at that moment. It's dull and milky-eyed from a shed's first dusk until the skin is off, and each whole skin adds a segment to its rattle, up to six more than it began with.

### The journal's verdicts

A need is *unmet* if the snake made its sign twice or more. It's also *hidden* if the lens can find fewer than two of those signs in the morning. The lens finds a mark while at least ten of its prints show. Water, food or damp is *crowded out* if it isn't unmet, but was pressing at every step from dusk to dawn. All three go by that night's own signs. A need *lingers* if it isn't unmet, but the lens finds its sign twice when the kept tracks are counted too.

- A guess of a need is well read if that need was unmet, hidden or not, was crowded out, or lingers.
- A guess of Nothing is well read if every unmet need was hidden, or there was none.
- Any other guess is misread.

An open entry then names the unmet needs, the hidden ones and those that were crowded out, or says "It needed nothing." if there were none. It names any that linger after that. For a night of a shed, it ends with "It was shedding." Hidden, crowded out and lingering needs make no difference to trust, glimpses or the afternoon's news. An entry keeps the verdict that it was saved with, so older ones take no account of hidden or crowded out needs.

## Limits

- **Heat doesn't change the snake's route.** Cold makes it take shorter ways. Heat changes only where it goes, and it doesn't mind the warmth of the sand on the way.
- **A build from before there were sheds can't read a newer game.** It says so and starts a new one, so reload any tab that's still open on it before playing there.
- **A build from before tracks could be kept forgets them.** It opens a newer game, but its next save levels every kept night, and calls a guess of a lingering need misread. Trust is unharmed.
- **The browser's store is small.** Its 5 MB hold about 9,000 nights, or 450 if each is raked all over, whichever build began the game. After that the page says that it can't save, and only starting over makes room. A browser that's killed may also lose its last minute.

## The rules that it keeps

The rules are in site/src/rules/, the drawing is in site/src/paint/, and the state and views are in site/src/.

Three gaps apply to every rule below:
- No proof covers what's drawn, or which night the page asks for. Page tests read back the words, the figures and some of the pixels.
- The proofs are about nights that get worked out to the end. It's only tested that every night does.
- It's only tested that the lens finds the marks that show. The proofs about the trail and the verdicts take whatever it finds, and would hold if it missed every track.

Distances are in *grains*: the snake is 144 long, and the enclosure 1,280 wide. Its body has 25 *joints*, and a *print* is what one of them leaves in the sand. A *step* is one stride or one part of a pause, and takes 12 *ticks* of a replay. An *evening* is what's saved about a night: the things, the raking, the sky, the snake and the night's luck.

**Every track comes from the snake's real movement** (motion.stet, night.stet).
- Proved: both ends of every print are places where the body lay on the ground at that moment. A joint leaves a print when it comes down on sand, and at no other time, with the width, depth and texture of what the snake was doing. No joint slides. Sand that no mark covers is level.
- Checked at run time, on every night: no joint is thrown as far as 216 grains in one step. A night that broke this would panic, and not be shown. It isn't proved, because the prover can't follow the sines that make a pose.
- Proved from that check: the trail has no gaps. Every joint comes down in every step, and leaves a print there unless it stayed put or is on a stone or the dish. None moves more than 27 grains across or down in one tick.
- Tested: the middle of the body goes no further in a step than its stride, and never more than 70 grains. Also which places are sand, and that each print appears under the snake in the frame in which it's made. The painter rounds the body's corners a little.

**Later marks always cover earlier ones** (sand.stet, night.stet).
- Proved: any kept sand is at the bottom, then that evening's raking, and then the night's prints in order of time. As a night goes on, marks are only added on top. Each grain has the height that the last mark to cover it gave it, however a replay is wound back and forth. No grain changes outside the area that the painter is told to redraw, and winding back reworks only the grains round the marks that it takes away.
- Tested: a mark's shape, the order of the rake's own marks, that the afternoon's raking covers the tracks, and the margin that's redrawn for shadows.

**The snake chooses a route by its temperature, its needs and nearby cover** (vitals.stet, errand.stet, route.stet, prowl.stet).
- Proved, of what it plans: it turns to its most urgent pressing need, apart from one that it has given up on, and to damp only when it has no other. It never plans to make the sign of a different need. It plans to drink exactly when it has turned to water and the dish has some. The same goes for eating, if it's warm enough, isn't shedding and the mouse is near cover, and for soaking, if the moss is near cover.
- Only tested, on whole nights: that it does what it planned, and gives up on a need that it has just failed to meet. So it isn't proved that a sign in the sand means that the snake had that need. That includes Burrows, which it digs on the way and doesn't plan. Nor is it proved that its strides show its cold or its fear.
- Proved, of its route: it picks each one by how it feels at that moment and by that night's moon, and heads for each stop in turn. It always considers the straight way, and every route ends at its goal. It never takes a longer route unless that has less open ground, or a more open one unless that's shorter. With all else equal, being colder never makes it pick a longer one, and more fear or moonlight never a more open one.
- Tested: that cold, thirst and hunger really do make it cut across, and that fear and moonlight send it round by one or two pieces of cover. It finds the warmth of sunny stones and the shade of bark, in random enclosures. Also how urgent each need is, how its feelings change, what counts as warm or covered, where each need sends it, how routes are measured, and that the body gets to the stops.

**A replay shows exactly the night that made the tracks** (night.stet, game.stet). One function works out the morning, the glimpse and the replay from the saved evening, and from the one before it if the tracks were kept.
- Proved: leaving adds one evening, with today's things, raking and sky, and last night's snake a day later. Adding, moving, filling or putting away a thing changes only that thing. Guessing, tending and leaving never change a past evening or guess, or take away a replay that you've earned. A replay is given that night's own evening. At each moment it has just the prints made so far, and at its end it has them all.
- Proved: the mouse goes one step after the head comes down to feed, and no sooner. The water drops at dawn, no other thing changes, and the morning finds the things as the replay leaves them. Start over acts only after you've confirmed it, though no claim stops other code in keeper.stet from replacing the save.
- Tested: what a day does to the snake, and that its head is on the mouse when that goes. A night is the same after it's saved and loaded, and the glimpse is of the night that's beginning. A replay's last frame matches the morning's pixels along a line across the trails, on a level night, a raked one and a kept one. Two tabs can tend the same game.
- Changing how the snake behaves would change saved nights too. So each evening records the *edition* of its habits, and a change needs a new one (edition.stet). Tests pin the first night, 288 others in each edition and 288 nights of a shed, under every sky and with everything that the snake does (saved_nights.tests). A change that alters none of those could still alter a rare night.

**Good care earns a glimpse** (game.stet, night.stet, glimpse.stet).
- Proved: the journal records your guess and note beside last night's unmet needs, which are those whose sign the snake made twice or more. Trust changes as How to play says, whatever the guess. Leaving with full trust brings a glimpse, opens the replays and sets trust to 0, and leaving with less does none of that. No night can be replayed before it has been read. A glimpse ends with the whole body lying in a pause, though it's only tested that each night has such a pause.
- Tested: that leaving a thing out makes its sign appear; that one good arrangement earns glimpses in all weathers, and neglect never does; and that unmet needs can be read from the sand, in a sample of nights. The snake steers round its own hollows, but now and then a later track wipes one out.

**A fair reading is never called a misreading** (game.stet, clue.stet, night.stet, ../words.stet).
- Proved: a new entry records just the needs that were hidden, crowded out or lingering, and has the verdict given above. A guess of a need is well read if the lens finds its sign twice, and Nothing is well read if the lens finds no sign twice. Both hold whether or not you count the kept marks. An entry never says "It needed nothing." after a thirst, a hunger or an itch that lasted all night, and it ends with "It was shedding." after a night of a shed.
- Tested: which marks the lens finds, against a plain search and at the limit of ten prints. Also the rest of an entry's words, the count of nights read right, that a sealed entry gives nothing away, and that an older game keeps its trust, verdicts and count.

**Keeping the tracks changes nothing for the snake, or for trust** (game.stet, night.stet, clue.stet).
- Proved: with the same care and the same luck, the snake's moves, the things, trust and glimpses are the same whether or not you tick the box, night after night. The luck is drawn as you leave, so two real games will still differ. The box can be changed all afternoon, unless last night's sand was kept, and leaving unticks it. The sand never holds more than two nights' tracks.
- Proved: a night begins on every mark of the morning before if the box was ticked, and on none otherwise. With no kept tracks, the lens finds no older mark and no need lingers. The trail has the older night's marks first and each night's in order, and never offers a collected skin.
- Tested: which older marks the lens finds, against a plain search, and that last night's are the same as on level sand. Also that the morning, the glimpse and the replay draw the kept sand, that no board sweeps it, and that an older game has the box.

**Every shed leaves exactly one skin** (shed.stet, prowl.stet, night.stet, game.stet).
- Proved: a shed begins only after a second, third or fourth meal, and always by the fourth. Meals from before there were sheds don't count. It lasts four nights, in which the snake never eats and gets no hungrier. Halting strides, Scrapes and Curls are made on no other night.
- Proved: the fourth night leaves a skin, and no other does. Every joint of the body lay on the ground in the skin's place at the moment that it came off. It's whole exactly when the snake soaked on three of the nights or more. The guess records it, and the collection has each recorded skin once, with its night. The next night's rattle has one more segment after a whole skin, up to six, and is otherwise the same.
- Tested: that the three starts are equally likely; that a shedding snake does make its marks, and no even strides until the skin is off; that there's always bare sand for the skin, and that it lies there; that the lens finds it, and the marks round it; and when a replay shows the skin, the dull snake and the longer rattle. As with any mark, a later track wipes out about one Curl in 500.

**On any screen, every control can be reached without changing the enclosure** (../../style.css).
- Only tested, in Chromium's touch emulation and not on a real phone: the enclosure fits 42 screens, and a swipe 44 pixels from the edge scrolls each one and changes nothing. test/zoom.mjs pinches back out of a screen that's all sand.

**An older game has as much room as a new one, and starting over erases all of it** (../keeper.stet).
- Only tested: after a move, each of three older games leaves the same store as it would if it had been begun today, and starting over leaves only a new game. test/room.mjs plays a game of 232 raked nights in Chromium's real store.

**A restart of the browser's graphics changes nothing that you see** (../enclosure.stet, ../paint/shapes.stet).
- Only tested: test/graphics.mjs restarts Chromium's graphics at each moment of a day and in a paused replay, and every picture comes back pixel for pixel.

**Every mark that the lens can name is in the field guide,** apart from the skins (clue.stet, ../guide.stet).
- Proved: the lens names only strides and pauses.
- Tested: the guide has one entry for each of those, with its picture.

## Stet's parts

The page uses the look, icons, tabs, dialog and shortcuts. It leaves out extra/zoomable, because dragging and the arrow keys already rake and move things, and the close view has to follow the snake. News stays in the notebook and every button but the arrows and Play has words, so there are no toasts or tooltips.
