# Tracks of a Shy Snake

This is a quiet game about caring for a sidewinder that you almost never see. Each morning you read the marks that it left in the sand, guess what it needs, and rearrange its enclosure. Good care earns its trust, and trust earns a glimpse of it. The snake can't die, and the game has no end.

It's a web page that draws on a 2D canvas, written in Stet. To play, run this with Node 22.15 or later, and open http://127.0.0.1:8080.

    stet run --watch

## Your first day

Every game begins on the same morning.

1. Press **Follow the trail** four times. The lens shows "Tight spiral", mark 4 of 15, and there are two more further on.
2. Open the **Field guide**. It says that a spiral means "Cold, with nowhere to warm up." The only stone is in the shade of a bush.
3. Go back to **Today**, choose **Warmth**, and press **Write it down**. The page says "Something was amiss, and it's no bolder today."
4. Press **Add** beside Warm stone. The caption says "It gets the sun all day here, and will stay warm all night."
5. Press **Leave for the night**, and wait for Morning 2. No sign of want repeats on the new trail.
6. Choose **Nothing**, and press **Write it down**. The page says "It had an easy night, and trusts you more." The meter reads "Trust 2 of 6".

## How to play

1. **Read the sand.** Pick a mark to put the lens on it, or follow the trail, and look it up in the field guide. One sign is a passing mood. If the snake made a need's sign twice or more, that need was *unmet*.
2. **Write down a guess,** with a note if you like. You're told how the night went, but not what was wrong.
3. **Rearrange and rake.** Drag a thing to move it, and drag over the sand to rake it. Mind tonight's weather and moon.
4. **Leave for the night.** Your raking stays under the new tracks, and the rest of the sand is leveled.

The arrow keys move a selected thing, and Delete puts it away. After you press Rake they move the rake, and pull it while Shift is held. These keys work anywhere but in the notebook's tabs, the field guide, the journal, the guess and its note. Escape puts the lens away or lets go, wherever you are, though it only closes "Start over?" while that's open.

On a touch screen the whole enclosure fits, and there's always a strip at least 44 pixels across where a swipe only scrolls. If you've pinched the page larger, two fingers move it or pinch it back, even on the sand.

### Trust

Trust runs from 0 to 6. Only the night moves it, and your guess doesn't count.

| The night had | Trust |
|-|-|
| no unmet need | +2 |
| no unmet need, but a mouse was left uneaten | +1 |
| no unmet need, but the moss was out and the snake wasn't shedding, mouse or no mouse | 0 |
| one unmet need | 0 |
| several unmet needs | −1 |

When you leave with 6, the snake comes out at dusk while you watch. The journal then opens each night that you've read, with its verdict and a replay, and trust starts again from 0.

### Keeping the tracks

If you tick **Keep these tracks tonight**, nothing is leveled. The night, its glimpse and its replay begin on last night's raking, last night's tracks and today's raking, in that order. The box starts each afternoon unticked, and you can change it until you leave. The sand holds only two nights' tracks, so the box is disabled on the afternoon after a kept night.

In the morning, the lens finds the marks of both nights. It says which are from the night before last, and the trail takes those first. A skin that you've collected leaves only its **Imprint**, which is a mark like any other.

### Shedding

A shed begins the night after the snake's second, third or fourth meal since the last shed. The three are equally likely, and a reload doesn't change the draw. A shed lasts four nights, and nothing announces it.

- The snake stays as full as that meal left it, and never eats.
- Where it would make even strides, it makes **Halting strides**, until the skin is off.
- It needs **Damp** from each dusk until it has soaked that night, even once the skin is off.
- If the **Damp moss** is near cover, it soaks there and leaves a **Curl**. Otherwise it makes Damp's sign, a **Scrape**. Your one moss never dries, and gives no cover, warmth or coolness.

As its last errand on the fourth night, the snake works its skin off on bare sand. The skin is *whole* if it soaked on at least three of the nights, and otherwise *tattered*. It's no obstacle and hides no mark, and the lens always finds it. Writing your guess moves it to the collection at the top of the journal, even while that entry is sealed.

In glimpses and replays, the snake is dull and milky-eyed from a shed's first dusk until the skin is off. Each whole skin adds a segment to its rattle, up to six more than it began with.

### The journal's verdicts

The lens finds a mark while at least ten of its prints show past later marks and the things as they now stand. The sand can mislead you in three ways, and the verdicts allow for each.

- An unmet need is *hidden* if the lens finds fewer than two of that night's signs.
- Water, food or damp is *crowded out* if it isn't unmet, but was pressing at every step from dusk to dawn.
- A need *lingers* if it isn't unmet, but the lens finds its sign twice when the kept tracks are counted too.

A guess of a need is well read if that need was unmet, was crowded out or lingers. A guess of Nothing is well read if every unmet need was hidden, or there was none. Any other guess is misread.

An open entry names the unmet, hidden and crowded out needs, or says "It needed nothing." if there were none. It then names any that linger, and ends with "It was shedding." for a night of a shed. The afternoon's news goes by the table under Trust, so it can call a night easy though a need was crowded out.

### Saving

The game is saved in the browser after every move, and so is a half written guess. A save that can't be read is set aside, and the page says so. **Start over**, in the journal, asks first and then erases all of that, skins included.

Several tabs share one game. When a night passes in one, the others close whatever they had open. If a tab has slept through another's moves, its next move only brings it up to date.

In a game from an older build, each entry keeps the verdict that it was saved with. One from before there were sheds starts counting meals with its next night.

## Limits

- **It has been tried only in Chromium,** and Stet's pages are experimental.
- **The browser's store is small.** Its 5 MB hold about 9,000 nights, or 450 if each is raked all over. After that the page says that it can't save, and only starting over makes room. A browser that's killed may also lose its last minute.
- **Heat doesn't change the snake's route,** though cold makes it take shorter ways. Heat changes only where it goes.
- **Reload any tab that's still open on an older build.** A build from before sheds can't read a newer game, so it says so and starts a new one. A build from before kept tracks opens the game, but its next save levels every kept night and calls a guess of a lingering need misread. Trust is unharmed.

## The rules that must always hold

Each rule is in bold, with what's proved of it and what's only tested. The proofs have three gaps in common.

- None covers what's drawn, or which night the page asks for. Page tests read back the words, the figures and some of the pixels.
- They're about nights that get worked out to the end. It's only tested that every night does.
- They take whatever marks the lens finds, and would hold if it missed every track. That it finds the right ones is tested against a plain search, on level and kept sand.

Distances are in *grains*: the snake is 144 long, and the enclosure is 1,280 wide. The body has 25 *joints*, and a *print* is what one leaves in the sand. A *step* is one stride or one part of a pause, and takes 12 *ticks* of a replay. An *evening* is what's saved about a night: the things, the raking, the sky, the snake and the luck.

**1. Every track comes from the snake's real movement** (motion.stet, night.stet).
- It's proved that a joint leaves a print exactly when it comes down on sand, with the width, depth and texture of what the snake was doing. Both ends of a print are places where the body lay at that moment. No joint slides, and sand that no mark covers is level.
- It's checked on every night that no joint is thrown as far as 216 grains in a step, since the prover can't follow the sines that make a pose. A night that broke this would panic. From that check it's proved that the trail has no gaps: every joint comes down in every step, and none moves more than 27 grains across or down in a tick.
- Only tests show which places are sand, that the body's middle goes no further in a step than its stride, which is at most 70 grains, and that each print appears under the snake as it's made. The painter rounds the body's corners a little.

**2. Later marks always cover earlier ones** (sand.stet, night.stet).
- It's proved that any kept sand lies at the bottom, then the evening's raking, and then the prints in order of time. Each grain has the height that the last mark to cover it gave it, however a replay is wound. No grain changes outside the area that's redrawn, and winding back reworks only the grains round the marks that go.
- Only tests cover a mark's shape, the order of the rake's own marks, the afternoon's raking over the tracks, and the margin that's redrawn for shadows.

**3. The snake chooses a route by its temperature, its needs and nearby cover** (vitals.stet, errand.stet, route.stet, prowl.stet).
- It's proved that it turns to its most urgent pressing need, apart from one that it has given up on, and to damp only when it has no other. It never plans the sign of a different need. It then plans to drink exactly when the dish has water, to eat exactly when it's warm enough, isn't shedding and the mouse is near cover, and to soak exactly when the moss is near cover.
- It's proved that it picks each route by how it feels and by that night's moon, always considers the straight way, and heads for each stop in turn up to its goal. It never takes a longer route unless that has less open ground, or a more open one unless that's shorter. With all else equal, cold never makes it pick a longer one, nor fear or moonlight a more open one.
- It's only tested that it does what it planned, gives up on a need that it has just failed to meet, and shows its cold or fear in its strides. So it isn't proved that a sign means that the snake had that need, and Burrows aren't planned at all.
- Only tests show that cold, thirst and hunger make it cut across, that fear and moonlight send it round by cover, and that it finds sunny stones and the shade of bark. They also cover how its feelings change, what counts as warm or covered, and how routes are measured.

**4. A replay shows exactly the night that made the tracks** (night.stet, game.stet).
- It's proved that leaving adds one evening, with today's things, raking and sky, and last night's snake a day later. A chore changes only the thing that it names. No move changes a past evening or guess, or takes away a replay.
- It's proved that a replay is given that night's own evening and any kept one, and has just the prints made so far. The mouse goes one step after the head comes down to feed, the water drops at dawn, no other thing changes, and the morning finds the things as the replay leaves them.
- Only tests show what a day does to the snake, that its head is on the mouse when that goes, that a night is the same once it's saved, and that a glimpse is of the night that's beginning. They match a replay's last frame with the morning's pixels, on level, raked and kept sand.
- Changing how the snake behaves would change saved nights too. So each evening records the *edition* of its habits, and a change needs a new one (edition.stet). Tests pin the first night, 288 others in each edition and 288 nights of a shed. A change that alters none of those could still alter a rare night.

**5. Good care earns a glimpse** (game.stet, glimpse.stet).
- It's proved that trust, glimpses and replays go as Trust says above, and that no night can be replayed before it has been read. A glimpse ends with the whole body lying in a pause.
- Only tests show that each night has such a pause, that leaving a thing out makes its sign appear, and that one good arrangement earns glimpses in all weathers while neglect never does. Unmet needs can be read from the sand in a sample of nights, though now and then a later track wipes a sign out.

**6. A fair reading is never called a misreading** (entry.stet, clue.stet, words.stet).
- It's proved that a new entry has your guess and note, just the needs that were unmet, hidden, crowded out or lingering, and the verdict given above. So whoever goes by the lens has read the night well, whether or not they count the kept marks. An entry never says "It needed nothing." after a thirst, a hunger or an itch that lasted all night, and always tells of a shed.
- Only tests cover the rest of an entry's words, the count of nights read right, that a sealed entry gives nothing away, and that an older game keeps its trust and verdicts.

**7. Keeping the tracks changes nothing for the snake, or for trust** (game.stet, night.stet, clue.stet).
- It's proved that with the same care and the same luck, the snake's moves, the things, trust and glimpses are the same whether or not you tick the box, night after night. The luck is drawn as you leave, so two real games will still differ.
- It's proved that the box, the kept sand and the trail's order are as Keeping the tracks says, and that the lens never offers a collected skin. With no kept tracks, it finds no older mark and no need lingers.
- Only tests show that last night's marks are found just as on level sand, that the kept sand is drawn, and that no board sweeps it.

**8. Every shed leaves exactly one skin** (shed.stet, prowl.stet, night.stet, game.stet).
- It's proved that a shed begins only after a second, third or fourth meal, and always by the fourth, counting none from before there were sheds. It lasts four nights without food or growing hunger. Halting strides, Scrapes and Curls are made on no other night.
- It's proved that only the fourth night leaves a skin, where the whole body lay as it came off. The skin's condition, the collection and the next night's rattle are as Shedding says.
- Only tests show that the three starts are equally likely, that a shedding snake makes its marks, that the skin lies on bare sand where the lens finds it, and when a replay shows it, the dull snake and the longer rattle. A later track wipes out about one Curl in 500.

**9. Every mark that the lens can name is in the field guide,** apart from the skins (clue.stet, guide.stet).
- It's proved that the lens names only strides and pauses. It's only tested that the guide has an entry and a picture for each.

**10. An older game has as much room as a new one, and starting over erases all of it** (housekeeping.stet, keeper.stet).
- It's proved that starting over waits for your yes, though no claim stops other code from replacing the save.
- The rest is only tested, on three older games and with two tabs. test/room.mjs plays a game of 232 raked nights in Chromium's real store.

**11. On any screen, every control can be reached without changing the enclosure** (style.css).
- This is only tested, on 42 screens in Chromium's touch emulation and not on a real phone. test/zoom.mjs pinches back out of a screen that's all sand.

**12. A restart of the browser's graphics changes nothing that you see** (enclosure.stet, shapes.stet).
- This is only tested. test/graphics.mjs restarts Chromium's graphics at each moment of a day and in a paused replay, and compares every pixel.

## Working on it

    stet test --scripts # the page tests and the scripts need Chromium
    stet prove

The state and the views are in site/src/, the rules are in site/src/rules/, and the drawing is in site/src/paint/. Each .tests file is named for its subject, and all that the tests share is in site/src/support/. The scripts in test/ drive Chromium itself.

The page uses Stet's look, icons, tabs, dialog and shortcuts. It leaves out extra/zoomable, because dragging and the arrow keys already rake and move things, and the close view has to follow the snake. News stays in the notebook and every button but the arrows and Play has words, so there are no toasts or tooltips.
