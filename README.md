# Tracks of a Shy Snake

Care for a sidewinder that you almost never see, by reading the marks that it leaves overnight. It's a web page that draws on a 2D canvas, written in Stet. Stet's pages are experimental, and this one has been tried only in Chromium.

    stet run --watch    # serves the page, and needs Node 22.15 or later
    stet test           # the page tests need Chromium
    stet prove

## How to play

1. **Read the sand.** Pick a mark to put the lens on it, or follow the trail, and look it up in the field guide. One sign is a passing mood, and two of a kind are a need.
2. **Write down a guess,** with a note if you like. You're told how the night went, but not what was wrong.
3. **Rearrange and rake.** Drag things, or select one and use the arrow keys. Delete puts it away, and Escape lets go. Drag over the sand to rake it. Mind tonight's weather and moon.
4. **Leave for the night.** Your raking stays under the new tracks, and the rest of the sand is leveled.

A night with no unmet need earns 2 trust, or 1 if a mouse was left uneaten. A night with several costs 1. Your guess doesn't count. At 6, the snake comes out at dusk while you watch, the journal shows the truth and a replay of each night that you've read, and trust starts again from 0. The snake can't die, and the game has no end. It's saved in the browser.

## The rules that it keeps

The rules are in site/src/rules/, the drawing is in site/src/paint/, and the state and views are in site/src/. No proof covers the drawing or the views. Page tests read back their words, figures and some of their pixels.

**Every track comes from the snake's real movement** (motion.stet, night.stet).
- Proved: both ends of every print are places where the body lay on the ground at that moment. Each joint that comes down on sand leaves a print, and no joint slides. Sand that no mark covers is level.
- Tested: each print appears under the body that's given to the painter, in the frame in which it's made. The painter then rounds the body's corners a little.

**Later marks always cover earlier ones** (sand.stet, night.stet).
- Proved: a night's prints are in order of time, and come after that evening's raking. Each grain has the height that the last mark to cover it gave it, however a replay is wound back and forth.
- Tested: a mark's shape, which part of the picture is redrawn, and that the lens finds only what still shows.

**The snake chooses a route by its temperature, its needs and nearby cover** (vitals.stet, route.stet).
- Proved: its urge is its most urgent pressing need, apart from one that it has just failed to meet. Of the routes that it considers, it never picks one that another beats on length or open ground without losing on the other. With all else equal, being colder never makes it pick a longer one, and being more afraid never a more exposed one.
- Tested: where each urge sends it, finding and measuring the routes, and following one. It considers the straight way, and those through one or two pieces of cover.

**A replay shows exactly the night that made the tracks** (night.stet, game.stet). The morning, the glimpse and the replay are all worked out from one saved evening, by one function.
- Proved: guessing, tending and leaving never change a past evening or guess, and a replay is given that night's own evening. At each moment it has just the prints made so far, and at its end it has them all.
- Tested: a night is the same after it's saved and loaded, and a replay's last frame matches the morning's pixels along a line across the trails.
- Changing how the snake behaves would change saved nights too, so it needs a new storage key. A test pins the first night as a reminder.

**Good care earns a glimpse** (game.stet).
- Proved: until trust is full, it rises after a night that's recorded with no unmet need, and after no other. Leaving with full trust brings a glimpse and opens the replays, and leaving with less doesn't. No night can be replayed before it has been read.
- Tested: finding the unmet needs; that one good arrangement earns glimpses in all weathers, and neglect never does; and that unmet needs can be read from the sand. The snake steers round its own hollows, but now and then a later track wipes one out, as the second rule demands.

## Stet's parts

The page uses the look, icons, tabs, dialog and shortcuts. It leaves out extra/zoomable, because dragging and the arrow keys already rake and move things, and the close view has to follow the snake. News stays in the notebook and every button but the arrows and Play has words, so there are no toasts or tooltips.
