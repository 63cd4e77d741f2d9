# A Valley for Fledglings

This is a puzzle game for the browser. A griffin chick can only glide, so you lay dark fields, slopes, lakes, cliffs and ledges in the mist until the air will carry it from its nest to the eyrie, which has a red flag.

Seven valleys teach the rules, and 77 wild ones follow. Each has three golden plumes, which you can catch if you want to. There's also the Endless Valley, where you make your tiles last to get as far as you can.

## Run it

The game is written in Stet, and needs Node 22.15 or later. Run this from the project's top, and open http://127.0.0.1:8080.

    stet run --watch

## Make a first leap

A new game opens in the valley "1. First Leap".

1. Press **H** for a hint. The advice under the picture says "Try a dark field on the marked cell."
2. Press **Enter**, or click that cell, to lay the field. A red route appears, and the advice says "Ready to leap: 5 → 4 → 3 → 5 → 5, with 3 steps of clearance and 1 plume." Those numbers are the chick's heights along the way.
3. Press **L**, or click **Leap**. The chick glides through a plume to the next ledge, and the advice begins "That earned 5 tiles and 3 feathers!"

Lay those tiles, and leap again to reach the eyrie.

## Controls

| To | With a mouse or a finger | With the keyboard |
|-|-|-|
| Choose a tile | Click its card | 1 to 6 |
| Lay it, or pick it up | Click the cell | The arrows, and then Enter |
| Leap, get a hint or undo | Click the button | L or H without Shift, or Ctrl+Z |
| Look around | Drag | The arrows |
| Zoom | Pinch, or scroll with Ctrl | + or = to zoom in, and − to zoom out |

A + works whether or not Shift is held. Each step of the keyboard's zoom, on the perch or in flight, makes the picture one and a half times as large or as small, up to a limit. It puts the cursor's cell in the middle, and if there's no cursor, one appears on the perch. A step back to the usual size gives the usual view. Zooming never changes the game or its save. With Ctrl held, + and − are left to the browser. No key reaches the valley while a dialog is open.

## The rules

Height is counted in whole steps. Columns run downwind, from left to right, and lanes run from the back to the front. Both count from 1.

| Tile | Its lift, in steps | How tall one that you lay is |
|-|-|-|
| Meadow | −1 | 0 |
| Dark field | +2, or +1 if a lake shares an edge | 0 |
| Slope | +1, or +3 if a cliff is just downwind | 1 |
| Lake | −3 | 0 |
| Cliff | −1 | 4 |
| Ledge | 0 | 2 |

### Flying

- **The chick jumps** one step above its perch, and one more for every six feathers.
- **It only glides downwind,** over either edge on a tile's right. It stays at least a step above the ground, and keeps out of the mist.
- **A ledge is safe** if the chick crosses at least one tile, and comes in one or two steps above it. It can't brake, which is what lakes are for.
- **The chick chooses its route** to a safe ledge, but waits for Leap. It takes the one with the most clearance, which is the least room under it over the tiles between the two ledges. A tie goes to the shorter route, then to the one with more plumes, and then to the first to turn left.
- **A plume** is caught by gliding over its cell at exactly its height. One over either of the route's ledges counts too.
- **A trip earns** tiles and three feathers.

### Laying tiles

- **A new tile** has to share an edge with the land, and can be picked up until the next leap.
- **A ledge** can't share an edge with another ledge, and has to leave the eyrie downwind of it.

### During a flight

- **You can lay the tiles that were left in your hand,** by the usual rules and on the valley as it's showing. Nothing can be laid on a flight to the eyrie.
- **Such a tile belongs to the next trip.** It's saved as a move after the leap, so an undo takes it back first. The cards, the signs, the canopy and the spoken description take it into account at once, but the chick finishes the trip that it began.
- **A lake or a cliff has to wait if it would change a lift on the rest of the route.** It's refused, with the reason, until the chick has passed the middle of the field or the slope that it would change. Otherwise the chick couldn't both finish its trip and gain or lose what each tile shows.
- **The trip's earnings wait for the landing,** and so do Leap, Undo, Hint and the preview of a tile.
- **The view follows the chick** until you drag, zoom or press an arrow, and goes back to it when it lands. A cursor that the arrows moved in flight stays on its cell.

### The Endless Valley

It heads the list of valleys, and has no eyrie and no hints. The rules above hold, except as this says.

- **The land** is made of stretches. Each has one plume, and ends in a flag, which is a ledge 2 to 6 tall. The first stretch is 4 columns long, and is the same in every run. Each is one longer than the last, up to 12. A later one has land of every kind but ledges, and any way through it is at least half mist, even one that passes its flags by.
- **The cloud** begins after the second flag whose column is beyond the perch's. Nothing can be laid or flown there. It draws back when the chick lands, without changing anything that was showing, and an undo brings it back.
- **A trip earns** four tiles that aren't ledges, and a ledge for each plume that it caught. Unused tiles are kept. So a plume buys a rest, and a rest earns the tiles that a long stretch needs. A ledge needn't lead anywhere, and the chick may glide past a flag.
- **The jump** stops growing at 4 steps, though feathers keep counting.
- **A run's number,** from 1 to 9999, decides its land and the four tiles of each trip, however you fly. Every run can be flown to any of its flags. Press **Run** to enter another number, in digits, and you're asked first if any moves would be lost. Entering the present number changes nothing, and Start again keeps it.
- **The distance** is the number of columns from the nest to the perch. **The record** is the greatest ever, with the run that first reached it, so a tie doesn't beat it. Both change on the screen when the chick lands.

## What the page shows

- **The canopy** covers everywhere that the chick could reach. In flight, it's the perch's until the top of the jump. Once the chick leaves that, or the middle of a tile, it starts from the route's next tile, at the height that the chick will have there. While the chick comes down, it's the ledge alone.
- **Heights** follow the canopy. The route's are on red tags, which hang from the red line. A white number is the most height that the chick could have over a tile, and is left out if the tag says the same. The spoken description and the preview do likewise, and a preview's route is faint if it's a new one.
- **A tile's sign** gives its lift. A cliff's or a slope's ends in its height, as in "+3 ▲1".
- **A sign that's behind a tall ledge or cliff moves,** with its white number, to a part of its own tile that shows: further back, up its own rock, or to a corner. If they don't fit there, they go in one frame to a clear place nearby, and a solid line of the sign's color joins that to a pin on the tile. Unless the sign is on its own rock, dashes of that color outline the tile.
- **A plume** is no longer drawn or spoken once the heading has counted it.
- **What the next trip earns** is under the advice. In the Endless Valley, that counts the plumes on the present route, but not on a preview's. In flight, the same list begins "This trip earns".
- **A marker** is at the edge beyond which the eyrie or the next flag lies, while the middle of that ledge is off the screen. It gives the ledge's columns from the perch, and its landing heights. The next flag is the first whose column is beyond the perch's.
- **A refusal's reason** shows for three seconds. On a phone or in a low window, only the newest does, and it's wholly in view.
- **The heading** takes taps only on its buttons and tallies. On a screen that's at least 480 pixels tall, and no wider than it's tall, the valley is drawn below the heading, smaller if need be. From 320 by 553 up, that leaves the lesson, the perched chick and every lane clear. On any other screen the heading lies over the picture, which can be dragged out from under it.
- **Every button** is in view on a screen as small as 320 by 320, or 568 by 250.

## Saving

Each move, even a leap, is saved at once in the browser, where it outlasts a crash. If a save can't all be used, a notice says so. The notice is announced to a screen reader and doesn't block play. It stays until you dismiss it, change the game or open another valley.

- **If the save can't be read,** you get a new game or an earlier version's save, or a tab that was already open goes on from its own copy. The notice says which. The next save keeps the unreadable text, with its record and best crossings, under "journey.unread". An earlier version's save is never written to.
- **If it has a name that the game doesn't know,** the rest is played. The next save keeps the text under "journey.replaced".
- **If the rules refuse a move in the open valley or run,** the game stops before it, and the notice says how many moves were left out, counting that one. A column or a lane such as 2.5 or 1e30 is read as −1, which is outside the valley. Only a move, an undo or starting again there, or entering another run, overwrites those moves. The best crossing and the record stay.

## Limits

- A landing can change the chosen card, since the choice goes back to a kind that had run out once the trip earns more of it.
- Moves that were left out of a save get no copy, so they're gone once they're overwritten. Damage that leaves a sound save, such as one plume count for another, can't be noticed.
- A tile that's walled in by rocks and slopes may show nowhere, and then its pin is on a corner of its dashes, over whatever hides it. If there's no clear place within about two columns, a sign takes the least covered one. It's still joined to its tile, but it or its line may be on a rock or overlap a label.
- A route's tag and a plume's number don't move off a rock.
- The second click of a double click in the list of valleys can reach the valley, and lay a tile there.
- The eyrie is spoken as a ledge, and L and H need a Latin keyboard.
- Stet's pages are experimental, and this one has only been tried in Chromium. Nobody has listened to the sound, or tried a real screen reader or a real phone.

## What's proved

`stet prove` shows that these hold for any valley and after any moves.

- **The lifts, the tiles' heights and the jump** are as the rules say.
- **The canopy** has just the ground that the chick can reach, with the most height that it can have there, on the perch and in flight.
- **The chick can leap** exactly when there's a trip to a safe ledge. No trip beats its route on clearance, then length, then plumes. It lands where that route ends, further downwind, and catches just the route's plumes. Turning left is only tested.
- **Every trip earns** at least one tile and just three feathers, and nothing else earns a feather. In the Endless Valley, it earns a ledge for each plume. That it earns four other tiles there is checked on every call, and which four is only tested.
- **A tile can be laid or picked up** exactly where the rules allow, and that moves just the one tile between your hand and its cell. The land that a valley begins with never changes, and a refused move changes nothing.
- **A move in flight** never changes the route, a tile under it or a lift that's still ahead on it. The usual rules decide whether it's allowed, except on the way to the eyrie or for a lake or a cliff. When those have to wait is only tested.
- **No tile is lost or doubled in flight,** so long as both the game that you see and the saved one take the move. The saved game has only the trip's earnings and the land from the cloud besides.
- **The cloud and the flags' columns** are where the rules say, and no tile, flight or canopy is ever in the cloud. Drawing back changes no tile, lift or plume that was showing, which rests on a check of each stretch as it's made.
- **The record** changes only when a move leaves the chick perched further out, and becomes just that distance, with the present run.
- **A move or an undo** changes only the open valley, and never lowers a best crossing. Only a game that's across counts toward the best, with just the plumes that it caught. The list of valleys includes every one that has a saved game.
- **A save's moves are replayed** in order, up to the first that the rules refuse. There's a notice just when that leaves some out, or damage was found. Finding the damage, and the notice's words, are only tested.
- **The signs, tags and white numbers** give the right values, and a preview's are those with the new tile. Until the chick is across, each plume and each tile downwind of the perch has its sign drawn, with any line that it was given. The ground is tinted under just the canopy. Where things are drawn, and which signs need a line, are only tested.
- **A step of the keyboard's zoom** never writes the save. That + and − do nothing else is only tested.

## What's only tested

`stet test` runs the tests, which need Chromium and take about ten minutes. Every proof above leaves the first three of these to them.

- **The game always answers,** and never panics or overflows.
- **The page uses the rules rightly.** It makes and saves each move that they allow, shows their answers, and knows how far the chick has flown. The canopy in flight and the saved tiles are checked after every event of every page test.
- **A reload or an undo** rebuilds just the game that was played.
- **All 84 valleys can be crossed** with three plumes, and haven't changed since games were first saved. The hints get across after random play. A wild valley is also crossed as a check each time that it's made.
- **A run can be flown to each flag,** and its stretches are as described. Tests fly three runs to the 150th flag and random ones to the 12th, and each later stretch's known way is checked as it's made. All 9999 runs differ, and three are checked for changes.
- **Damage to a save** is told before it's written over, and a tab that's out of date changes no game.
- **The controls, the messages and the spoken description** work as described, by mouse, touch and a US keyboard. Small screens are tried at 18 sizes, in Chromium's emulation of touch.
- **The picture** has things where they belong. Tests read back its words and a few pixels of each thing that matters to play. They check that a moved sign is over its own tile or joined to it, even among random tiles.

Some things were only checked by hand. All 9999 runs were flown to the 20th flag, and the signs were checked in all 84 valleys and in every run to the sixth flag. The scenery, a real crash, Ctrl with the wheel or with + and −, and the notes that are played were tried in Chromium.

Speed was measured by hand too, in Chromium with no GPU. At the 100th flag, a move takes about 50 ms and a reload 0.5 s. At the 1000th, they take about 90 ms and 1.7 s, and a flight takes no longer.

## The code

The code is in site/src, and site/style.css begins with a map of its layouts.

- **rules/** has the game as plain functions. Start with game.stet, and with flight.stet, which defines the flight that the proofs are about. A save is only a valley's or a run's number and its moves, so changing a valley or a generator cuts saved games short at the first move that no longer works.
- **draw/** paints the picture. Words go through the port `Lettering`, so that a test can read them.
- **session.stet** has the game as it's shown, and what the player can do. It draws on save.stet for the saved game, flying.stet for a flight, news.stet for a landing's news and hints.stet for the hint. The other files are the views, the input and the sound.
- **The tests** are in files that are named for a module or a topic. What they share is in the files whose names end in "helpers". They name a cell as `at(4, 3)`, which counts from 1, though a `Cell` in the code counts from 0.

The page uses Stet's look, icons, dialog, toasts, tooltips, shortcuts and extra/gestures. It leaves out extra/zoomable, which would stretch the canvas and not redraw it, and extra/undo, since the saved moves already give an undo that outlasts a reload.
