# A Valley for Fledglings

A puzzle on a canvas. A griffin chick can only glide, so you lay dark fields, slopes, lakes, cliffs and ledges in the mist until the air will carry it across the valley. There are seven valleys that teach the rules and 77 wild ones, each with three golden plumes to catch if you want to.

    stet run --watch    # serves it at http://127.0.0.1:8080
    stet test           # needs Node 22.15 or later, and Chromium
    stet prove

It's written in Stet. Stet's pages are experimental, and this one has only been tried in Chromium.

## How to play

Choose a tile, and click the mist beside the land to lay it. Click it again to pick it up. When a red route appears, press **Leap**. Drag to look around, and pinch or Ctrl-scroll to zoom. With a keyboard, the arrows move, 1 to 6 choose a tile, Enter lays it, L leaps, H gives a hint and Ctrl+Z undoes. Each move is saved in the browser.

## The rules

| Tile | Steps of height | |
|-|-|-|
| Meadow | −1 | |
| Dark field | +2 | +1 if a lake shares an edge |
| Slope | +1 | +3 if a cliff is just downwind. It's 1 tall |
| Lake | −3 | |
| Cliff | −1 | One that you lay is 4 tall |
| Ledge | 0 | One that you lay is 2 tall |

The brief leaves some things open, and they're decided like this:

- **The chick only glides downwind,** over either edge on a tile's right, so it can't circle to climb for ever. It stays at least a step above the ground, and keeps out of the mist.
- **A ledge is safe** if the chick crosses at least one tile, and comes in one or two steps above it. It can't brake, which is what lakes are for.
- **Clearance** is the least room under the chick over the tiles between its two ledges. A tie goes to the shorter route, and then to the one with more plumes.
- **The chick waits for Leap,** so that you can finish building, but it chooses the route.
- **A trip earns** tiles and three feathers. The chick jumps one step above its perch, and one more for every six feathers.
- **A plume** is caught by gliding over its cell at exactly its height.
- **A new tile** has to share an edge with the land. A ledge can't share one with another ledge, and has to leave the eyrie downwind of it.

## What's proved

These hold for any valley, whenever the call returns. That the search ends, and that nothing overflows, is only tested. site/src/rules/flight.stet defines a flight, as whole steps that change by each tile's lift.

- The canopy never includes unreachable ground: each of its cells can be reached at the height that it gives. It also leaves out nowhere that can be reached, and no flight goes above it.
- A route is found exactly when there's a trip to a safe ledge. It's such a trip, and no trip to any ledge has more clearance.
- The chick leaps exactly when it has a route, and lands where that ends. It always rests on a ledge, and each is further downwind than the last.
- Every trip earns at least one tile, and three feathers.
- Only fields and slopes lift the chick, they always do, and only lakes sink it by more than a step.
- Laying a tile takes just that one from your hand and covers no other, and picking it up gives it back. A refused attempt to lay, pick up or leap leaves the game as it was.

## What's only tested

- The exact numbers in the table, the height that the chick starts from, the ties between routes, where a tile may be laid, and plumes.
- That all 84 valleys can be crossed with three plumes, and that the hints get there after random play.
- The page: its counts and messages, the mouse, touch and keyboard, saving, and a second tab.
- The picture. Tests read a few pixels of the canopy and the route, and check the words that go on the signs, but don't read those back from the canvas. The rest of it was checked by eye. Zooming isn't tested, and nobody has listened to the sound.

## The code

In site/src, rules/ has the game as plain functions, and draw/ paints it. session.stet holds the state, and the other files are the views and the input. A save is a valley's number and the moves made in it, so changing a valley or the generator cuts its saved game short at the first move that no longer works.

It uses Stet's look, icons, dialog, toasts, tooltips, shortcuts and extra/gestures. It leaves out extra/zoomable, which would stretch the canvas and not redraw it, and extra/undo, since the saved moves already give an undo that outlasts a reload.
