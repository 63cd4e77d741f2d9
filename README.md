# A Valley for Fledglings

A puzzle on a canvas. A griffin chick can only glide, so you lay dark fields, slopes, lakes, cliffs and ledges in the mist until the air will carry it across the valley. There are seven valleys that teach the rules and 77 wild ones, each with three golden plumes to catch if you want to. There's also the Endless Valley, where you husband your tiles to get as far as you can.

    stet run --watch    # serves it at http://127.0.0.1:8080
    stet test           # needs Node 22.15 or later, and Chromium
    stet prove

It's written in Stet. Stet's pages are experimental, and this one has only been tried in Chromium.

## How to play

Choose a tile, and click the mist beside the land to lay it. Click it again to pick it up. When a red route appears, press **Leap**. You can go on laying tiles while the chick glides. Drag to look around, and pinch or Ctrl-scroll to zoom. With a keyboard, the arrows move, + and − zoom, 1 to 6 choose a tile, Enter lays it, L leaps, H gives a hint and Ctrl+Z undoes. Each move is saved in the browser, where it outlasts a crash.

## The rules

| Tile | Steps of height | |
|-|-|-|
| Meadow | −1 | |
| Dark field | +2 | +1 if a lake shares an edge |
| Slope | +1 | +3 if a cliff is just downwind. It's 1 tall |
| Lake | −3 | |
| Cliff | −1 | One that you lay is 4 tall |
| Ledge | 0 | One that you lay is 2 tall |

The brief leaves some things open, and they're decided like this:

- **The chick only glides downwind,** over either edge on a tile's right, so it can't circle to climb for ever. It stays at least a step above the ground, and keeps out of the mist.
- **A ledge is safe** if the chick crosses at least one tile, and comes in one or two steps above it. It can't brake, which is what lakes are for.
- **Clearance** is the least room under the chick over the tiles between its two ledges. A tie goes to the shorter route, then to the one with more plumes, and then to the first to turn left.
- **The chick waits for Leap,** so that you can finish building, but it chooses the route.
- **A trip earns** tiles and three feathers. The chick jumps one step above its perch, and one more for every six feathers.
- **A plume** is caught by gliding over its cell at exactly its height. One over either of the route's ledges counts too.
- **A new tile** has to share an edge with the land. A ledge can't share one with another ledge, and has to leave the eyrie downwind of it.

## Building in flight

- **You can lay the tiles that were left in your hand at the leap,** in every valley, by the usual rules and on the valley as it's showing. The trip's earnings come, and the cloud draws back, when the chick lands.
- **The chick finishes the trip that it began,** even if a new tile makes a better one. The cards, the signs, the canopy and the spoken description take the tile into account at once.
- **The tile belongs to the next trip.** It's saved at once, as a move after the leap, so an undo takes it back first. It can be picked up until the next leap. Tiles laid before the leap are fixed.
- **A tile that would change a lift on the rest of the route has to wait.** That's a lake that would cool a dark field, or a cliff that would strengthen a slope. It's refused, with the reason, until the chick has passed the middle of that tile. Otherwise the chick couldn't both finish its trip and gain or lose what each tile shows.
- **Leap, Undo, Hint and the preview wait for the landing,** and nothing can be laid on a flight to the eyrie.
- **The view follows the chick** until you drag, zoom or press an arrow, and goes back to it when it lands. A cursor that the arrows moved in flight stays on its cell.

## The Endless Valley

It heads the list of valleys, and has no eyrie and no hints. The rules above hold, except as this says. Columns and lanes count from 1.

- **The land** is made of stretches. Each has one plume, and ends in a flag, which is a ledge 2 to 6 tall. The first is 4 columns long, and the same in every run. Each is one longer than the last, up to 12. A later one has land of every kind but ledges, and any way through it is at least half mist, even one that passes its flags by.
- **The cloud** begins after the second flag whose column is beyond the perch's. Nothing can be laid or flown there. It draws back when the chick lands, without changing anything that was showing, and an undo brings it back.
- **A trip earns** four tiles that aren't ledges, and a ledge for each plume that it caught. Unused tiles are kept. So a plume buys a rest, and a rest earns the tiles that a long stretch needs. A ledge needn't lead anywhere.
- **The jump** stops growing at 4 steps, though feathers keep counting. The chick may glide past a flag.
- **A run's number,** from 1 to 9999, decides its land and the four tiles of each trip, however you fly. Every run can be flown to any of its flags. Press **Run** to enter another number, in digits. That asks first if any moves would be lost. Entering the present number changes nothing, and Start again keeps it.
- **The distance** is the number of columns from the nest to the perch. **The record** is the greatest ever, with the run that first reached it, so a tie doesn't beat it. A leap is saved at once, but both figures change on the screen when the chick lands.

## What the page shows

- **What the next trip earns** is under the advice, in every valley. In the Endless Valley, that includes a ledge for each plume on the present route, but not on a preview's. In flight, it begins "This trip earns", with the same list.
- **A marker** is at the edge beyond which the next flag or the eyrie lies, while the middle of that ledge is off the screen. It gives its columns from the perch, and its landing heights. The next flag is the first whose column is beyond the perch's.
- **The heading** takes taps only on its buttons and tallies. On an upright screen of 320 by 553 or more, the valley is drawn below it, smaller if need be, so that the lesson can be read and the perched chick and every lane are clear. On other screens it lies over the picture, which can be dragged out from under it. Every button is in view down to 320 by 320, or 568 by 250.
- **A + zooms in,** whether or not Shift is held to type it, and so does =. On the perch or in flight, the picture becomes one and a half times as large, up to a limit, with the cursor's cell in the middle. If there's no cursor, it goes to the perch. A − zooms out by as much. A step back to the usual size gives the usual view. Zooming never changes the game or its save. With Ctrl held, + and − are left to the browser, and no key reaches the valley while a dialog is open.
- **A refusal's reason** shows for three seconds. On a phone or in a low window, only the newest does, and it's wholly in view.
- **In flight, the canopy** is the perch's until the top of the jump. Once the chick leaves that, or the middle of a tile, it starts from the route's next tile, at the height that the chick will have there. While the chick comes down, it's the ledge alone. The heights that are shown and spoken follow it. A plume is no longer drawn or spoken once the heading has counted it.
- **A tile's sign** gives its lift. A cliff's or a slope's ends in its height, as in "+3 ▲1". If a tall ledge or cliff stands in front of it, the sign moves, with its white number, to a part of its own tile that shows: further back, up its own rock, or to a corner. If their writing doesn't fit there, they go in one frame to a clear place nearby, and a solid line of the sign's color joins that to a pin on the tile. Unless the sign is on its own rock, dashes of that color outline the tile.
- **A tile that's walled in** by rocks and slopes may show nowhere, and then its pin is on a corner of the dashes, over whatever hides it. If there's no clear place within about two columns, its sign takes the least covered one, so the sign or its line may be on a rock or overlap a label. The sign is still joined to its tile.
- **A white number** is the most height that the chick could have over that tile.
- **The route's heights** are on pointed red tags, which hang from the red line. A tile on the route has a white number as well only where the two differ. The spoken description does the same. So does the preview, whose route is drawn faintly if it's a new one.

## A save that can't all be used

- **If it can't be read,** a notice says so, and whether this is a new game or an earlier version's save. A tab that was already open goes on from its own copy, and says that. The next save keeps the unreadable text aside, under "journey.unread". An earlier version's save is never written to.
- **If it has a name that the game doesn't know,** the rest is played, and a notice says that part couldn't be read. The next save keeps the text under "journey.replaced".
- **If the rules refuse a move in the open valley,** the game stops before it, and a notice says how many moves were left out, counting that one. That's so whatever numbers the move holds: a column or a lane such as 2.5 or 1e30 is read as −1, which is outside the valley. Only a move, an undo or starting again in that valley overwrites them, and its best crossing stays.
- **A run is treated as any valley is.** The record outlasts a refused move, and entering another run overwrites the moves too. If the whole save can't be read, the record is set aside with it, as the best crossings are.

A notice is announced to a screen reader, and doesn't block play. It stays until you dismiss it, change the game or open another valley.

## Limits

- A landing can change the chosen card, since the choice goes back to a kind that had run out once the trip earns more of it. A lake or a cliff may have to wait in flight, as above.
- Moves that were left out of a save get no copy, so they're gone once they're overwritten.
- A route's tag doesn't move off a rock, as a sign does. Nor does a plume's number.
- The second click of a double click in the list of valleys can reach the valley, and lay a tile there.
- The eyrie is spoken as a ledge, and L and H need a Latin keyboard.

## What's proved

These hold for any valley and after any moves. site/src/rules/flight.stet defines a flight, as whole steps that change by each tile's lift. They share three gaps, which are only tested:

- That the game always answers, and never panics or overflows.
- That the page uses these rules rightly: that it makes and saves each move that they allow, shows their answers, and knows how far the chick has flown.
- That a reload or an undo rebuilds just the game that was played.

The rules:

- **The land.** Each tile has the lift in the table, and one that you lay has the height there.
- **The canopy** never includes unreachable ground: each of its cells can be reached at the height that it gives. It also leaves out nowhere that can be reached, and no flight goes above it. On the perch, that's from the top of the chick's jump. In flight, it's from the next point of the route, and at the end it's the ledge alone.
- **The chick can leap** exactly when there's a trip to a safe ledge, and lands where its route ends. No trip has more clearance, and ties go by length and then plumes. Turning left is only tested. It always rests on a ledge, and each is further downwind than the last.
- **A leap catches** just the plumes on its route, which is as many as the route counted.
- **Every trip earns** at least one tile, and three feathers. Nothing else earns a feather, and the chick's jump is as high as the rules say.
- **A tile can be laid** exactly where the rules allow, and picked up only until the next leap. Either move takes that one tile between your hand and its cell, and leaves the chick, the plumes and every other cell alone. The land that a valley begins with never changes, and a refused move leaves the game as it was.
- **A move in flight** never changes the route or takes a tile from under it, and the chick still gains or loses just what each tile ahead of it shows. The usual rules decide whether it's allowed, with two exceptions: nothing is laid on the way to the eyrie, and a lake or a cliff may have to wait. When those have to wait is only tested.
- **No tile is lost or doubled in flight.** The page makes each move twice: in the game that you see, and in the game as it will be after the landing, which is the one that's saved. If both take the move, they keep the same tiles in the same places, and the same ones can be picked up. The saved game has only the trip's earnings and the land from the cloud besides.
- **The cloud** begins just after the second flag column beyond the perch's, and those columns are spaced as the rules say. No tile is ever in it, so no flight or canopy enters it. When it draws back, every tile that was showing stays, with the same lift, and so does every plume that wasn't caught. Nothing new appears in those columns. That rests on a check of each stretch as it's made.
- **In the Endless Valley, a trip earns** four tiles that aren't ledges, and a ledge for each plume on its route. The four are checked on every call. That they're the right four for that run and that trip is only tested.
- **The record** changes in a move only if the chick is then perched further out, and becomes just that distance, with the present run. An undo, another run and opening a valley leave it alone.
- **A move or an undo** changes only the valley that's open, and never lowers a best crossing or the record. A game counts toward the best only if the chick is across, and with just the plumes that it caught. The list of valleys runs at least to the last that has a saved game.
- **A save's moves are replayed** in order, however many there are, up to the first that the rules refuse.
- **There's a notice** just when the save was found to be damaged, or the game has fewer moves than were saved. Finding the damage, and the notice's words, are only tested.
- **A sign** says just what the chick gains or loses over its tile, or the heights that it can land from. A cliff's or a slope's also gives its height.
- **Heights are shown** only under the canopy. A red tag gives the route's height there, and a white number gives the canopy's, unless the tag already does.
- **The picture** has a sign for each plume and for every tile downwind of the perch, until the chick is across. In a preview, the signs are those of the valley with the new tile. The ground is tinted under just the canopy's cells, and a sign that has been given a line to its tile has it drawn. That's proved of what is drawn. Where it's drawn, and which signs need a line, are only tested.
- **A step of the keyboard's zoom** never writes the save, so it makes no move. That + and − take that step and do nothing else is only tested.

## What's only tested

- That all 84 valleys can be crossed with three plumes, that they haven't changed since games were first saved, and that the hints get there after random play. A wild valley is also checked at run time: it's crossed each time that it's made.
- That a run can be flown to each flag with its own tiles. Tests fly three runs to the 100th, and random ones to the 12th. All 9999 were flown to the 20th once, by hand. Each later stretch is also checked at run time: it's kept only if the chick would choose its known way. A test finds such a stretch for every way that two flags can stand.
- That a later stretch has its flag, its plume and every kind of land, and is at least half mist by any way through. That the 9999 runs all differ, and that three of them haven't changed since runs were first saved.
- That a save gives back the game that was played, and an undo the one before. The page replays from a recent game, and tests compare that with replaying from the nest.
- That a save opens just before a bad move, in a run or a valley, with the largest and smallest numbers in it, or ones that aren't whole.
- That each kind of damage to a save is told before it's written over. Damage that leaves a sound save, such as one plume count for another, can't be noticed.
- The canopy in flight. After every event of every page test, three claims in session.stet check that it has the chick's next spot, lies wholly downwind of where the chick is, and has nothing that was out of reach from the perch, unless a new tile has changed a lift behind the chick. A fourth checks that a flight shows the tiles that are saved.
- Building in flight, by mouse, touch and keyboard: what the page shows, what it says of a plume and the earnings in each frame, the flight's time, the news on landing, a reload, an undo, a second tab, and the view and the cursor.
- That a moved sign and its white number are over their own tile or joined to it, in valleys of random tiles too. That no sign has its middle on the rock of a tile in front, that one which has moved covers no other label, and that no label hides its line. Tests follow the known way through the seven chapters and random runs. All 84 valleys, and all 9999 runs to the sixth flag, were checked once, by hand.
- The page: its counts and messages, the distance and the record that it shows, the next trip's tiles, the marker, entering a run, the numbers on the cards and in the help, the preview, the spoken description, the mouse and its wheel, touch, pinching and keyboard, small windows, saving, and a second tab. That includes that a tab which is out of date changes no game.
- That each key in the help does what it says, as it's typed on a US keyboard. That + with or without Shift, and =, zoom step by step to the limit, on the perch and in flight, and leave the game and its save alone.
- Small screens, at 18 sizes from 320 by 320 and 568 by 250 up, in Chromium's emulation of touch: that every button and the newest refusal are in view, and that an upright screen's heading is clear of the chick and the lanes. At five sizes, that the valley is reached beside whatever is drawn over it. At two, that the chapters' hints can all be tapped.
- The picture. Tests read back the words that a frame paints: at rest, in a preview and in flight. They follow the chick's path in every valley. In the first valley they read a few pixels each of the chick, the canopy, the route, a preview's route, a tag, a sign, a laid tile, two rocks, the plumes and a hint. In the seventh they check that a tile is clicked where it's painted. In the Endless Valley they read the cloud, a sign that has moved, three signs' lines and pins, and the chick on the 100th flag. The scenery was only checked by eye.

A real crash, Ctrl with the wheel, that the browser still gets Ctrl with + or −, and the notes that are played have been tried in Chromium, but have no tests. Nobody has listened to the sound, or tried a real screen reader or a real phone.

Speed was measured by hand, in Chromium with no GPU. At the 100th flag, a move or an undo shows in about 50 ms, a reload takes 0.6 s, and a flight's frames take as long as at the first. At the 1000th, a move takes about 90 ms and a reload 2.6 s. A tile that's laid in flight shows in about 100 ms at the 100th flag and 160 ms at the 1000th, and the flight takes no longer. With all the mist filled and some twenty signs joined to their tiles, an undo takes about 75 ms.

## The code

In site/src, rules/ has the game as plain functions, and draw/ paints it. Words are painted through the port `Lettering`, so that a test can read them. session.stet holds the state, and the other files are the views and the input. A save is a valley's or a run's number and the moves made in it, so changing a valley or a generator cuts its saved game short at the first move that no longer works. rules/trip.stet has the game as it's shown in flight, and draw/layout.stet moves signs off rocks and ties them to their tiles. rules/stretch.stet makes the Endless Valley, with two helpers from the wild valleys' generator.

It uses Stet's look, icons, dialog, toasts, tooltips, shortcuts and extra/gestures. It leaves out extra/zoomable, which would stretch the canvas and not redraw it, and extra/undo, since the saved moves already give an undo that outlasts a reload.
