# Six Wheels in Red Sand

Design a wheel tread, sweep a line across Mars, and watch a six-wheeled rover print it in the sand under a low sun.

It's a web page written in Stet. Stet's pages are experimental, and this one has only been tried in Chromium.

    stet run --watch    # serves it at http://127.0.0.1:8080
    stet test           # needs Node 22.15 or later, and Chromium
    stet prove
    stet release        # writes the site to site/dist

## Using it

- **The tread.** Type a name, pick a pattern, or draw on the squares, with a pointer or with the arrows and Space. The tracks that are already there are printed again with the new tread.
- **The route.** Sweep a line on the sand, or press a figure's button. While you sweep, a blue line shows what the rover will drive, with a dot for each turn on the spot. Escape abandons it. Start within 1.5 m of the rover's middle to go on from its tracks. Start anywhere else, and a sky crane carries it there.
- **A route by keyboard.** Tab to the sand and press Enter. The arrows move a cursor by half a meter, Space adds a point there, and Enter adds the last one and drives the line.
- **Arranging.** Choose Arrange, and click or tap within 2 m of a line to pick it. Drag it, or move it by half a meter with each arrow key. The buttons under the sand resize it from 20% to 400%, turn it by 15°, put it earlier or later in the drive, and remove it, as Delete does. Escape or a second finger abandons a drag. Otherwise Escape, or a click elsewhere, lets the line go.
- **Picking by keyboard.** In Arrange, Enter on the sand picks the next line, and Shift+Enter the one before. There are buttons for both.
- **Moving a rock.** In Arrange, click or tap a stone to pick that rock, or press Next rock. Drag it, or move it by half a meter with each arrow key. A drag from a stone takes the rock, unless the picked line is within 2 m. A rock keeps its number, size and shape, and can't be removed. Clear sand and the figures leave the rocks where you put them. Choosing another site forgets your moves, and Undo brings them back.
- **A line that prints nothing.** The page says which and why, whichever tool is on, in place of the welcome hint. That hides while you sweep. Only Arrange marks the line on the sand.
- **Figures.** A figure is added as the last line, picked, with Arrange on. On clear sand, or when the only line is a figure that isn't arranged, it takes that one's place and is driven from the start.
- **The ground.** The dark, deeply rippled drifts are soft, and the rest is firm. There are four sites.
- **The sun.** Drag it round its dial, or use the arrow keys there, with Shift for a degree at a time. The rim is the horizon.
- **A closer look.** Zoom with the wheel, a pinch or the buttons. Pan with the hand, two fingers, Shift or the right button.
- **Keeping it.** The drawing is saved in the browser, and Ctrl+Z and Ctrl+Shift+Z do what Undo and Redo do, even in the name field. Copy link puts the whole drawing in a link, and Save picture gives a PNG of 2400 by 1200. Its button is busy until the picture comes, and the rest of the page goes on working.
- **A friend's link.** Change its drawing as you like, with Undo and Redo. A notice says that it isn't saved, and a reload shows the link as it was sent. "Keep as mine" replaces your drawing and sun with what shows, and one Undo brings back your drawing. "Back to mine", the browser's Back, or Undo with no change left to undo, shows your own.

## Its rules

The proofs share three gaps.
- They don't rule out a panic.
- They cover the rules, and not the page. That the page gives them the right drawing, ground and clicks, and then shows and saves their answers, is only tested.
- They say what a change to a line does if it's made. That Arrange makes each change that's allowed, and doesn't refuse it, is only tested.

**On firm ground, each wheel prints exactly one copy of the tread per revolution.**
- Proved (wheel.stet, tread.stet): a wheel with no slip turns by exactly the distance that it travels, and each revolution brings every column of the tread to the ground once, in order and unsmeared.
- Proved (wheel.stet): a wheel that slips turns for just the part of its travel that it doesn't skid, to within a micrometer. It skids for 60% at most. Each of its marks blends two or three columns of the tread. A wheel that doesn't travel doesn't turn.
- Proved (odometry.stet): at each step of a drive, every wheel turns by its own travel and the slip under its own hub. None turns in a swivel or a flight.
- Only tested: that a revolution is 3.2 m, how far each wheel travels, where the ground is soft, and how a column becomes cells of sand. Tests read the tread back from all six wheels' tracks: going straight, on bends, and in turns on the spot, where one side rolls backward. Going straight, they read just the three rows of a front track that the rear wheel leaves.

**A bend tighter than the steering allows becomes a turn on the spot.**
- Proved (chassis.stet): the move toward a point ahead is an arc if that needs a radius of 2.5 m or more. If it needs less, or the point isn't ahead, the move is a turn on the spot, which leaves the rover's middle where it was.
- Checked as each move is made: its type can't hold a tighter arc.
- Only tested: that a move reaches or faces its point, that one with room is driven and not refused, and choosing those points so that the rover follows the line and turns just once at a corner.

The 2.5 m is the rover's limit. A swept line is made of points that are 30 cm or more apart, so a bend has to be somewhat wider to be driven without stopping. These margins are tested on samples, away from rocks, and aren't proved. Near a rock, the swerve can cut a corner by more than a meter, even outside the dotted ring.

| The line | Turns on the spot |
|-|-|
| A circle with a radius of 1.2 to 2.49 m | At least two |
| A steady circle of 2.7 m or more, with points 32 cm apart | None |
| A steady circle of 2.9 m or more, with points 80 cm apart | None |
| A circle of 4 m, with 3 cm of shake to each side | At most one |
| A circle of 5 m, with the same shake | None |
| A corner of up to 23° between long straight lines | None, as it's rounded |
| Such a corner of 26° or more | One |
| A bend of 25° with a radius of 1 to 2.3 m | None, as it's rounded |
| Such a bend of 45° | One |
| Doubling back by 60 cm, partway along a straight line | None, as it's ignored |
| Doubling back by 1.1 m | Two |

Between those, the rover may stop for a bend that it could have steered. A steady circle of 2.6 m gets about seven turns, and a shaky one of 3 m can get several.

**The rover gets onto a line that starts within 1.5 m of it, with no sky crane.** Away from rocks, its middle is within 20 cm of a straight line from 5 m away onward, however few points that has.
- Only tested (joining.tests): all of this, on generated lines and headings.

**Old drawings keep their tracks,** unless they have a line along which the rover would roll less than half a meter, or one that starts within 1.5 m of the rover and has points over 2 m apart.
- Only tested (joining.tests, circling.tests): against sums of the tracks and pictures that earlier pages made.

**Later tracks always press over earlier ones.**
- Proved (pilot.stet, odometry.stet): a drive is cut into short steps. Following a line only adds steps after the earlier ones, and the wheels go through them in that order. That a drawing's lines are followed in order is only tested.
- Proved (relief.stet, sand.stet): each cell of sand has the mark of the last step that touched it, whatever was there before. Within a step, a wheel presses after those ahead of it. No other cell changes.
- Proved (footprint.stet, grid.stet): a footprint marks just the cells of the field whose middles are in the strip under its wheel. None is cut off, at any heading.
- Checked for each footprint as it's made, since that proof relies on it: its direction has a length of 1, and it's within 1,000 km of the field.
- Only tested: a strip's size, place and depths, that the strips leave no gap between one step and the next, that the page passes the steps on in order, and that the picture shows the result.

**The rover goes round a rock on the side that you drew.**
- Where a line is inside a rock's dotted ring but off the stone, the rover keeps to the ring. Seen from the rock's middle, it goes the same way as the line, and as far overall. That holds for a line that begins, ends or lies wholly there. Going partway round and back again, without leaving the ring, cancels out.
- Rocks whose rings overlap by 25 cm or more are passed together, along the outline of their rings, which counts as one ring. A line that goes between them isn't bent at all, so it prints nothing unless the rover has room all along it.
- Where a line crosses the stone, that part goes the shorter way. An end on the stone is cut back to where the line met it, and a line that's wholly on it is refused.
- Only tested (circling.tests): all of this, against a slow model on generated lines, and on generated crowds of rocks. One that's driven agrees with it to within 9°. Among crowds, the model leaves out a line that ends on a stone or has a corner on stones that touch, and a rock that's wholly under another. The rover's middle may cut inside the ring by up to 30 cm.

**Rocks are never driven through.**
- Proved (route.stet, drawing.stet): at every step that it's on the ground, the rover's middle is at least 2.25 m from the edge of each rock, where it now lies. That holds because every move is checked, and refused if it comes nearer.
- Proved (route.stet, sand.stet): the rover prints nothing while the sky crane carries it, so every footprint is made with the rover that far from the rocks. It never leaves the ground partway through a move, and no route ends in the air. A flight is refused just when there's no room to land.
- Proved (sites.stet): the place where the rover waits is outside every rock's ring. That there always is such a place is only tested.
- Checked as each route is begun: that there's room where it starts.
- Only tested: that the wheels and their footprints are within those 2.25 m, that steps are at most 5 cm apart, that the rocks which are drawn are those which are avoided, and that a line is bent round a rock and not refused, unless it goes between two that are too close.
- Only tested: that the sky crane lifts the rover clear of a rock from 2.3 m away. The claims let a flight be at any height.

**Arranging never wears a line out.** Put back at its place, size, angle and order, it gives exactly the same tracks.
- Proved (arrangement.stet): no change to a line touches the points that it was drawn with, the site, its rocks or the tread. The other lines stay as they were, and in their order. Earlier and Later move the line by one place, and change nothing else about it.
- Proved (drawing.stet, placing.stet): a line of one point or more that's put back at a place, size and angle that it had before is the very same line again. At 100% and 0°, its shape is exactly as it was drawn.
- Only tested: how far each key and button moves, resizes or turns a line, and that this is about its middle, against a slow model. So is reading it back from a save or a link, and that the sand is printed afresh, with nothing left where a line used to be.

**Lines stay in the field, and add up to at most 1 km at their present sizes.** The drive round the rocks can be longer, and can leave the field.
- Proved (drawing.stet): a line that would fit anywhere at its new size and angle is placed, wholly in the field, and slides by as little as it can. One that wouldn't fit is refused.
- Proved (arrangement.stet, postcard.stet): no change to a line, and no link or save that's read, breaks either limit. The 1 km holds because the total is checked each time, and that check refuses only a total of over 1 km.
- Only tested: measuring a line's length, that a sweep stops at 1 km, that a figure is refused only if it would go over, that a good link is read, and the messages.

**Every line either leaves tracks, or the page says why not.** One that can't be driven where it lies stays in the drawing, and prints nothing. A sweep that can't is refused.
- Proved (pilot.stet): a line that's refused leaves the route exactly as it was. Any other adds at least half a meter to the distance driven, to within a micrometer. That holds because the distance is checked for each line.
- Proved (drawing.stet): every line that's refused is on the list that the page explains, and no other line is.
- Only tested: that the distance driven is how far the rover rolls, which lines are refused and for what reason, that the page says which and why with any tool on, and that Arrange marks them.

**Off the stones, a click picks the nearest line, and the pick never passes to a different one.**
- Proved (arrangement.stet): of the lines within 2 m, the nearest is picked, or the later of two equally near. After a change to it, the pick is on the same line, or on none if it was removed.
- Only tested: measuring those distances, to the millimeter, and that any other change to the lines lets the pick go and ends a drag.

**Moving a rock changes no line, and moves no other rock.** Its middle stays in the field.
- Proved (arrangement.stet, layout.stet): a move leaves the lines, their order, the tread, the site and the other rocks as they were. The rock goes as far as it's asked, or else to the field's edge, and keeps its number and its size. Any other change to it does nothing.
- Proved (arrangement.stet): a click on a stone picks a rock that lies there, and no other click picks a rock. A drag takes the picked line if that's within 2 m. Otherwise, a drag from a stone takes a rock that lies there.
- Checked as each place is made, for a link's rocks too: its type can't hold one that's outside the field.
- Only tested: telling whether a place is on a stone, how far the keys and a drag move a rock, which of two overlapping stones is taken, letting a rock go, Undo, saves and links, and what the figures, Clear sand and another site do. So is the picture: that the rock keeps its shape, its shadow goes with it, and there's plain ground where it lay.

**A rock that's put back gives exactly the same picture.** Saves and links from before rocks could be moved open with each rock in its own place.
- Proved (arrangement.stet): moving a rock, and then moving it back to where it was, gives the very same drawing.
- Only tested: that the same drawing gives the same picture, and that old links and each site's picture are as they were before rocks could be moved.

**Nothing that you do to a link's drawing changes your saved one, until you press "Keep as mine".**
- Proved (desk.stet): opening or leaving a link leaves your own drawing, its sun and its steps to undo as they were. So do changing the drawing, moving the sun, Undo and Redo while a link shows. "Keep as mine" makes the drawing and sun that show into your own.
- Only tested: that your own drawing is the one that's saved, that the address chooses the link, and that only the button keeps a link if you have a saved drawing.

**A saved picture is of the drawing and sun as they were at the press,** with the whole drive, whatever you do while you wait.
- Only tested (saving_pictures.tests): that it's the very picture that comes if you do nothing.

The light, the camera, the rest of Undo, saving and the controls are only tested. The drawing of the rover has only been looked at, apart from where it is.

## Limits

- One narrow gap between rocks loses a whole line, and a line through a tight gap isn't bent round other rocks.
- A line that stays within 1.5 m of the rover is too short, however long it is.
- Tracks can leave the picture, since the rover keeps to the side that you drew even of a rock at the field's edge.
- A link that's cut exactly between two lines opens without the later ones.
- Undo keeps 200 steps.
- Choosing Arrange can put an unzoomed view back in the middle.

## Where the brief was silent

- In soft ground a wheel skids, by up to 60%, since that's what stretches a print. A wheel that spun would squeeze it.
- The corner wheels swivel where they stand before and after a turn on the spot, and wherever the steering changes by more than 5° at once. That scuffs the sand under them, even on firm ground, and isn't a revolution.
- A line of less than about a meter isn't driven, whether that's as it was drawn or what's left of it at a rock. Nor is one that doubles back so soon that the rover would roll less than half a meter. That one is too near a stone if it enters a dotted ring, and otherwise too short.
- The rover joins a line that starts beside it at the first point that's over 1.5 m away. If that's over 2 m from the point before, it joins where the line is 1.5 m away, and may turn on the spot there.
- A drawing's lines may add up to 1 km, at their present sizes. A drive round rocks can be longer: with the rocks apart, about 6 times as long for circles that hug the smallest stone, and nearly 10 times for a line that goes to and fro across it.
- Printing 1 km again with a new tread takes a few seconds, or tens of seconds if it's mostly turns on the spot. A drive of 9 km took 30 to 50 seconds, while the page went on responding.
- If the sand changes while a picture is awaited, the picture is printed again from the start, out of sight, so it takes longer. That needs another worker, and the page says so if it can't make the picture.
- Each change in Arrange plans the whole drive again. On the built page that held it up for under 0.1 s with 150 m of lines, 0.1 to 0.7 s with 1 km, and about 2 s for a drive of 9 km.
- A line that has slid in stays there, and is then resized and turned about where its middle now is. Undo takes the slide back.
- A drag takes the picked line if that's within 2 m, and otherwise a stone's rock or the nearest line, which it picks. A drag on bare sand pans.
- The arrows and Delete, or Backspace, act on the picked line wherever the focus is, unless that control has a use for them. An arrow that's held down is one step to undo.
- The pick is let go by any Undo or Redo that changes the lines, and by leaving Arrange. The camera goes to a picked line that's out of sight.
- Angles run clockwise, from 0° to 345°. A figure that's back just as it came counts as one that isn't arranged.
- A drawing with no arranged line or moved rock is saved and linked just as before. One with an arranged line is version 2, which the earlier page can't read.
- A rock may go anywhere in the field: on a line, on another rock, or where the rover waits. The rover then waits at the nearest place, by half meters, that's outside the dotted rings.
- A move that leaves a line no room between two rocks is allowed. That line then prints nothing, and Arrange marks it "No room".
- If several lines print nothing, Draw and Pan name up to 11 for each reason, and count the rest. Arrange marks them all, and names the picked one or else the first.
- Where stones overlap, a click picks the one whose middle is nearest, and a drag takes the picked one first.
- A picked rock is let go whenever a picked line would be, and also by a change of site, or an Undo, a Redo or another tab that moves a rock.
- While a rock is dragged, a circle shows where it will lie, with all the dotted rings. The stone and the tracks follow when it's dropped. The camera goes to a picked rock that's out of sight, or up by the toolbar.
- A drawing with a moved rock is version 3, which the earlier pages can't read. With every rock in its own place, it's saved and linked just as before.
- A name may have about ten letters, from A to Z, digits, a little punctuation and ♥. Accents are dropped, and the page says what else it left out.
- The name field has no undo of its own. In it, the Undo in the browser's menus is the page's Undo too, which has only been tried by hand.
- The browser keeps one drawing. Someone who has none saved gets no notice on a link, and their first change keeps its drawing. A saved drawing that can't be read still counts as one.
- Moving the sun isn't a step to undo, and doesn't count as that first change. So Undo after "Keep as mine" leaves the link's sun.
- Leaving a link drops its changes, and any drag that's under way.
- Tabs share that drawing, and another tab's change is a step to undo. If two change it at once, the first to save wins, and Undo in the other brings back its own.
- If the saved drawing can't be read, the page says so, and at the next save moves it to the key `postcard.unread`.

## The code

It's all in site/src. The rules have no vars or views.

| Job | Files |
|-|-|
| Where the lines and rocks lie, and changing that | placing, layout, drawing, arrangement |
| From a line to a drive | sweep, huddle, detour, pilot, chassis, route |
| From a drive to marks | tread, wheel, odometry, footprint, sand |
| From marks to pixels, as Wasm in a worker | terrain, outcrop, light, relief |
| The page's state | desk, studio, playback, darkroom, pointing, keeping |
| What it shows | app, stage, toolbar, arrange_bar, link_notice, excuses, the panels and the pictures |

It uses Stet's look, icons, toasts, tooltips, shortcuts, undo and gestures, and the rules and buttons of extra/zoomable. It leaves the `Zoomable` view, in which a drag pans, since a drag here draws. It leaves extra/panes, since the controls have one useful size. It leaves extra/sortable, since the lines are on the sand and not in a list, and move one place at a time. The notice on a link isn't a toast, since a toast would lie over the sand.
