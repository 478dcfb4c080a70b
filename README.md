# Six Wheels in Red Sand

This is a web page for space fans. You design a wheel tread and sweep a line across Mars, and a six-wheeled rover prints it in the sand under a low sun.

## Running it

The page is written in Stet, whose pages are experimental, and it has only been tried in Chromium. You need Node 22.15 or later, and the tests need Chromium too.

    stet run --watch    # serves it at http://127.0.0.1:8080
    stet test           # runs the tests
    stet prove          # proves the claims
    stet release        # writes the site to site/dist

## A first drawing

1. Open the page. The rover starts to drive three loops, with MARS on its wheels.
2. Press **Start on fresh sand**, and choose **Meridiani Planum** in the list at the top.
3. In the field beside Tread, replace Mars with `Ada`.
4. Hold the mouse button down on the sand, sweep a large L, and let go. A sky crane carries the rover there, and it prints ADA along your line, with a turn on the spot at the corner.
5. Press **Heart**. The bar under the sand says "Line 2 of 2, 100%, 0°".
6. Press **Smaller** five times. It now says "Line 2 of 2, 50%, 0°".
7. Drag the sun toward the rim of its dial, and the shadows grow longer.
8. Press **Save picture**. You get six-wheels.png, which is 2400 by 1200 pixels.

## What's proved, and what's only tested

The proofs hold for every input. They're about how the wheels turn, which track lies on top, keeping clear of rocks, the field's limits, and what arranging and links may change. The rules below say just what's proved. The rest is only tested, such as the way that the rover chooses, the light and the controls. The drawing of the rover has only been looked at, apart from where it is.

The proofs share three gaps.

- They don't rule out a panic.
- They don't cover the page. That it gives the rules the right drawing, ground and clicks, and then shows and saves their answers, is only tested.
- They say what a change to a line does if it's made. That Arrange makes each change that's allowed is only tested.

## Its rules

### The tread

Type a name, pick a pattern, or draw on the squares with a pointer or with the arrows and Space. The tracks that are already there are printed again. A name may have about ten letters, from A to Z, digits, a little punctuation and ♥. Accents are dropped, and the page says what else it left out.

**On firm ground, each wheel prints exactly one copy of the tread per revolution.** There are four sites, whose dark, deeply rippled drifts are soft. There a wheel skids and doesn't spin, so its print is stretched. The corner wheels swivel where they stand before and after a turn on the spot, and wherever the steering changes by more than 5° at once. That scuffs even firm ground, and isn't a revolution.

- It's proved that a wheel with no slip turns by exactly the distance that it travels, and that each revolution prints every column of the tread once, in order and unsmeared (wheel, tread).
- It's proved that a wheel skids for 60% of its travel at most, and turns for just the rest, to within a micrometer. Each mark of a skidding wheel blends two or three columns, and a wheel that doesn't travel doesn't turn (wheel).
- It's proved that at each step every wheel turns by its own travel and the slip under its own hub, and that none turns in a swivel or a flight (odometry).
- It's only tested that a revolution is 3.2 m, how far each wheel travels, where the ground is soft, and how a column becomes cells of sand. Tests read the tread back from all six tracks on straights, bends and turns on the spot, though on a straight they see just three rows of a front track.

### The tracks

**Later tracks always press over earlier ones.**

- It's proved that following a line only adds steps after the earlier ones, and that the wheels go through them in that order (pilot, odometry).
- It's proved that each cell of sand has the mark of the last step that touched it, and that no other cell changes. Within a step, a wheel presses after those ahead of it (relief, sand).
- It's proved that a footprint marks just the field's cells whose middles are in the strip under its wheel, with none cut off (footprint, grid). That relies on a check of each footprint: its direction has a length of 1, and it's within 1,000 km of the field.
- It's only tested that the lines and their steps are passed on in order, what a strip's size, place and depths are, that strips leave no gaps, and that the picture shows the result.

### Drawing a line

With Draw on, sweep a line on the sand. A blue line shows what the rover will drive, with a dot for each turn on the spot, and Escape abandons it. To use the keys, tab to the sand and press Enter. The arrows move a cursor by half a meter, Space adds a point, and Enter adds the last one and drives the line.

A figure's button adds it as the last line, picked, with Arrange on. But if the sand is clear, or has only a figure that lies just as it came, the new figure takes its place and is driven from the start.

**A line that starts within 1.5 m of the rover's middle goes on from its tracks,** and the sky crane carries it to any other. The rover joins the line at the first point that's over 1.5 m away. If that's over 2 m from the point before, it joins where the line is 1.5 m away, and may turn on the spot there. Away from rocks, it's within 20 cm of a straight line from 5 m onward, however few points that has.

**A bend tighter than the steering allows becomes a turn on the spot.**

- It's proved that the move toward a point is an arc if the point is ahead and needs a radius of 2.5 m or more. Otherwise it's a turn on the spot, which leaves the rover's middle where it was (chassis). Each move is also checked, since its type can't hold a tighter arc.
- It's only tested that a move reaches or faces its point, that one with room is driven, and that the points are chosen so that the rover follows the line and turns just once at a corner.

A swept line's points are 30 cm or more apart, so a bend has to be somewhat wider than 2.5 m to be driven without stopping. These margins are tested on samples, away from rocks.

| The line | Turns on the spot |
|-|-|
| A circle with a radius of 1.2 to 2.49 m | At least two |
| A steady circle of 2.7 m or more, with points 32 cm apart | None |
| A steady circle of 2.9 m or more, with points 80 cm apart | None |
| A circle of 4 m, with 3 cm of shake to each side | At most one |
| A circle of 5 m, with the same shake | None |
| A corner of up to 23° between long straight lines | None, as it's rounded |
| Such a corner of 26° or more | One |
| A bend of 25° with a radius of 1 to 2.3 m | None, as it's rounded |
| Such a bend of 45° | One |
| Doubling back by 60 cm in a straight line | None, as it's ignored |
| Doubling back by 1.1 m | Two |

Between those, the rover may stop for a bend that it could have steered. A steady circle of 2.6 m gets about seven turns, and a shaky one of 3 m can get several.

### The field and the range

**Lines stay in the field of 48 m by 24 m, and add up to at most 1 km at their present sizes.**

- It's proved that a line which would fit anywhere at its new size and angle is placed wholly in the field, and slides by as little as it can. One that wouldn't fit is refused (drawing).
- It's proved that no change to a line, and no link or save that's read, breaks either limit. The total is checked each time, and only one of over 1 km is refused (arrangement, postcard).
- It's only tested how a line is measured, that a sweep stops at 1 km, that a figure is refused only if it would go over, and that a good link is read.

### Passing rocks

**Rocks are never driven through.** If one is put where the rover waits, the rover waits at the nearest place, by half meters, that's outside the rocks' dotted rings.

- It's proved that whenever the rover is on the ground, its middle is at least 2.25 m from the edge of each rock. That holds because its start and every move are checked (route, drawing).
- It's proved that it prints nothing in flight, never takes off partway through a move, and never ends in the air. A flight is refused just when there's no room to land (route, sand).
- It's proved that the place where it waits is outside every ring (sites).
- It's only tested that there always is such a place, that the wheels and footprints are within those 2.25 m, that steps are at most 5 cm apart, and that the rocks you see are those it avoids. So is the sky crane's lifting it clear of a rock from 2.3 m away, since the claims allow any height.

**The rover goes round a rock on the side that you drew.**

- Where a line is inside a ring but off the stone, the rover keeps to the ring, even if the line begins, ends or lies wholly there. Seen from the rock's middle, it goes the same way as the line, and as far overall, so going partway round and back cancels out.
- Where a line crosses the stone, that part goes the shorter way. An end on the stone is cut back to where the line met it.
- Rings that overlap by 25 cm or more count as one, and the rover follows their outline.
- The rover's middle may cut inside a ring by up to 30 cm. Near a rock, its swerve can cut a corner by more than a meter, even outside the ring.

This is only tested, on generated lines and crowds of rocks, where a drive agrees with a slow model to within 9°. Among crowds, the model leaves out a line that ends on a stone or has a corner on stones that touch, and a rock that's wholly under another.

### A line that prints nothing

**Every line either leaves tracks, or the page says why not.** The code calls such a line undriven. A sweep that would be undriven is refused, and any other undriven line stays in the drawing. There are three reasons.

- It's *too short* if it's under about a meter, or doubles back so soon that the rover would roll less than half a meter.
- It's *on a stone, or too near one* if it's wholly on a stone, if a rock leaves under about a meter of it, or if it doubles back like that and enters a ring.
- There's *no room* if it goes between rocks that are too close for the rover. Moving a rock may cause that.

With any tool on, the reason takes the welcome hint's place, and hides while you sweep. Draw and Pan name up to 11 lines for each reason, and count the rest. Only Arrange marks them on the sand, and it names just the picked one, or else the first.

- It's proved that an undriven line leaves the route exactly as it was. Any other adds at least half a meter to the distance driven, to within a micrometer, because that's checked for each line (pilot).
- It's proved that the list which the page explains has every undriven line, and no other (drawing).
- It's only tested which lines are undriven and why, what the page says and marks, and that the distance driven is how far the rover rolls.

### Picking and dragging

With Arrange on, a click or a tap picks a line or a rock. So do the buttons under the sand, and on the sand Enter picks the next line and Shift+Enter the one before. The camera goes to a pick that's out of sight, or to a rock that's up by the toolbar.

- It's proved that a click on a stone picks a rock that lies there. Any other click picks the nearest line within 2 m, or the later of two equally near (arrangement).
- It's proved that a drag takes the picked line if that's within 2 m. Otherwise a drag from a stone takes a rock that lies there (arrangement).
- It's proved that after a change to a line, the pick is on the same line, or on none if that was removed (arrangement).
- It's only tested what counts as on a stone, and how distances are measured, to the millimeter.

Where stones overlap, a click picks the one whose middle is nearest, and a drag takes the picked one first. Any other drag takes the line that a click would pick, or pans if there's none. A drag picks what it takes. Escape or a second finger abandons it, and so does leaving a link or a change to the lines.

**The pick never passes to a different line.** It's let go by Escape when there's no drag, by a click elsewhere, by leaving Arrange, and by any change to the lines but arranging it, such as an Undo or a Redo. A rock is also let go by a change of site, and when an Undo, a Redo or another tab moves a rock.

Each arrow moves what's picked by half a meter, and Delete or Backspace removes a picked line. These keys work wherever the focus is, unless that control has a use for them.

### Arranging a line

The buttons under the sand resize the picked line from 20% to 400%, turn it by 15°, put it earlier or later in the drive, and remove it. Angles run clockwise, from 0° to 345°. A line that has slid in from the edge stays there until Undo, and is resized and turned about where its middle now is.

**Arranging never wears a line out.** Put back at its place, size, angle and order, it gives exactly the same tracks.

- It's proved that no change to a line touches the points that it was drawn with, the site, the rocks, the tread, or the other lines and their order. Earlier and Later move it by one place, and change nothing else (arrangement).
- It's proved that a line of one point or more that's put back is the very same line, and that at 100% and 0° its shape is exactly as it was drawn (drawing, placing).
- It's only tested how far each key and button moves, resizes or turns it, against a slow model. So are reading it back from a save or a link, and leaving no tracks where it used to be.

### Moving a rock

A rock's middle may go anywhere in the field, even onto a line or another rock. While it's dragged, a circle shows where it will lie, with all the rings, and the stone and the tracks follow when it's dropped. Clear sand and the figures leave the rocks where you put them. Another site forgets your moves, and Undo brings them back.

**Moving a rock changes nothing else, and putting it back gives exactly the same picture.**

- It's proved that a move leaves the lines, the tread, the site and the other rocks as they were. The rock goes as far as it's asked, or else to the field's edge, and keeps its number and size. Any other change, such as removing it, does nothing (arrangement, layout).
- It's proved that moving it back gives the very same drawing (arrangement). Each rock's place is checked, in a link too, since its type can't hold one outside the field.
- It's only tested that the same drawing gives the same picture, and that a rock keeps its shape, takes its shadow along and leaves plain ground.

### The sun and the camera

Drag the sun round its dial, whose rim is the horizon, or use the arrows there, with Shift for a degree at a time. Zoom with the wheel, a pinch or the buttons. Pan with the hand, two fingers, Shift or the right button.

### Undo and saving

Ctrl+Z and Ctrl+Shift+Z do what Undo and Redo do, even in the name field, which has no undo of its own. There the Undo in the browser's menus is the page's too, which has only been tried by hand. An arrow that's held down is one step to undo, and moving the sun isn't a step.

The browser keeps one drawing, which all its tabs share, and another tab's change is a step to undo. If two change it at once, the first to save wins, and Undo in the other brings back its own. If the saved drawing can't be read, the page says so, and at the next save moves it to the key `postcard.unread`.

**A saved picture is of the drawing and sun as they were at the press,** with the whole drive, whatever you do while you wait. Its button is busy until it comes, and the rest of the page goes on working. If the sand changes meanwhile, the picture is printed again in another worker, which takes longer, and the page says so if it can't be made.

### Links

Copy link puts the whole drawing in a link. You can change a link's drawing as you like, with Undo and Redo. A notice says that it isn't saved, and a reload shows it as it was sent. "Back to mine", the browser's Back, or Undo with nothing left to undo shows your own, and drops those changes. After "Keep as mine", one Undo brings back your drawing, but not your sun.

If you have no saved drawing, there's no notice, and your first change keeps the link's. Moving the sun doesn't count as that change, and a saved drawing that can't be read still counts as one.

**Nothing that you do to a link's drawing changes your saved one, until you press "Keep as mine".**

- It's proved that opening or leaving a link leaves your own drawing, sun and steps to undo as they were. So do changes, the sun, Undo and Redo while it shows. "Keep as mine" makes the drawing and sun that show into your own (desk).
- It's only tested that your own drawing is the one that's saved, that the address chooses the link, and that only the button keeps a link if you have a saved drawing.

**Old links and saves still open, and keep their tracks.** A drawing is written in the earliest version that can hold it: 3 with a moved rock, 2 with an arranged line, and otherwise 1. Versions 1 and 2 have each rock in its own place, and an earlier page can't read a later version. The only tracks that may differ are those of a drawing with a line that rolls less than half a meter, or one that starts within 1.5 m of the rover and has points over 2 m apart. This is only tested, against pinned sums of tracks and pictures.

## Limits

- A line that goes between rings that count as one isn't bent at all, even round other rocks. So it prints nothing unless the rover has room all along it, and one narrow gap loses a whole line.
- A line that stays within 1.5 m of the rover is too short, however long it is.
- A sweep that reaches 1 km and is also refused for a rock shows only the message about the range.
- Tracks can leave the field and the picture, since the rover keeps to your side even of a rock at the edge.
- A drive can be longer than its lines. With the rocks apart, it's about 6 times as long for circles that hug the smallest stone, and nearly 10 times for a line that goes to and fro across it.
- Printing 1 km again takes a few seconds, or tens of seconds if it's mostly turns on the spot. A drive of 9 km took 30 to 50 s, while the page went on responding.
- Each change in Arrange plans the whole drive again. That held the page up for under 0.1 s with 150 m of lines, 0.1 to 0.7 s with 1 km, and about 2 s for a drive of 9 km.
- A link that's cut exactly between two lines opens without the later ones.
- Undo keeps 200 steps.
- Choosing Arrange can put an unzoomed view back in the middle.

## The code

It's all in site/src, and the names in parentheses above are its files. The first five rows here are the rules, which have no vars or views.

| Job | Files |
|-|-|
| The field and its ground | field, grid, geometry, sites |
| A drawing, and changing it | drawing, placing, layout, arrangement, figures, desk, postcard |
| From a line to a drive | sweep, path, joining, rings, huddle, detour, pilot, chassis, route, undriven |
| From a drive to marks | tread, patterns, lettering, font, wheel, odometry, footprint, sand |
| From marks to pixels, as Wasm in a worker | terrain, outcrop, sun, light, relief |
| The drawing that's open | studio, playback, keeping, links |
| Pictures of it | plate, darkroom, saving_pictures |
| What the person is doing | tools, gesture, pointing, keyboard, arrows, picking, viewfinder, camera |
| What the page shows | app, stage, hints, toolbar, arrange_bar, link_notice, and each _panel and _picture |

Tests that use the page share the helpers in visitor.tests, and samples.tests has lines and drawings for any test. The pinned sums are in old_drawings.tests. Slow models, spec functions and the numbers that claims and tests write out again are there to check the code, so keep them apart from it.

The page uses Stet's look, icons, toasts, tooltips, undo and gestures, and the rules and buttons of extra/zoomable. It leaves these parts.

- The `Zoomable` view pans on a drag, and a drag here draws.
- The shortcuts' `Listener` leaves Ctrl+Z to a text field, so the page uses just their names for keys.
- extra/panes isn't needed, since the controls have one useful size.
- extra/sortable is for lists, and the lines are on the sand and move one place at a time.
- The notice on a link isn't a toast, which would lie over the sand.
