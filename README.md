# Six Wheels in Red Sand

Design a wheel tread, sweep a line across Mars, and watch a six-wheeled rover print it in the sand under a low sun.

It's a web page written in Stet. Stet's pages are experimental, and this one has only been tried in Chromium.

    stet run --watch    # serves it at http://127.0.0.1:8080
    stet test           # needs Node 22.15 or later, and Chromium
    stet prove
    stet release        # writes the site to site/dist

## Using it

- **The tread.** Type a name, pick a pattern, or draw on the squares. The tracks that are already there are printed again with the new tread.
- **The route.** Sweep a line on the sand, or start from a figure. While you sweep, a blue line shows what the rover will drive, with a dot for each turn on the spot. Escape abandons it. Start on the rover to go on from its tracks. Start anywhere else, and a sky crane carries it there.
- **The ground.** The dark, deeply rippled drifts are soft, and the rest is firm. There are four sites.
- **The sun.** Drag it round its dial, or use the arrow keys there. The rim is the horizon.
- **A closer look.** Zoom with the wheel, a pinch or the buttons. Pan with the hand, two fingers, Shift or the right button.
- **Keeping it.** The drawing is saved in the browser, and Ctrl+Z undoes a change. Copy link puts the whole drawing in a link, and Save picture gives a PNG of 2400 by 1200.

## Its rules

**On firm ground, each wheel prints exactly one copy of the tread per revolution.**
- Proved (wheel.stet): a wheel with no slip turns by exactly the distance that it travels, and each 3.2 m of that brings every column of the tread to the ground once, in order and unsmeared. A wheel that slips turns by less, so its print is stretched.
- Only tested: how far each wheel travels, where the ground is soft, and how a column becomes cells of sand. One test reads the tread back out of a straight track.

**A bend tighter than the steering allows becomes a turn on the spot.**
- Proved (chassis.stet): the move toward a point ahead is an arc if that needs a radius of 2.5 m or more. If it needs less, or the point isn't ahead, the move is a turn on the spot. The type of a move can't hold a tighter arc.
- Only tested: choosing those points so that the rover follows the line, and turns just once at a corner.

**Later tracks always press over earlier ones.**
- Proved (sand.stet): pressing a footprint gives each of its cells the footprint's depth, whatever was there before, and changes no other cell.
- Only tested: a footprint's shape, that footprints are pressed in the order that they're driven, and that the picture shows the result.

**Rocks are never driven through.**
- Proved (route.stet): at every step of a route at which the rover is on the ground, its middle is at least 2.25 m from the edge of each of the route's rocks. That holds because every move is checked, and refused if it comes nearer.
- Only tested: that the wheels are within those 2.25 m, that steps are at most 5 cm apart, that the rocks which are drawn are those which are avoided, and that a line is bent round a rock and not refused.

The light, the camera, Undo, saving and the controls are only tested. The drawing of the rover has only been looked at, apart from where it is.

## Where the brief was silent

- In soft ground a wheel skids, by up to 60%, since that's what stretches a print. A wheel that spun would squeeze it.
- The corner wheels swivel where they stand before and after a turn on the spot. That scuffs the sand under them, even on firm ground.
- A line that crosses a rock swerves round it, and an end that's too near one is cut off. A line of less than about a meter isn't driven.
- A drawing's lines may add up to 1 km. Printing that much again with a new tread takes a few seconds.
- A name may have about ten letters, from A to Z, digits, a little punctuation and ♥. Accents are dropped, and the page says what else it left out.
- The browser keeps one drawing. One that's opened from a link replaces it only once you change that drawing.

## The code

It's all in site/src. The rules have no vars or views.

| Job | Files |
|-|-|
| From a line to a drive | sweep, detour, pilot, chassis, route |
| From a drive to marks | tread, wheel, odometry, footprint, sand |
| From marks to pixels, as Wasm in a worker | terrain, outcrop, light, relief |
| The page's state | studio, playback, darkroom, pointing, keeping |
| What it shows | app, stage, toolbar, the panels and the pictures |

It uses Stet's look, icons, toasts, tooltips, shortcuts, undo and gestures, and the rules and buttons of extra/zoomable. It leaves the `Zoomable` view, in which a drag pans, since a drag here draws. It leaves extra/panes, since the controls have one useful size.
