# Reviews

Bugs 1 to 4 below have been fixed, and so has the slanted line. The owner kept the other choices, which README.md gives under Limits.

## 2027-01-08, at 7c9b256

Places are in meters, east and then south. Each case starts on clear sand, and was seen on the built page in Chromium.

**Tried.** On the page: moving rocks by mouse, keys and touch, a second finger, Undo, a reload, two tabs at once, links that are cut short, and 1 km at two sites. After each of ten runs of 25 random actions, the saved picture was the same as that of a link to the drawing. In the planner: over 400,000 generated lines among moved rocks, and each figure with each of Jezero's rocks all over the field. I saw no panic, no lost drawing, no rock passed on the wrong side, and no proved rule broken.

### Bugs

**1. A figure on clear sand can print nothing, with no word of why.**
- Input: at Jezero, drag rock 4 from (44.3, 4.2) to (32, 8). Choose Draw, and press Heart.
- Right answer: README.md says that a figure on clear sand is driven from the start. If it has no room, the page should say so, as it does for a swept line or an added figure.
- What it did: the sand stays empty, with "0 m driven" and no message, mark or outline, so the button looks dead. The heart is saved all the same, and only choosing Arrange shows it and the reason. Loops does the same, and brings up the welcome hint. On a 2 m grid, 73 of the 1,300 ways to move one of Jezero's rocks do this to Loops.

**2. A line can print nothing, and be neither refused nor marked.**
- Input: at Meridiani Planum, sweep a circle with a radius of 1.5 m round (24, 12), clockwise from (25.5, 12). It's a drive of 9 m. In Arrange, drag the rock to (21.5, 12).
- Right answer: the line prints something, or Arrange marks it and says why, as README.md promises. It does print with the rock at (21, 12), and is marked at (22, 12).
- What it did: the sky crane sets the rover down, and it doesn't move. There's no track and "0 m driven", with no mark or reason.
- It needs no rock. Sweep (20, 10) to (21, 10) and back to (20, 10). That 2 m line is kept and prints nothing, with no message then or in Arrange.

### For the owner to decide

- **One narrow gap loses a whole line.** README.md says so, but it can be a long line: at Ares Vallis, moving rock 1 to (20, 5.5) took a 972 m drive to 0 m. Should the rover drive the parts that it can?
- **"No room" may be said of a gap that has room.** At Jezero, move rock 2 to (3.6, 10.9). A sweep from (2, 8) to (28, 8) is driven between rocks 1 and 2. Carry it on to (45, 8), past rock 3, which it would usually swerve round, and it's refused with "There's no room between those rocks". This follows from README.md's rule that such a line isn't bent at all.
- **A line that stays within 1.5 m of the rover counts as too short, however long it is.** At Meridiani Planum, drive to (24, 12), and sweep a circle of 1.3 m round that place. It's 8 m long, and the page asks for "a longer line". README.md gives about a meter as the least.
- **Tracks can leave the picture.** At Meridiani Planum, sweep (8, 2.2) to (36, 2.2), and drag the rock to (20, 2.5). The saved picture cuts off the swerve, with no warning. README.md names this.
- **A link that's cut exactly between two lines opens as if it were whole,** without the later lines. Any other cut that I tried was called damaged.

## 2027-01-08, again, at f4a32f8

The code is as it was, so the bugs above are still open. This looked at what that review left, on the built page in Chromium. Each case starts on a first visit.

**Tried.** Changes while a picture is being saved. Ctrl+Z from the buttons, the list of sites and the name field. Twenty odd names, strokes that leave the tread or the dial, and routes by keyboard. Storage that's full or blocked, and a ground that fails to load, which are all reported. Six screen sizes from 320 px, 72 changes of site in a row, and a sweep past 1 km. Links with empty lines, 1,000 lines or 60,000 points. Under seven suns, a drive that was watched gave the same picture as one printed all at once. I saw no panic, no growth in memory to speak of, and no control out of reach.

### Bugs

**3. Save picture can save bare sand, or another drawing, with no warning.**
- Input: press Clear sand, and choose Meridiani Planum. Sweep to and fro in 26 rows, from 3 to 40 m east, starting at (3, 3) and 0.7 m apart. That's a drive of 966 m. While the rover is driving, press Save picture, and a second later press Replay.
- Right answer: a picture of the whole drive as it was at the press, which is what comes after about 3 s if nothing else is pressed. Failing that, the page should say that it wasn't saved.
- What it did: it saved a picture with no tracks at all, and the rover hanging from the sky crane, though the drawing hadn't changed. Clear sand in place of Replay also saves bare sand.
- It can lose work. With a saved drawing of your own, open a link to that drive and press Rockets. Press Save picture, and a second later "Back to mine". The picture is of your own drawing, and the changed link is gone, with no Redo.
- The wait is under a second for the first Loops, and was 5 s for 630 m of zigzags.

**4. Ctrl+Z in the name field can blank the tread.**
- Input: type Ann in place of Mars. Click one empty square of the tread, which then has 113 cleats. Click in the name field, which is now empty, and press Ctrl+Z.
- Right answer: the square is undone, leaving ANN, since README.md says that Ctrl+Z undoes a change. At worst, nothing should happen.
- What it did: the tread went to 0 cleats, and a second Ctrl+Z didn't bring it back. It does the same after Hearts in place of the square. The Undo button restores it, but the blank tread is saved, so a reload loses the old one.

### For the owner to decide

- **A straight line that starts near the rover can be slanted all along its length.** On clear sand at Meridiani Planum, draw by keyboard from the rover at (4, 19.5) to (4, 18) to (34, 18). The rover drives one slant from (4, 19.5) to (34, 18), with no turn on the spot for the right angle. A line from (4, 18) with a point every meter is joined at once and driven level. Should the rover always get onto the line within a few meters?
- **Undo keeps 200 steps, which README.md doesn't say.** After "Keep as mine" and 200 presses of Space on the tread, Undo no longer reaches the drawing that was replaced.
- **Choosing Arrange can lose your place.** In a window of 768 by 1024, pan to the east edge without zooming, and choose Arrange. The view jumps back to the middle, and the rock at (44.3, 4.2) goes out of sight.
