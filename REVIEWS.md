# Reviews

## 2027-01-08, at 7c9b256

Places are in meters, east and then south. Each case starts on clear sand, and was seen on the built page in Chromium.

**Tried.** On the page: moving rocks by mouse, keys and touch, a second finger, Undo, a reload, two tabs at once, links that are cut short, and 1 km at two sites. After each of ten runs of 25 random actions, the saved picture was the same as that of a link to the drawing. In the planner: over 400,000 generated lines among moved rocks, and each figure with each of Jezero's rocks all over the field. I saw no panic, no lost drawing, no rock passed on the wrong side, and no proved rule broken.

### Bugs

**1. A figure on clear sand can print nothing, with no word of why.**
- Input: at Jezero, drag rock 4 from (44.3, 4.2) to (32, 8). Choose Draw, and press Heart.
- Right answer: README.md says that a figure on clear sand is driven from the start. If it has no room, the page should say so, as it does for a swept line or an added figure.
- What it did: the sand stays empty, with "0 m driven" and no message, mark or outline, so the button looks dead. The heart is saved all the same, and only choosing Arrange shows it and the reason. Loops does the same, and brings up the welcome hint. On a 2 m grid, 73 of the 1,300 ways to move one of Jezero's rocks do this to Loops.

**2. A line can print nothing, and be neither refused nor marked.**
- Input: at Meridiani Planum, sweep a circle with a radius of 1.5 m round (24, 12), clockwise from (25.5, 12). It's a drive of 9 m. In Arrange, drag the rock to (21.5, 12).
- Right answer: the line prints something, or Arrange marks it and says why, as README.md promises. It does print with the rock at (21, 12), and is marked at (22, 12).
- What it did: the sky crane sets the rover down, and it doesn't move. There's no track and "0 m driven", with no mark or reason.
- It needs no rock. Sweep (20, 10) to (21, 10) and back to (20, 10). That 2 m line is kept and prints nothing, with no message then or in Arrange.

### For the owner to decide

- **One narrow gap loses a whole line.** README.md says so, but it can be a long line: at Ares Vallis, moving rock 1 to (20, 5.5) took a 972 m drive to 0 m. Should the rover drive the parts that it can?
- **"No room" may be said of a gap that has room.** At Jezero, move rock 2 to (3.6, 10.9). A sweep from (2, 8) to (28, 8) is driven between rocks 1 and 2. Carry it on to (45, 8), past rock 3, which it would usually swerve round, and it's refused with "There's no room between those rocks". This follows from README.md's rule that such a line isn't bent at all.
- **A line that stays within 1.5 m of the rover counts as too short, however long it is.** At Meridiani Planum, drive to (24, 12), and sweep a circle of 1.3 m round that place. It's 8 m long, and the page asks for "a longer line". README.md gives about a meter as the least.
- **Tracks can leave the picture.** At Meridiani Planum, sweep (8, 2.2) to (36, 2.2), and drag the rock to (20, 2.5). The saved picture cuts off the swerve, with no warning. README.md names this.
- **A link that's cut exactly between two lines opens as if it were whole,** without the later lines. Any other cut that I tried was called damaged.
