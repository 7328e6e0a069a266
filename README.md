# Sand Drawing Table

This program simulates a table where a hidden two-jointed arm drags a ball through sand. You give it
line drawings, as text or SVG, and it gives you a picture of the finished sand, the motor steps that
would draw it, and a report.

The ball can never be lifted, so it leaves a groove even on its way from one of your lines, or
**strokes**, to the next. That journey is a **route**. The program orders your strokes so that routes
follow grooves that are already there, or cross ground that will be covered later. Where there's no such
way, the route has to leave a line that you didn't draw. That's a **cut**, and the report lists each one.

## Running it
From the project's folder, these commands build the program, draw a flower, wipe it away and draw a boat:

    stet build -o tmp/sand
    tmp/sand examples/flower.txt examples/wipe.txt examples/boat.txt --picture tmp/boat.png --steps tmp/steps.txt

The run takes about a second. It saves the picture and the steps, which are both optional, and prints:

    Strokes: 37, 71830 mm
    Routes along grooves: 3024 mm
    Routes that are covered later: 655 mm
    Time: 0:25:52
    Cuts across the design: 2, 37 mm
      15.9 mm from 150.4,116.2 to 138.8,105.3, on the way to examples/boat.txt:11
      21.0 mm from -131,137.7 to -116.5,122.4, on the way to examples/boat.txt:10

`--speed` sets the ball's speed (50 mm a second), and `--shoulder-limit` and `--elbow-limit` set the
joints' limits (90 and 120 degrees a second).

| Exit code | Meaning |
|-|-|
| 0 | The run finished, whatever the report lists. |
| 1 | A drawing has a mistake, or an SVG was refused. |
| 2 | An option is wrong, a file can't be read, or an output would replace an input, the other output or the report. |
| 3 | An output couldn't be written. |

## Reading the report
- **Strokes** gives their number and their length. A wipe is drawn as a tight spiral over the whole
  table, called a **pass**, and each pass counts as a stroke of 64 meters.
- The two **Routes** lines give the length of the routes that do no harm.
- **Time** is how long a real table would take, with any pauses.
- **Cuts** lists each one with its length, its ends, and the file and line of the stroke that it leads to.
  Here they lead to the gull and the sun, which touch nothing else. To get rid of a cut, add a line of
  your own that joins the two parts.

A stroke is **faint** if the wipe before it left too little sand to make a clear groove. If there are
any, the report ends with the file and line of each:

    Faint strokes, on too little sand: 1
      plan:3

The report covers each **finished design**, which is whatever shows during a pause or at the end. So the
flower needs no cuts above, since it's wiped away, but it would if a pause came before the wipe.

## Writing a drawing
A text file has one stroke, SVG, wipe or pause on each line. Places are in millimeters from the center,
with y running up, and numbers are separated by spaces or commas. Strokes must stay within 200 mm of
the center.

    line 0,0 40,0 40,30           # through any number of points; one point makes a dot
    circle 0,0 50                 # a center and a radius
    curve 0,0 10,30 30,30 40,0    # cubic Béziers: a first point, then three more for each bend
    svg 90,0 70 my fish.svg       # an SVG, fitted to the circle with that center and radius
    wipe                          # erases the table
    pause 600                     # shows the table for a whole number of seconds, from 1 to 86400

A drawing ends at a wipe, a pause or the end of its file, and drawings go on top of each other in the
order given. Within one, the program chooses each stroke's turn and direction, and where to start a loop.
The ball starts at the center. It's 12 mm across, and its groove is 6 mm wide.
examples/playlist.txt shows two designs in turn.

## Using SVG artwork
A file whose name ends in `.svg`, such as examples/fish.svg, is a drawing by itself, and is fitted to a
circle of radius 190 mm. An `svg X,Y RADIUS NAME` line fits one to a circle of your own, and adds its
strokes to that drawing. NAME may have spaces, and is found from the text file's folder. The fit goes by
the smallest circle that holds the strokes, so the page's size and `viewBox` are ignored.

The program draws the outline of each `path`, `line`, `polyline`, `polygon`, `rect`, `circle` and
`ellipse` that a browser would show. It follows groups, transforms, `use`, `style` attributes and plain
class rules. It ignores widths, dashes and colors, except that `none` and `transparent` don't show.

It refuses a file, and names the line and the cause, if the file has:
- text, images, clipping, masks, markers, symbols or an inner `svg`, unless they're hidden or unused
- lengths in units other than px, or a style rule other than a plain class rule that sets what shows
- animation, scripts or a style sheet in another file
- broken XML, path data or transforms, or a `use` that leads nowhere, to another file or back to itself
- nothing to draw, only one point, or over 10,000 strokes

## What to expect of the sand
**Close lines make a solid fill.** That takes three or more lines, 6 mm apart or less, that run side by
side for 18 mm, or else a solid patch 18 mm across. Each line pushes sand into the one before, so only
the last is still a groove, and a route along any other is a cut. The ball may go back along lines that
are further apart with no report. That can still leave a slight ring or band, even at 8 mm apart.

**A wipe takes one pass or two, and each takes about 22 minutes.** Passes take turns, inward and outward,
and the last one before a drawing has to end at the center or the edge, whichever the drawing comes
nearer. A wipe takes a second pass when its first would end at the wrong place.

**One wipe may not erase everything.** A stroke that ran along the spiral's turns, such as
`circle 0,0 150`, can leave a ring. That isn't a cut, and a second wipe takes it away.

**A solid fill can make later strokes faint,** since one wipe doesn't bring all of its sand back. A stroke
is faint if more than half of it has under 0.975 mm of sand on one side, where a flat bed has 1.6 mm.
More wipes help, except within 6 to 10 mm of the center, where any outward pass leaves little.

NOTES.md has the finer rules for routes, fills, wipes, pauses and SVGs.

## The steps file
After a heading, each line has a time in microseconds, and then the shoulder's step and the elbow's,
as 1, 0 or -1. A turn is 12,800 steps, and both links are 102.5 mm long. The arm starts with its
upper link along the x axis and its elbow folded shut. A shoulder step of 1 turns it
counterclockwise, and an elbow step of 1 opens it, by turning the forearm clockwise.
A pause has no line. The steps after it just come that much later.

## What's proved, and what's only tested
The program reads your drawings, plans the strokes and routes, and steers the arm along that plan.
**Those three jobs are only tested, apart from what this table says, and its proofs rely on them.**

| Subject | Proved | Only tested |
|-|-|-|
| Sand | Its total never changes. Only the sand under the ball moves, and the bed is never leveled during a run. | Working out where the ball is, and the picture. |
| Joints | Neither ever steps faster than its limit, even near the center. | The arm keeps within 0.2 mm of each stroke, and draws it once and whole. |
| Steps | The file's text has each motor step once, in order. | Getting that text into the file. |
| Cuts | The report lists each move that the plan marks as a cut, once and in order, and no other. | **Every route that shows is marked as a cut,** and no cut has a harmless way round. The report's words and numbers are right. |
| Faint strokes | After each wipe, just the strokes that are shown before the next are judged, and each that's judged faint is listed. | **The judging itself,** and that the list is in order and has no others. |
| Wipes | The chosen passes take turns. A wipe gets one, or at most two if strokes come next, and the last runs the way that was picked for those strokes. | Picking that way, sparing the first wipes a second pass, and putting the passes into the plan. |
| Pauses | Each keeps its place and lasts its full time. During one, no motor steps, and neither the ball nor any sand moves. | The report prints the exact time. |
| Files | Nothing is saved until the drawings have been read with no error, and never over an SVG that was read. | The system's answer on which names are the same file. Sparing your text drawings, the other output and the report. |
| SVG | One that's accepted has 1 to 10,000 strokes. | Which shapes are drawn and where, and which files are refused. No test asks a real browser. |

That an `svg` line's strokes are on the table is checked on every call. So are the indexes and arithmetic
that the compiler couldn't prove safe.

The tests judge generated designs by a plain model of fills, which accepts either answer near a limit,
and by the sand itself. They also check that grooves stay plain after six wipes, that 10,000 small
strokes take under ten seconds, and that a separate program can replay the steps file.

## Working on it
`stet prove` checks the proofs, and `stet test --scripts` runs the tests. Start reading at src/main.stet.
src/planner.stet chooses the routes, src/burial/grooves.stet says when a groove is lost in a fill,
src/machine.stet moves the ball and the sand, and src/svg/artwork.stet reads SVG. Most tests sit beside
their module, and src/testing has the helpers and models that they share. The scripts in test/ try the
built program.
