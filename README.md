# Sand Drawing Table

A simulated table where a hidden two-jointed arm drags a ball through sand. You supply line
drawings, as text or SVG. It orders their strokes, and connects them along existing grooves or over
ground that will be covered later. Then it runs the motors, the ball and the sand together, and gives
you a shaded picture, the motor steps, and a list of the routes that had to cut across your design.

    stet build -o tmp/sand
    tmp/sand examples/flower.txt --picture tmp/flower.png
    tmp/sand examples/flower.txt examples/wipe.txt examples/boat.txt --picture tmp/boat.png --steps tmp/steps.txt

The last of those takes about a second, and prints:

    Strokes: 37, 71830 mm
    Routes along grooves: 3024 mm
    Routes that are covered later: 655 mm
    Time: 0:25:52
    Cuts across the design: 2, 37 mm
      15.9 mm from 150.4,116.2 to 138.8,105.3, on the way to examples/boat.txt:11
      21.0 mm from -131,137.7 to -116.5,122.4, on the way to examples/boat.txt:10

`--speed` sets the ball's speed (50 mm a second), and `--shoulder-limit` and `--elbow-limit` set the
joints' limits (90 and 120 degrees a second). The exit code is 0 even if there are cuts or faint
strokes, 1 for a mistake in a drawing or a refused SVG, and 3 if output couldn't be written. It's 2 for
a bad option, an unreadable drawing or SVG, or an output that would replace one of those, or replace
the report, as in `--steps x > x`.

## Drawings
A text drawing has one stroke, SVG, wipe or pause on each line. Places are in millimeters from the
center, with y running up, and numbers are separated by spaces or commas. Strokes stay within 200 mm
of the center.

    line 0,0 40,0 40,30           # through any number of points; one point makes a dot
    circle 0,0 50                 # a center and a radius
    curve 0,0 10,30 30,30 40,0    # cubic Béziers: a first point, then three more for each bend
    svg 90,0 70 my fish.svg       # an SVG, fitted to the circle with that center and radius
    wipe                          # erases the table; the strokes after it are a new drawing
    pause 600                     # shows the table for so many seconds, and also ends a drawing

Drawings go on top of each other in the order given. Within one, the tool chooses each stroke's turn
and direction, and where to start a loop. The ball starts at the center, and its groove is 6 mm wide.
To get rid of a cut, add a line of your own that joins the two parts.

## SVG artwork
A drawing whose name ends in `.svg`, in any case, is read as SVG and fitted to a circle of radius 190 mm
round the center. This is examples/fish.svg:

    <svg xmlns="http://www.w3.org/2000/svg" viewBox="0 0 100 100">
      <title>A fish in a bowl</title>
      <style>.ink { fill: none; stroke: navy } .sketch { display: none }</style>
      <defs>
        <path id="fin" d="M0 0q6-14 20-12L16.7 4.5"/>
      </defs>
      <g class="sketch"><text x="5" y="8">Bigger fins?</text></g>
      <g class="ink" transform="translate(50 50)">
        <circle r="48"/>
        <path d="M-48 0h12C-24-24 8-24 22 0l14 13a24 24 0 0 1 0-26L22 0C8 24-24 24-36 0"/>
        <path d="M-20.8-15.1q12 15.1 0 30.2M-14.8 0H22"/>
        <ellipse cx="-26" cy="-2" rx="2" ry="2.5"/>
        <use href="#fin" x="-8" y="-18"/>
        <use href="#fin" x="-8" y="-18" transform="scale(1 -1)"/>
      </g>
    </svg>

`tmp/sand examples/fish.svg --picture tmp/fish.png` draws its seven strokes, with one cut, to the eye:

      20.4 mm from -124.7,27.2 to -109.2,13.9, on the way to examples/fish.svg:12

In a text drawing, `svg X,Y RADIUS NAME` fits an SVG to a circle of your own, whose radius is above 0.
Its strokes join that drawing, so your own lines can connect them. NAME is the rest of the line before
any comment. It may have spaces, and is found from the drawing's folder.

To fit, the smallest circle that holds the strokes is moved and scaled onto the given one. The artwork
stays the way up that a browser shows it. The page's size and `viewBox` are ignored, so shapes off the
page count. The strokes are then treated as if you'd typed them, in the file's order and direction. The
report and errors give the SVG's name as you typed it, and the line where the shape's own tag starts.

What's drawn:
- `path`, `line`, `polyline`, `polygon`, `rect` with any rounded corners, `circle` and `ellipse`. Each
  subpath that's more than a move is a stroke, as is each other shape, and closed ones are loops.
  Curves are as true as typed ones, however much they're enlarged.
- A filled shape gives its outline, and so does a `line` that has only a fill. Widths, dashes and all
  colors but `transparent` are ignored.
- Groups nest, and every kind of `transform` applies. `use` draws a copy of a shape or a group, and
  what's in `defs` is drawn only that way.
- Nothing is drawn that a transform squashes flat.
- Nothing is drawn that's hidden by `display`, `visibility` or an `opacity` of 0, or whose `stroke` and
  `fill` are both `none`. A fill or a stroke also counts as `none` if it's `transparent`, or if its
  `fill-opacity` or `stroke-opacity` is 0. All of those come from attributes, `style` and plain class
  rules (`.a, .md\:b {…}`), and are inherited and overridden as in a browser. A fill or a stroke that's no
  valid paint, such as `null`, is passed over, so the one that it would have overridden counts.
- Titles, metadata, comments, a doctype and editors' own tags are passed over.

What's refused, with exit code 1, no output, and the file, the line and the cause:
- Anything else that changes which lines show, unless it's hidden or unused: text, images, clipping,
  masks, markers, symbols, an inner `svg`, or a shape's length in units other than px. So is any other
  style rule that sets the properties above. NOTES.md lists some rarer things, such as animation,
  scripts and style sheets in XHTML tags.
- Broken XML, path data or transforms.
- A `use` that leads nowhere, to another file or back to itself.
- Artwork with nothing to draw, only one point, or over 10,000 strokes.
- A placed stroke that lands over 200 mm from the center. That names the `svg` line.

## Wipes
A wipe is a pass of a tight spiral over the whole table. A pass carries some sand the way that it runs,
so passes take turns, inward and outward, through the whole run. The last one before a drawing ends at
the center or the edge, whichever the drawing comes nearer.

**A wipe takes two passes when one would end at the wrong place, and each takes about 22 minutes.** So
if two drawings both come nearer the center, or both nearer the edge, and each has one wipe before it,
the second of those wipes takes two. Several wipes with no strokes between them add one pass at most,
and none if they're the run's first or nothing follows them. The report counts each pass as a stroke.

A wiped stroke that ran along the spiral's turns can leave a ring, as `circle 0,0 150` does. That isn't
a cut, and a second `wipe` takes it away.

## Faint strokes
A solid fill pushes sand aside, and one wipe doesn't bring it all back. Sand may also creep over a long
run, and any outward pass leaves little within 6 to 10 mm of the center.

A stroke is faint if the last wipe before it left too little sand along more than half of it. **Too little
is under 0.975 mm**, on average from the line to 6 mm out, on whichever side has less. That much makes a
groove about 0.4 mm deep, and a flat bed has 1.6 mm. If a finished design has faint strokes, the report
ends with a line for each, in the order drawn:

    Faint strokes, on too little sand: 1
      plan:3

**More wipes help.** After six solid discs with a wipe after each, five more bring the sand back. They
don't help right at the center. A pass is never listed, and nor is a stroke with no wipe before it, or
one that's wiped before it's shown.

## Pauses
`pause SECONDS` stops the table, to show a design. It takes one whole number from 1 to 86400. This
playlist is examples/playlist.txt:

    svg 0,0 190 fish.svg
    pause 600
    wipe
    line 0,0 0,120
    circle 0,0 120
    pause 300

`tmp/sand examples/playlist.txt` prints:

    Strokes: 10, 67700 mm
    Routes along grooves: 705 mm
    Routes that are covered later: 534 mm
    Time: 0:38:35
    Cuts across the design: 1, 20 mm
      20.4 mm from -124.7,27.2 to -109.2,13.9, on the way to fish.svg:12

The ball waits where the last stroke or pass ended, or at the center if there's been none. Neither
motor steps, and no sand moves. Pauses in a row add up, and `--speed` doesn't change them. The report's
time includes them all, even one at the very end, and its hours may go past 24. A pause isn't a stroke.
Wipes make the same passes as they would without the pauses, and the one picture is of the end.

**What a pause shows is a finished design.** A wipe or a drawing below the pause comes too late to hide
a route, so the routes above it are planned as if the run ended there, and their cuts are reported.
That's why the cut to the fish's eye is listed, though it's wiped afterward. But the drawings below a
pause still help to decide where a wipe above it ends, which can lengthen the cut from there.

## Fills
Lines that run side by side **6 mm apart or less** make a solid fill, at any slant, straight or curved,
in one stroke or many. Each line pushes sand into the one before, so going back along one is a cut.
The ball takes the least cutting instead, and the report lists it. A fill's last line is still a
harmless groove. So are a mere pair of lines, and lines that cross or meet without making a solid patch.

**The lines have to run side by side for 18 mm**, without turning back, and then the band may be as narrow
as three lines. Anything shorter or more wiggly makes a fill only where its grooves are solid for 18 mm
across. So one zigzag, wave or row of beads that's under 12 mm high isn't a fill, and the ball goes back
along it. If rows of tight waves are more than 5.5 mm apart, a stretch of one may now and then be taken
for an open groove.

Lines that are further apart count as separate grooves, and the ball goes back along them with no
report. That may still show. The ball is 12 mm across, and pushes the ridges between close lines the
other way, which can leave a faint ring or band where the route ends. It's plainest just over the
limit, and can still be made out at 8 mm.

A wipe or a fill covers the grooves under it, but doesn't put their sand back. So a stroke that ran
the same way as its lines can leave a band in them. Routes cross those lines instead, and follow only
the outermost, which can be a long way round. They may leave a faint trace, and aren't reported.

## Motor steps
After a heading, each line has a time in microseconds, and then the shoulder's step and the elbow's,
as 1, 0 or -1. A turn is 12,800 steps, and both links are 102.5 mm long. The arm starts with its
upper link along the x axis and its elbow folded shut. A shoulder step of 1 turns it
counterclockwise, and an elbow step of 1 opens it, by turning the forearm clockwise.
A pause has no line. The steps after it just come that much later.

## What's proved, and what's tested
The tool reads your drawings, makes a plan of strokes, routes, passes and pauses, and sends the arm along
it. **Three jobs are only tested, and the rules below rely on them:** reading your options and drawings
and handing them to the planner, choosing the plan's strokes and routes, and steering the arm along them.

Proved:
- The total amount of sand never changes (src/bed.stet).
- Only the sand under the ball moves, and the bed is never leveled or replaced during a run (src/bed.stet,
  src/machine.stet, src/main.stet). Working out where the ball is, and the picture, are only tested.
- Neither joint ever steps faster than its limit, even near the center (src/motors.stet, src/main.stet).
- The steps file's text is a heading and then the motors' steps, each once and in order (src/main.stet,
  src/step_file.stet). Getting that text into the file is only tested.
- The report lists each move that the plan marks as a cut, once and in order, and no other (src/report.stet,
  src/main.stet). **That every route which shows is marked as a cut is only tested.** So are the totals,
  and the words and numbers on each line.
- Faint strokes are looked for as many times as there are wipes, each time straight after one, and among
  just the strokes that are then shown before the next. Each that's judged faint gets a line in the
  report (src/faint.stet, src/main.stet, src/report.stet). **Judging a stroke by the table's sand is only
  tested.** So is that the lines for each wipe come in turn, with no others added.
- The passes that are chosen for wipes take turns, inward and outward. A wipe gets one, or at most two
  if strokes come next, not counting pauses. The last pass before any strokes runs the way that was
  picked for them (src/wipe.stet). Picking that way, sparing the first wipes a second pass, and putting
  the passes into the plan are only tested.
- During a pause, neither motor steps, and neither the ball nor any sand moves (src/motors.stet,
  src/machine.stet).
- Each pause lasts its full time, once, and keeps its place among the drawings and wipes
  (src/planner.stet, src/main.stet, src/machine.stet). The run's time is at least the sum of its pauses.
  That the report prints the exact time is only tested.
- No file is saved until reading the drawings has ended with no error, and none is saved over an SVG
  that was read (src/main.stet). That relies on the system to say which names are the same file, which is
  only tested. So is sparing your text drawings, the other output and the report (test/report.sh).
- An SVG that's accepted has 1 to 10,000 strokes (src/svg/artwork.stet).

That the strokes of an `svg` line are on the table is checked on every call (src/drawing.stet).

Only tested:
- Which of an SVG's shapes are drawn, and which files are refused. Generated nests of groups, copies and
  styles are held to a plain model of what shows (src/svg/artwork.tests). No test asks a real browser.
- An SVG's shapes, path commands and transforms come out as SVG defines them, neither mirrored nor
  stretched. Generated paths are fitted to within 0.1 mm, and chords keep within 0.025 mm of generated
  arcs. One SVG's steps file is replayed against the same strokes, typed (test/svg.sh).
- After six wipes with no solid fill, rings 15 to 190 mm from the center, a spoke and the example boat
  leave plain grooves in the sand, as the fifth flower does (src/fading.tests). Away from junctions, half
  of each is at least 0.4 mm deep, and nine tenths at least 0.25 mm.
- A stroke whose groove comes out 0.3 mm deep or less for two thirds of its length is listed as faint, and
  one that's 0.8 mm deep for as much isn't, in five generated runs (src/main.tests). The seventh boat and
  the fifth flower have no faint strokes (test/run.sh).
- A pause puts off every later step by exactly its length, and changes no pass. By itself it changes
  nothing in the sand. With no wipe above it, the routes above it are those of a run that ends there
  (src/routes.tests). One playlist's steps are replayed, to see where they wait and what each pause
  shows (test/pauses.sh).
- Two wipes leave no more than 0.1 mm of the ring from `circle 0,0 150`.
- Earlier wipes and drawings don't change the cuts after the last wipe, in a dozen cases.
- Every stroke is drawn once and whole, in one unbroken journey. The arm keeps within 0.2 mm of the
  true line, circle or curve.
- The steps file, replayed by a separate program, draws every stroke in its drawing's turn, and makes
  every pass and listed cut (test/replay.sh, on the examples and a few awkward strokes).
- A route that isn't reported stays in a groove that's still open, or on ground that's covered later.
  Elsewhere, it leaves no more than 4 mm of its own groove in the finished sand.
- No cut has a harmless way round, and none is much longer than it need be. So a design that's all in
  one piece, and has no solid fill, isn't cut once the ball has reached it. The hub of a dozen spokes
  counts as solid.
- A route into a fill is reported from where it leaves the last line. Plain geometry and the sand
  both judge this on generated fills, whose rows are straight, curved or wiggle.
- One generated zigzag, wave, coil or row of beads up to 10 mm high is never cut, and three lines that run
  side by side for 22 mm always are (src/narrow.tests).
- A route under a later wipe, spiral, rings or hatching doesn't follow their inner lines for 30 mm
  (src/bands.tests).
- Artwork of 10,000 small circles, dashes, dots or boxes takes under ten seconds, at radii from 0.01 to
  80 mm (test/small.sh).
- The vector code that moves sand agrees with a plain version, and the picture is a valid PNG.

Routes and cuts are judged on generated designs of dots, lines, circles, curves, hatching, rings,
spirals and wipes, anywhere on the table (src/routes.tests), though the sand judges only three that
have a wipe. A plain model of the rules in NOTES.md says which grooves are buried
(src/grooves.tests). It accepts either answer near a rule's limit, such as for gaps of 6.05 to 6.6 mm,
or lines that are side by side for 15 to 22 mm.

Indexes and arithmetic that the compiler couldn't prove safe are checked at run time.
