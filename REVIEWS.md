# Reviews

## 2027-01-08, of 8f4397a
Tried, on the built program:
- 500 generated playlists with pauses, fills and wipes, through test/replay.py. It objected to 63. The
  13 that I read were its own limits, such as not knowing that a wipe's last turn is still a groove.
- 6,000 generated SVGs, for panics and hangs, and about 100 by hand, with odd styles, numbers and arcs.
  There was no browser to ask, so what shows is judged by the rules of SVG and CSS.
- Fills at three slants with dense, rounded or shaky points, and single waves and zigzags of 128 sizes.
- 10,000-stroke artwork, and playlists of 100 designs. The fish is still plain after 50 wipes.
- Bad `pause` lines, extreme speeds, odd folder names, files cut short, and outputs reached by links.

I found no fault in the pauses, and no way to overwrite a drawing.

### Bugs, worst first
**1. One narrow zigzag or wave is taken for a solid fill, so a design in one piece is cut.** This draws a
ring with teeth 4 mm high, a spoke to it, and a line out from its far side:

    from math import cos, sin, pi
    print('line 0,0 100,0')
    print('line', *[f'{(100+4*(i%2))*cos(i*pi/150):.2f},{(100+4*(i%2))*sin(i*pi/150):.2f}' for i in range(301)])
    print('line -100,0 -150,0')

There should be no cut, as there's none with `circle 0,0 100` for the ring. The design is in one piece
(rule 8), and README.md and NOTES.md both say that a strip of zigzags or waves under 18 mm across isn't
a fill. The program reports `Cuts across the design: 2, 103 mm`, and the picture has a new groove over
the bare sand from 0,0 to -100,0.

A smaller case is this drawing, and then a second one, `line 0,0 0,-30`. It gets a 35.3 mm cut:

    line 0,0 2,5 4,0 6,5 8,0 10,5 12,0 14,5 16,0 18,5 20,0 22,5 24,0 26,5 28,0 30,5 32,0 34,5 36,0 38,5 40,0

Sine waves do the same. It happened where they repeat every 6 mm or less, and are about that high or more.

**2. Detailed artwork takes minutes when it's placed small.** This makes seeds.svg, which is within the limit:

    from math import cos, sin
    print('<svg xmlns="http://www.w3.org/2000/svg">')
    for i in range(10000): print(f'<circle cx="{i**.5*cos(i*2.4):.2f}" cy="{i**.5*sin(i*2.4):.2f}" r=".3"/>')
    print('</svg>')

`svg 0,0 190 seeds.svg` takes 1 s. A smaller copy has less line to draw, so seconds should do for it too.
But a radius of 40 takes 17 s, 20 takes 70 s, and 10 takes 150 s. A maker needn't ask for that size: one
stray circle far off the page shrank a like stipple, which then took 45 s in place of 1.4 s.

**3. Some hidden shapes are drawn, and shrink and move the rest (rule 12).** Put any one of these in
`<svg><circle r="10"/>…</svg>`:

    <rect width="90" height="90" fill="none" stroke="null"/>
    <style>.md\:hide { display: none }</style><rect class="md:hide" width="90" height="90"/>
    <rect width="90" height="90" transform="rotate(30) scale(1 0) rotate(17)"/>

Each should give just the circle, `Strokes: 1, 1194 mm`. Each exits 0 with `Strokes: 2`, and a small circle.
- `null` and `undefined`, which scripts and editors can leave behind, aren't colors. A browser passes
  over them, so the stroke is the inherited `none`. README.md says that this goes "as in a browser".
- The second is a plain class rule, with an escaped colon. It's neither followed nor refused.
- NOTES.md says that what a transform squashes flat doesn't show. Without `rotate(17)`, it doesn't.

### For the owner to decide
These are as README.md and NOTES.md say, but could hurt a maker.
- **Should a drawing below a pause decide where the wipe above it ends?** `wipe`, `circle 0,0 195`,
  `pause 600` shows the ring with a 4 mm cut. Add `line 0,0 10,0` below, and it's shown with a 194 mm cut.
- **Should more invisible shapes be left out?** A backing square is drawn, and shrinks the rest, if its
  fill is `#ffffff00` or `rgba(0,0,0,0)`, or its only stroke has a width of 0. So is a stray point with
  no stroke, `<path d="M90 90z"/>`, which gave the circle above 325 mm of cuts.
- **Should a filled path with no `z` be closed?** A browser shows `<path d="M0 0H10V10"/>` as a solid
  triangle, and the table draws two of its sides. The last ticket's icon case expects that.
- **Is 6 mm the right limit for a fill?** Draw a spiral of 12 turns 6.5 mm apart, and then a dot on its
  sixth turn. The report lists no cut, and the picture has a plain ring there, more than a faint one.
- **Should a rule that hides nothing be refused?** `path { fill-opacity: .5 }` was accepted before the
  last ticket, and now exits 1.

## 2027-01-08, of c6e099f
The code is the same as in the review above, so its bugs stand. This one looked elsewhere. Tried:
- 5,000 generated designs (nested polygons, fans, grids, coils, scribbles, dots), and 400 playlists that
  crowd the center or the edge. A copy that I didn't commit rolled each plan through the sand with and without
  its unreported routes. I looked into about 25 of the worst, and they were limits that NOTES.md gives.
- 300 designs with and without a wipe and other drawings before them. What came before the wipe never changed
  the number or total length of the cuts.
- About 130 designs in one piece, for needless cuts: fractals, trees, stars, beads, stairs and shaky lines.
- The depth of grooves 7 to 200 mm from the center after six wipes, with spirals, rings and hatching between.
- String art, stipples and halftones of up to 10,000 strokes, alone and in layers. The slowest took 19 s.
- Text with a byte order mark, odd spaces and other encodings, and about 55 more SVGs by hand, with no browser.
- Pipes as input and output, six runs saving one file at once, and a save that was killed or ran out of room.
  No old file was damaged, though the killed run left its hidden `.saving~` file behind.

### Bugs, worst first
**1. After a solid fill and a wipe, the next drawing can vanish (rule 10).** This playlist has a solid disc and a
wipe, six times, and then three rings on a spoke:

    for _ in range(6):
        for radius in range(1, 61): print(f'circle 0,0 {radius}')
        print('wipe')
    print('line 15,0 200,0')
    for radius in 15, 30, 50: print(f'circle 0,0 {radius}')

Every stroke of the last drawing should leave a plain groove, since none is within 6 mm of the center. README.md
allows that lines get thinner, and its measure of plain is that half of a groove is at least 0.4 mm deep.

The program reports no cuts and gives no warning. Its picture has a bare disc, 120 mm across, in which the two
inner rings and the spoke can hardly be found. These are the rings' median depths in mm, from a copy that prints
the bed, measured as in src/fading.tests:

| Before the last drawing | Ring 15 | Ring 30 | Ring 50 |
|-|-|-|-|
| Six wipes alone | 0.75 | 1.38 | 1.70 |
| As above | 0.10 | 0.15 | 0.30 |
| As above, with circles 2 mm apart | 0.30 | 0.38 | 0.45 |
| Just one disc and one wipe | 0.15 | 0.40 | 0.60 |

So it doesn't take a long run. A disc of radius 100 fades all three rings to about 0.1 mm. It happens at the
edge too: after six spirals from radius 200 in to 20, with turns 2 mm apart and a wipe after each, rings at 175
and 190 on `line 0,0 190,0` are 0.35 and 0.33 mm deep.

**2. A linked style sheet is neither followed nor refused, so hidden shapes are drawn (rule 12).** With
`.h { display: none }` in a.css:

    <svg xmlns="http://www.w3.org/2000/svg">
    <link xmlns="http://www.w3.org/1999/xhtml" rel="stylesheet" href="a.css" type="text/css"/>
    <circle r="10"/><rect class="h" width="90" height="90"/></svg>

It should exit 1. NOTES.md says that a style sheet in another file is refused, as `<?xml-stylesheet …?>` is.
The program exits 0 with `Strokes: 2, 1170 mm`, so the square is drawn and the circle shrinks. It does the same if
the rule is in a `style` tag of that namespace, or if the `svg` tag has an `onload` script that removes the
square, though NOTES.md says that scripts are refused.

**More inputs like the last review's first bug (rule 8), with no zigzag or wave in them.** Follow each with a
second drawing, `line 0,0 -30,0`. The design is in one piece, so there should be no cut.
- One row of touching beads, 4 mm across, gets a 136 mm cut: `for i in range(35): print(f'circle {2+4*i},0 2')`.
  Beads 1 to 6 mm across get much the same, and those of 7 mm get none.
- A Koch curve from 0,0 to 180,0 gets 163 mm of cuts at level 4, and 173 mm at level 5. Level 3 gets none.

### For the owner to decide
- **Should `preserveAspectRatio="none"` be followed, or refused?** With `viewBox="0 0 100 100" width="400"
  height="100"`, a browser shows a circle as an ellipse four times as wide as it's high. The table draws a circle,
  with no warning. README.md says that the page's size is ignored, but rule 11 says that nothing is stretched.
- **Should a route go the long way round between lines just over 6 mm apart?** Draw these pentagons, 6.3 mm
  apart, and then a second drawing, `line 0,-30`. The ball gets in by 115 mm of routes. It comes out by 803 mm,
  nearly all round four of them, which turns their ridges over. That's plain in the picture, and isn't reported.

      from math import cos, sin, tau
      for r in range(7):
          print('line', *[f'{8+(51-7.8*r)*cos(i*tau/5):.2f},{42.8+(51-7.8*r)*sin(i*tau/5):.2f}' for i in range(6)])
