# Reviews

## 2027-01-08, of 8f4397a
Tried, on the built program:
- 500 generated playlists with pauses, fills and wipes, through test/replay.py. It objected to 63. The
  13 that I read were its own limits, such as not knowing that a wipe's last turn is still a groove.
- 6,000 generated SVGs, for panics and hangs, and about 100 by hand, with odd styles, numbers and arcs.
  There was no browser to ask, so what shows is judged by the rules of SVG and CSS.
- Fills at three slants with dense, rounded or shaky points, and single waves and zigzags of 128 sizes.
- 10,000-stroke artwork, and playlists of 100 designs. The fish is still plain after 50 wipes.
- Bad `pause` lines, extreme speeds, odd folder names, files cut short, and outputs reached by links.

I found no fault in the pauses, and no way to overwrite a drawing.

### Bugs, worst first
**1. One narrow zigzag or wave is taken for a solid fill, so a design in one piece is cut.** This draws a
ring with teeth 4 mm high, a spoke to it, and a line out from its far side:

    from math import cos, sin, pi
    print('line 0,0 100,0')
    print('line', *[f'{(100+4*(i%2))*cos(i*pi/150):.2f},{(100+4*(i%2))*sin(i*pi/150):.2f}' for i in range(301)])
    print('line -100,0 -150,0')

There should be no cut, as there's none with `circle 0,0 100` for the ring. The design is in one piece
(rule 8), and README.md and NOTES.md both say that a strip of zigzags or waves under 18 mm across isn't
a fill. The program reports `Cuts across the design: 2, 103 mm`, and the picture has a new groove over
the bare sand from 0,0 to -100,0.

A smaller case is this drawing, and then a second one, `line 0,0 0,-30`. It gets a 35.3 mm cut:

    line 0,0 2,5 4,0 6,5 8,0 10,5 12,0 14,5 16,0 18,5 20,0 22,5 24,0 26,5 28,0 30,5 32,0 34,5 36,0 38,5 40,0

Sine waves do the same. It happened where they repeat every 6 mm or less, and are about that high or more.

**2. Detailed artwork takes minutes when it's placed small.** This makes seeds.svg, which is within the limit:

    from math import cos, sin
    print('<svg xmlns="http://www.w3.org/2000/svg">')
    for i in range(10000): print(f'<circle cx="{i**.5*cos(i*2.4):.2f}" cy="{i**.5*sin(i*2.4):.2f}" r=".3"/>')
    print('</svg>')

`svg 0,0 190 seeds.svg` takes 1 s. A smaller copy has less line to draw, so seconds should do for it too.
But a radius of 40 takes 17 s, 20 takes 70 s, and 10 takes 150 s. A maker needn't ask for that size: one
stray circle far off the page shrank a like stipple, which then took 45 s in place of 1.4 s.

**3. Some hidden shapes are drawn, and shrink and move the rest (rule 12).** Put any one of these in
`<svg><circle r="10"/>…</svg>`:

    <rect width="90" height="90" fill="none" stroke="null"/>
    <style>.md\:hide { display: none }</style><rect class="md:hide" width="90" height="90"/>
    <rect width="90" height="90" transform="rotate(30) scale(1 0) rotate(17)"/>

Each should give just the circle, `Strokes: 1, 1194 mm`. Each exits 0 with `Strokes: 2`, and a small circle.
- `null` and `undefined`, which scripts and editors can leave behind, aren't colors. A browser passes
  over them, so the stroke is the inherited `none`. README.md says that this goes "as in a browser".
- The second is a plain class rule, with an escaped colon. It's neither followed nor refused.
- NOTES.md says that what a transform squashes flat doesn't show. Without `rotate(17)`, it doesn't.

### For the owner to decide
These are as README.md and NOTES.md say, but could hurt a maker.
- **Should a drawing below a pause decide where the wipe above it ends?** `wipe`, `circle 0,0 195`,
  `pause 600` shows the ring with a 4 mm cut. Add `line 0,0 10,0` below, and it's shown with a 194 mm cut.
- **Should more invisible shapes be left out?** A backing square is drawn, and shrinks the rest, if its
  fill is `#ffffff00` or `rgba(0,0,0,0)`, or its only stroke has a width of 0. So is a stray point with
  no stroke, `<path d="M90 90z"/>`, which gave the circle above 325 mm of cuts.
- **Should a filled path with no `z` be closed?** A browser shows `<path d="M0 0H10V10"/>` as a solid
  triangle, and the table draws two of its sides. The last ticket's icon case expects that.
- **Is 6 mm the right limit for a fill?** Draw a spiral of 12 turns 6.5 mm apart, and then a dot on its
  sixth turn. The report lists no cut, and the picture has a plain ring there, more than a faint one.
- **Should a rule that hides nothing be refused?** `path { fill-opacity: .5 }` was accepted before the
  last ticket, and now exits 1.
