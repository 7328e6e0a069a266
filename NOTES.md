# Notes

## Open questions
None.

## Rules that must always hold
1. The total amount of sand never changes, and only the sand that touches the ball moves.
2. Neither joint ever goes faster than its limit, even near the center.
3. Every stroke of mine is drawn, where I put it, and the ball is never lifted.
4. I'm told about every route that will show in a finished design, which is what shows at the end or
   during a pause, even if a wipe comes next. So when the report lists no cuts, no route has left a
   ring or a band in my solid fill.
5. A route doesn't cut my design when there's a harmless way round. So a design that's all in one piece,
   and has no solid fill, isn't cut.
6. Two passes in a row never run the same way, whatever I draw between them.
7. I'm told about every faint stroke in a finished design. After six wipes in a run with no solid fill,
   every stroke of my last drawing still leaves a plain groove, near the center and near the edge. But
   a stroke within about 6 mm of the center may be faint after an outward pass.
8. Every pause lasts its full time, after everything above it and before anything below it. During it,
   neither motor steps and no sand moves.
9. Every shape that shows in my SVG is drawn whole, never mirrored or stretched, or else I'm told why
   the file is refused. Nothing that's hidden in it is drawn, or changes the size or place of the rest.
10. No output ever replaces my artwork.

## Other rules

### The ball and the arm
- The cells that touch the ball are those under its outline, seen from above. The ball presses on the
  middle ones, and the sand that it pushes aside heaps up against its flanks.
- The ball trails the magnet by 0.25 to 0.75 mm, so it rounds sharp corners a little, and stops just
  short of a line's end. It's left where the last stroke ends, and is in the picture.
- Where a joint can't keep up, both slow down and the path stays the same. Lost time isn't made up.
  The motors have no limit on acceleration, and the shoulder can turn without end.

### Routes and cuts
- Bare sand is part of a finished design. A route that leaves any new line in one is reported, even if
  it crosses no stroke. It's reported once, however many designs it shows in.
- The ball goes next to the stroke that it can reach with the least cutting, however long the detour.
  So it cuts only when no harmless way leads to any stroke that's left in the drawing. The tool doesn't
  try every order of the strokes to find the least cutting.
- Where more than 100 points of strokes crowd within a millimeter, the next stroke may be any that's
  there, and not the very nearest.
- A cut is straight, and goes on to join a line that's within about 3 mm of its end. Later routes may
  follow its groove, and aren't reported again.
- Routes are planned on a 1 mm map. A route counts as on a line if it's within 1 mm of it, so a gap
  of under 2 mm between two lines may be crossed with no report.
- Going back along a groove is harmless, even where it changes which of two crossing lines is on top.
  Where it has been rolled over beside a solid patch 8 mm across, any other harmless way is preferred.

### Ground that's covered later
- Ground counts as covered later if later grooves take in the middle 4 mm of the ball's mark before
  the next pause.
- A wipe or a fill covers the grooves under it, but doesn't put their sand back. So a stroke that ran the
  same way as its lines can leave a band in them. Routes cross those lines instead, and follow only the
  outermost, which can be a long way round.
- A route under a later fill or wipe goes up to about 20 mm further across its lines, to save going 1 mm
  along an inner one. Where several will cover a place before the next pause, the last one's lines
  count. That may change which stroke is next, but not within a fill that's been begun and that nothing
  will cover. Once a drawing has taken long to plan, routes that go under 6 mm along such lines are kept.
- A covered route's slight trace isn't reported. Neither that nor a wiped stroke's ring breaks rule 4.

### Fills and buried grooves
- A fill's lines may be at any slant, straight or curved, and in one stroke or many. Lines that cross or
  meet without making a solid patch aren't one.
- Lines are side by side if they part by less than 1 mm in 3. They make a fill if the outer ones are
  over 6 mm apart, so two lines never do. That limit and the widest gap, also 6 mm, allow 0.1 mm for
  rounding. Lines that are 1 mm apart or less share one groove.
- A line's 18 mm side by side are measured as it's drawn, through any strokes that follow on, and for a
  loop from where it's started. It may leave the others for up to 28 mm. It turns back at a corner that's
  sharper than a right angle, or where it keeps bending more tightly than a circle 7 mm across.
- Lines that are shorter, or that wiggle or fan out so that no three are side by side, make a fill where
  they run the same way within 6 mm of each other, in a solid patch 18 mm across. That counts their
  grooves' width. The ball may go back along a narrower strip with no report. So one zigzag, wave or
  row of beads that's under 12 mm high isn't a fill. If rows of tight waves are more than 5.5 mm apart,
  a stretch of one may now and then be taken for an open groove.
- A later drawing can add lines to a fill's edge. Lines that it draws on top aren't part of that fill.
- Going along a buried groove is a cut. A line of a fill is buried once a later line runs beside it. So
  is any older groove under the fill, and any turn, corner or stroke of up to 28 mm that was drawn
  between two buried stretches.
- A groove is also buried where later strokes of any shape have rolled over all the ground for 14 mm
  along it and 12 mm to each side. So the hub of a dozen spokes is a solid fill, and its short cuts are
  reported. Three lines can make one too, if they cross at slight enough angles.

### Wipes
- A pass is a spiral with turns 2 mm apart, and leaves fine ripples.
- A pass carries some sand the way that it runs, and sand may also creep over a long run.
- A row is one or more wipes with no strokes between them, in one file or several. Pauses don't break a
  row, or count in choosing its passes.
- A row ends at the center if the drawings from there to the next wipe come at least as near the center
  as the edge, and otherwise at the edge. That's judged to about half a millimeter. A row with no
  strokes after it just goes on taking turns, and starts outward if it's the only row.
- Each wipe makes one pass. A row makes one more only if it couldn't otherwise take turns and end there.
  The run's first pass may go either way, so the first row never needs one more.

### Faint strokes
- The 0.975 mm is an average from the line to 6 mm out, on whichever side has less. That much makes a
  groove about 0.4 mm deep. After six solid discs with a wipe after each, five more bring the sand back.
- Faint strokes are listed in the order drawn. Each is listed once, however many designs it shows in, and
  even if later strokes cover it. A pass is never listed, and nor is a stroke with no wipe before it.
- Only the sand that the last wipe left counts, and not what's been drawn since. A dot is faint if it would
  be as a line along each axis.

### Pauses
- A pause's seconds are plain digits, so `+5`, `5.0`, `1e3` and `1,000` are mistakes.
- The ball waits where the last stroke or pass ended, or at the center if there's been none. The one
  picture is of the end.
- Pauses in a row add up, and `--speed` doesn't change them. The report's time includes even one at the
  very end, and its hours may go past 24. A pause isn't counted as a stroke.
- The ball doesn't creep up on the magnet during a pause, and no joint saves up time, so every later
  step is put off by exactly the pause.
- The routes above a pause are planned as if the run ended there, so adding one can change them, and add
  cuts and faint strokes to the report. But the drawings below a pause still help to decide where a wipe
  above it ends, which can lengthen the cut from there.
- A wipe that takes two passes makes both before a pause below it.

### Files
- An output may replace an old file, but not the one that the report is sent to, as in `--steps x > x`.
  A symbolic link to that file counts as naming standard output, so it gets both.
- A drawing's `.svg` may be in any case. The NAME on an `svg` line is read as SVG whatever it ends in.
  It's the rest of the line before any comment, and may go up with `..`, follow links or start at `/`.
- An `svg` line's radius is above 0. If one of its strokes lands over 200 mm from the center, the error
  names that line. Otherwise the report and errors give the SVG's name as it was typed, and the line
  where the shape's own tag starts. A refused SVG leaves no output.
- An SVG may be in UTF-8, UTF-16 or a one-byte encoding that it declares. The entities in its doctype
  are filled in, but one that holds tags, other entities or another file is refused where it's used.
  It needn't declare its namespaces.

### What an SVG shows
- The artwork stays the way up that a browser shows it, and shapes off the page count. Its strokes are
  treated as if they'd been typed, in the file's order and direction. Curves are as true as typed ones,
  however much they're enlarged.
- Each subpath that's more than a move is a stroke, as is each other shape, and closed ones are loops.
  A line or a subpath of no length is a dot. A `rect` keeps its rounded corners, and a `line` that has
  only a fill is drawn. What's in `defs` is drawn only by a `use`.
- As in a browser, a shape with no width, height or radius, a `polyline` of one point, and anything that
  a transform squashes flat don't show.
- A shape is hidden by `display`, `visibility` or an `opacity` of 0, or if its `stroke` and `fill` are both
  `none`. Either counts as `none` if it's `transparent`, or if its `fill-opacity` or `stroke-opacity` is 0.
  Those may be percentages, and one below 0 counts as 0.
- Those properties come from attributes, `style` and plain class rules, such as `.a, .md\:b {…}`. They're
  inherited and overridden as in a browser.
- Any CSS color or `url(…)` is a valid paint, and is drawn, even `rgba(0,0,0,0)` or a `url` that leads
  nowhere. So is a color that a browser has to work out, such as `color-mix(…)`, whatever its arguments.
  Anything else, such as `null`, is passed over, so the paint that it would have overridden counts.
- A link is a group. So is a `switch` with only one choice that a browser could make, as Illustrator
  writes. Filters and patterns are ignored, like colors. So are titles, metadata, comments, a doctype,
  editors' own tags and tags that a browser doesn't know.

### Which SVGs are refused
- These are refused, as well as what README.md lists: a `switch` with several choices, `systemLanguage`,
  `foreignObject`, Inkscape's flowed text, a style sheet in an XHTML tag, a transform or a shape's
  geometry that's set by a style, `transform-origin`, and a `var()` that could hide a shape.
- A handler that runs by itself, such as `onload` or `onerror`, is a script. One that waits for the
  viewer, such as `onclick`, is passed over.
- A style rule that isn't a plain class rule is refused for what it sets, even if it matches nothing.
- An image isn't hidden by a `stroke` and `fill` of `none`, and nor are a path's markers.
- A hidden shape's units and broken path data are passed over. So are blank text, and a clipped group,
  a symbol or an inner `svg` with nothing showing inside. A broken transform or a bad `use` is passed over
  only if it's unused, or hidden by `display` or `opacity`.
- The limit of 10,000 strokes is for each SVG, and counts copies.
- A refusal names the tag or the style rule at fault, and then any `use` or `style` tag that led to it.
  For artwork with nothing to draw or only one point, that's the `svg` tag.
