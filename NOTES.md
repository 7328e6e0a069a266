# Notes

## Open questions about the spec
- **Is bare sand part of "the finished design"?** It's taken to be. A route that leaves any new
  line in the last picture is reported, even if it crosses no stroke.
- **Do several drawings add up, or replace each other?** They add up, in the order given, and the
  finished design is whatever shows at the end. A maker who wants a clean bed asks for a `wipe`.
- **Which cells are "touching the ball"?** Those under its outline, seen from above. The ball
  presses on the middle ones, and the sand that it pushes aside heaps up against its flanks.
- **When "must" a route cut?** When no harmless way leads from the ball to any stroke that's left
  in the drawing. The tool doesn't try every order of the strokes to find the least cutting.

## Rules that must always hold
1. The total amount of sand never changes.
2. Only the sand that touches the ball moves.
3. Neither joint ever goes faster than its limit, even near the center.
4. I'm told about every connecting route that will show in my finished design.
5. Every stroke of mine is drawn, where I put it, and the ball is never lifted.
6. A route doesn't cut my design when there's a harmless way round.

## Other rules
