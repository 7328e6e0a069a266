# Sand Drawing Table

A simulated table where a hidden two-jointed arm drags a ball through sand.

## Drawings
A drawing is a text file with one stroke on each line. Numbers are millimeters from the center, with
y running up, and are separated by spaces or commas. Strokes stay within 200 mm of the center.

    line 0,0 40,0 40,30           # through any number of points
    circle 0,0 50                 # a center and a radius
    curve 0,0 10,30 30,30 40,0    # cubic Béziers: a first point, then three more for each bend
    wipe                          # erases the table; the strokes after it are a new drawing
