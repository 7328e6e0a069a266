# A flower in a ring of pebbles. Leaving the center takes a cut, and so does each pebble.
circle 0,0 22
curve 22,0 57,-40.7 116.3,-29.7 150,0 116.3,29.7 57,40.7 22,0
line 22,0 105,0
curve 15.6,15.6 69,11.5 103.2,61.2 106.1,106.1 61.2,103.2 11.5,69 15.6,15.6
line 15.6,15.6 74.2,74.2
curve 0,22 40.7,57 29.7,116.3 0,150 -29.7,116.3 -40.7,57 0,22
line 0,22 0,105
curve -15.6,15.6 -11.5,69 -61.2,103.2 -106.1,106.1 -103.2,61.2 -69,11.5 -15.6,15.6
line -15.6,15.6 -74.2,74.2
curve -22,0 -57,40.7 -116.3,29.7 -150,0 -116.3,-29.7 -57,-40.7 -22,0
line -22,0 -105,0
curve -15.6,-15.6 -69,-11.5 -103.2,-61.2 -106.1,-106.1 -61.2,-103.2 -11.5,-69 -15.6,-15.6
line -15.6,-15.6 -74.2,-74.2
curve 0,-22 -40.7,-57 -29.7,-116.3 0,-150 29.7,-116.3 40.7,-57 0,-22
line 0,-22 0,-105
curve 15.6,-15.6 11.5,-69 61.2,-103.2 106.1,-106.1 103.2,-61.2 69,-11.5 15.6,-15.6
line 15.6,-15.6 74.2,-74.2
circle 0,0 150
circle 162.6,67.4 13
circle 67.4,162.6 13
circle -67.4,162.6 13
circle -162.6,67.4 13
circle -162.6,-67.4 13
circle -67.4,-162.6 13
circle 67.4,-162.6 13
circle 162.6,-67.4 13
