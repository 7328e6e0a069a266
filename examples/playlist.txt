# Shows the fish for ten minutes, and then a ring of our own for five.
svg 0,0 190 fish.svg
pause 600
wipe
line 0,0 0,120
circle 0,0 120
pause 300
