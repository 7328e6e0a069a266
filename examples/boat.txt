# A boat at sea. The sun and the gull touch nothing else, so each needs a cut.
circle 0,0 190
line -95,-35 105,-35 70,-78 -65,-78 -95,-35
line 0,-35 0,130
curve 0,130 45,90 75,35 85,-15 55,-5 25,-5 0,-15
curve 0,105 -35,70 -65,25 -80,-15 -50,-10 -25,-10 0,-15
curve -171.4,-82 -150,-57 -130,-57 -110,-78 -95,-95 -80,-95 -65,-78
curve 70,-78 85,-95 100,-95 115,-78 135,-57 150,-57 171.4,-82
curve -147.3,-120 -110,-90 -85,-145 -49,-120 -15,-95 15,-145 49,-120 85,-95 110,-145 147.3,-120
circle -100,105 24
curve 85,105 95,118 105,118 112,103 119,118 129,118 139,105
