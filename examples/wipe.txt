# Put this between two drawings to erase the first.
wipe
