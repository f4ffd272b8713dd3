# close, two opposite corners, name
close 41 15 43 16 Mill Bridge
close 40 47 45 50 Landslide

# slow, two opposite corners, extra minutes for each cell, name
slow 1 1 20 9 3 Snow

# shut, a depot's name
shut North Gate
