$ squarehole out.svg
Guide:   4 sides of 20 mm
Rotor:   3 corners, 11.547 mm from its center
Fit:     touches every side and crosses none, within 0.000001 mm
Center:  wanders up to 1.631 mm from the middle
Hole:    4 sides of 20 mm

Default tips: --tip 11.547@0 --tip 11.547@120 --tip 11.547@240
  Cut:     395.100 mm² (98.78%), 158040 cells
  Uncut:   4.900 mm² (1.22%), 1960 cells
  Total:   400.000 mm² (100.00%), 160000 cells
  Outside: nothing

No safe tips were found that leave less uncut.

$ squarehole out.svg --cells 101 --tip 11.547@0
Guide:   4 sides of 20 mm
Rotor:   3 corners, 11.547 mm from its center
Fit:     touches every side and crosses none, within 0.000001 mm
Center:  wanders up to 1.631 mm from the middle
Hole:    4 sides of 20 mm

Your tips: --tip 11.547@0
  Cut:     395.138 mm² (98.78%), 10077 cells
  Uncut:   4.862 mm² (1.22%), 124 cells
  Total:   400.000 mm² (100.00%), 10201 cells
  Outside: nothing

No safe tips were found that leave less uncut.

$ squarehole out.svg --cells 25 --tip 13@0
Guide:   4 sides of 20 mm
Rotor:   3 corners, 11.547 mm from its center
Fit:     touches every side and crosses none, within 0.000001 mm
Center:  wanders up to 1.631 mm from the middle
Hole:    4 sides of 20 mm

Your tips: --tip 13@0
  Cut:     400.000 mm² (100.00%), 625 cells
  Uncut:   0.000 mm² (0.00%), 0 cells
  Total:   400.000 mm² (100.00%), 625 cells
  Outside: 117.760 mm², up to 1.453 mm past the hole

Suggested tips: --tip 11.547@0
  Cut:     397.440 mm² (99.36%), 621 cells
  Uncut:   2.560 mm² (0.64%), 4 cells
  Total:   400.000 mm² (100.00%), 625 cells
  Outside: nothing

$ squarehole out.svg --sides 6 --hole 18 --tip 17.5@0 --cells 35
Guide:   6 sides of 20 mm
Rotor:   5 corners, 18.112 mm from its center
Fit:     touches every side and crosses none, within 0.000001 mm
Center:  wanders up to 0.799 mm from the middle
Hole:    6 sides of 18 mm

Your tips: --tip 17.5@0
  Cut:     843.458 mm² (100.00%), 1063 cells
  Uncut:   0.000 mm² (0.00%), 0 cells
  Total:   843.458 mm² (100.00%), 1063 cells
  Outside: 103.151 mm², up to 1.134 mm past the hole

Suggested tips: --tip 16.336@0
  Cut:     829.176 mm² (98.31%), 1045 cells
  Uncut:   14.282 mm² (1.69%), 18 cells
  Total:   843.458 mm² (100.00%), 1063 cells
  Outside: nothing

$ squarehole out.svg --rounding 100 --cells 40 --tip 15@45
Guide:   4 sides of 20 mm
Rotor:   3 corners, 10.000 mm from its center
Fit:     touches every side and crosses none, within 0.000001 mm
Center:  wanders up to 0.000 mm from the middle
Hole:    4 sides of 20 mm

Your tips: --tip 15@45
  Cut:     400.000 mm² (100.00%), 1600 cells
  Uncut:   0.000 mm² (0.00%), 0 cells
  Total:   400.000 mm² (100.00%), 1600 cells
  Outside: 307.000 mm², up to 5.000 mm past the hole

Suggested tips: --tip 9.999@45
  Cut:     316.000 mm² (79.00%), 1264 cells
  Uncut:   84.000 mm² (21.00%), 336 cells
  Total:   400.000 mm² (100.00%), 1600 cells
  Outside: nothing

$ squarehole out.svg --sides 3 --cells 35 --tip 4@0
Guide:   3 sides of 20 mm
Rotor:   2 corners, 8.660 mm from its center
Fit:     touches every side and crosses none, within 0.000001 mm
Center:  wanders up to 3.453 mm from the middle
Hole:    3 sides of 20 mm

Your tips: --tip 4@0
  Cut:     69.551 mm² (40.14%), 639 cells
  Uncut:   103.728 mm² (59.86%), 953 cells
  Total:   173.279 mm² (100.00%), 1592 cells
  Outside: nothing

Suggested tips: --tip 8.66@0
  Cut:     173.279 mm² (100.00%), 1592 cells
  Uncut:   0.000 mm² (0.00%), 0 cells
  Total:   173.279 mm² (100.00%), 1592 cells
  Outside: nothing

$ squarehole out.svg --cells 25 --tip 11.547@0 --tip 5@90
Guide:   4 sides of 20 mm
Rotor:   3 corners, 11.547 mm from its center
Fit:     touches every side and crosses none, within 0.000001 mm
Center:  wanders up to 1.631 mm from the middle
Hole:    4 sides of 20 mm

Your tips: --tip 11.547@0 --tip 5@90
  Cut:     397.440 mm² (99.36%), 621 cells
  Uncut:   2.560 mm² (0.64%), 4 cells
  Total:   400.000 mm² (100.00%), 625 cells
  Outside: nothing

No safe tips were found that leave less uncut.

$ squarehole out.svg --hole 6 --cells 36
Guide:   4 sides of 20 mm
Rotor:   3 corners, 11.547 mm from its center
Fit:     touches every side and crosses none, within 0.000001 mm
Center:  wanders up to 1.631 mm from the middle
Hole:    4 sides of 6 mm

Default tips: --tip 2.533@0 --tip 2.533@120 --tip 2.533@240
  Cut:     22.222 mm² (61.73%), 800 cells
  Uncut:   13.778 mm² (38.27%), 496 cells
  Total:   36.000 mm² (100.00%), 1296 cells
  Outside: nothing

Suggested tips: --tip 2.533@0 --tip 1.515@77.5 --tip 1.727@265
  Cut:     32.444 mm² (90.12%), 1168 cells
  Uncut:   3.556 mm² (9.88%), 128 cells
  Total:   36.000 mm² (100.00%), 1296 cells
  Outside: nothing

$ squarehole out.svg --sides 3 --rounding 20 --cells 30 --step 0.5 --tip 7.5@356.25 --tip 7.5@183.75
Guide:   3 sides of 20 mm
Rotor:   2 corners, 8.083 mm from its center
Fit:     touches every side and crosses none, within 0.000001 mm
Center:  wanders up to 2.762 mm from the middle
Hole:    3 sides of 20 mm

Your tips: --tip 7.5@356.25 --tip 7.5@183.75
  Cut:     146.074 mm² (84.42%), 986 cells
  Uncut:   26.963 mm² (15.58%), 182 cells
  Total:   173.037 mm² (100.00%), 1168 cells
  Outside: nothing

Suggested tips: --tip 8@0 --tip 8@180
  Cut:     161.481 mm² (93.32%), 1090 cells
  Uncut:   11.556 mm² (6.68%), 78 cells
  Total:   173.037 mm² (100.00%), 1168 cells
  Outside: nothing

$ squarehole out.svg --sides 3 --rounding 20 --cells 30 --step 0.5 --tip 8@20 --tip 8@200 --sheet bit.svg
Guide:   3 sides of 20 mm
Rotor:   2 corners, 8.083 mm from its center
Fit:     touches every side and crosses none, within 0.000001 mm
Center:  wanders up to 2.762 mm from the middle
Hole:    3 sides of 20 mm

Your tips: --tip 8@20 --tip 8@200
  Cut:     144.000 mm² (83.22%), 972 cells
  Uncut:   29.037 mm² (16.78%), 196 cells
  Total:   173.037 mm² (100.00%), 1168 cells
  Outside: 17.630 mm², up to 1.532 mm past the hole

Suggested tips: --tip 8@0 --tip 8@180
  Cut:     161.481 mm² (93.32%), 1090 cells
  Uncut:   11.556 mm² (6.68%), 78 cells
  Total:   173.037 mm² (100.00%), 1168 cells
  Outside: nothing

Sheet for suggested tips: --tip 8@0 --tip 8@180
  Opening: 3 sides of 20.0000 mm
  Start:   7.5056,1.0000
  Arc:     to -7.5056,1.0000 radius 15.0111 center 0.0000,-12.0000
  Arc:     to -7.5056,-1.0000 radius 1.1547 center -6.9282,0.0000
  Arc:     to 7.5056,-1.0000 radius 15.0111 center 0.0000,12.0000
  Arc:     to 7.5056,1.0000 radius 1.1547 center 6.9282,0.0000

$ squarehole out.svg --cells 25 --tip 5@0 --tip 9@120 --tip 8@360
Guide:   4 sides of 20 mm
Rotor:   3 corners, 11.547 mm from its center
Fit:     touches every side and crosses none, within 0.000001 mm
Center:  wanders up to 1.631 mm from the middle
Hole:    4 sides of 20 mm

Your tips: --tip 5@0 --tip 9@120 --tip 8@360
  Cut:     231.040 mm² (57.76%), 361 cells
  Uncut:   168.960 mm² (42.24%), 264 cells
  Total:   400.000 mm² (100.00%), 625 cells
  Outside: nothing

Suggested tips: --tip 11.547@0 --tip 11.547@120
  Cut:     397.440 mm² (99.36%), 621 cells
  Uncut:   2.560 mm² (0.64%), 4 cells
  Total:   400.000 mm² (100.00%), 625 cells
  Outside: nothing

$ squarehole out.svg --hole 14 --cells 25 --tip 11.547@0
Guide:   4 sides of 20 mm
Rotor:   3 corners, 11.547 mm from its center
Fit:     touches every side and crosses none, within 0.000001 mm
Center:  wanders up to 1.631 mm from the middle
Hole:    4 sides of 14 mm

Your tips: --tip 11.547@0
  Cut:     196.000 mm² (100.00%), 625 cells
  Uncut:   0.000 mm² (0.00%), 0 cells
  Total:   196.000 mm² (100.00%), 625 cells
  Outside: 186.906 mm², up to 3.279 mm past the hole

Suggested tips: --tip 7.974@0
  Cut:     174.675 mm² (89.12%), 557 cells
  Uncut:   21.325 mm² (10.88%), 68 cells
  Total:   196.000 mm² (100.00%), 625 cells
  Outside: nothing

$ squarehole out.svg --sides 3 --cells 20 --play 0.1 --tip 8.66@0
Guide:   3 sides of 20 mm
Rotor:   2 corners, 8.660 mm from its center
Fit:     touches every side and crosses none, within 0.000001 mm
Play:    0.1 mm at each side
Center:  wanders up to 3.453 mm from the middle
Hole:    3 sides of 20 mm

Your tips: --tip 8.66@0
  Cut:     172.667 mm² (100.00%), 518 cells
  Uncut:   0.000 mm² (0.00%), 0 cells
  Total:   172.667 mm² (100.00%), 518 cells
  Outside: 0.000 mm², up to 0.200 mm past the hole

Suggested tips: --tip 8.458@0
  Cut:     166.667 mm² (96.53%), 500 cells
  Uncut:   6.000 mm² (3.47%), 18 cells
  Total:   172.667 mm² (100.00%), 518 cells
  Outside: nothing

$ squarehole out.svg --cells 10 --sides 3 --play 0.0000009 --tip 8.660254@0 --sheet bit.svg
Guide:   3 sides of 20 mm
Rotor:   2 corners, 8.660 mm from its center
Fit:     touches every side and crosses none, within 0.000001 mm
Play:    0.0000009 mm at each side
Center:  wanders up to 3.453 mm from the middle
Hole:    3 sides of 20 mm

Your tips: --tip 8.660254@0
  Cut:     170.667 mm² (100.00%), 128 cells
  Uncut:   0.000 mm² (0.00%), 0 cells
  Total:   170.667 mm² (100.00%), 128 cells
  Outside: 0.000 mm², up to 0.001 mm past the hole

No safe tips were found that leave less uncut.

Sheet for your tips: --tip 8.660254@0
  Opening: 3 sides of 20.0000 mm
  Start:   8.6603,0.0000
  Arc:     to -8.6603,0.0000 radius 17.3205 center 0.0000,-15.0000
  Arc:     to 8.6603,0.0000 radius 17.3205 center 0.0000,15.0000

$ squarehole out.svg --cells 40 --tip 11.547@0 --play 0.05 --sheet bit.svg
Guide:   4 sides of 20 mm
Rotor:   3 corners, 11.547 mm from its center
Fit:     touches every side and crosses none, within 0.000001 mm
Play:    0.05 mm at each side
Center:  wanders up to 1.631 mm from the middle
Hole:    4 sides of 20 mm

Your tips: --tip 11.547@0
  Cut:     395.000 mm² (98.75%), 1580 cells
  Uncut:   5.000 mm² (1.25%), 20 cells
  Total:   400.000 mm² (100.00%), 1600 cells
  Outside: 0.000 mm², up to 0.050 mm past the hole

Suggested tips: --tip 11.489@0
  Cut:     395.000 mm² (98.75%), 1580 cells
  Uncut:   5.000 mm² (1.25%), 20 cells
  Total:   400.000 mm² (100.00%), 1600 cells
  Outside: nothing

Sheet for suggested tips: --tip 11.489@0
  Opening: 4 sides of 20.1000 mm
  Start:   11.5470,0.0000
  Arc:     to -5.7735,10.0000 radius 20.0000 center -5.7735,-10.0000
  Arc:     to -5.7735,-10.0000 radius 20.0000 center 11.5470,0.0000
  Arc:     to 11.5470,0.0000 radius 20.0000 center -5.7735,10.0000

$ squarehole out.svg --sides 5 --guide 12 --cells 24 --play 0.1 --sheet bit.svg
Guide:   5 sides of 12 mm
Rotor:   4 corners, 8.888 mm from its center
Fit:     touches every side and crosses none, within 0.000001 mm
Play:    0.1 mm at each side
Center:  wanders up to 0.643 mm from the middle
Hole:    5 sides of 12 mm

Default tips: --tip 8.782@0 --tip 8.782@90 --tip 8.782@180 --tip 8.782@270
  Cut:     237.751 mm² (96.17%), 502 cells
  Uncut:   9.472 mm² (3.83%), 20 cells
  Total:   247.223 mm² (100.00%), 522 cells
  Outside: nothing

No safe tips were found that leave less uncut.

Sheet for default tips: --tip 8.782@0 --tip 8.782@90 --tip 8.782@180 --tip 8.782@270
  Opening: 5 sides of 12.1453 mm
  Start:   8.8878,0.0000
  Arc:     to 7.2668,3.1815 radius 11.4127 center -1.9663,-3.5267
  Arc:     to 3.1815,7.2668 radius 18.4661 center -7.6726,-7.6726
  Arc:     to 0.0000,8.8878 radius 11.4127 center -3.5267,-1.9663
  Arc:     to -3.1815,7.2668 radius 11.4127 center 3.5267,-1.9663
  Arc:     to -7.2668,3.1815 radius 18.4661 center 7.6726,-7.6726
  Arc:     to -8.8878,0.0000 radius 11.4127 center 1.9663,-3.5267
  Arc:     to -7.2668,-3.1815 radius 11.4127 center 1.9663,3.5267
  Arc:     to -3.1815,-7.2668 radius 18.4661 center 7.6726,7.6726
  Arc:     to 0.0000,-8.8878 radius 11.4127 center 3.5267,1.9663
  Arc:     to 3.1815,-7.2668 radius 11.4127 center -3.5267,1.9663
  Arc:     to 7.2668,-3.1815 radius 18.4661 center -7.6726,7.6726
  Arc:     to 8.8878,0.0000 radius 11.4127 center -1.9663,3.5267

$ squarehole out.svg --cells 25 --sheet bit.svg
Guide:   4 sides of 20 mm
Rotor:   3 corners, 11.547 mm from its center
Fit:     touches every side and crosses none, within 0.000001 mm
Center:  wanders up to 1.631 mm from the middle
Hole:    4 sides of 20 mm

Default tips: --tip 11.547@0 --tip 11.547@120 --tip 11.547@240
  Cut:     397.440 mm² (99.36%), 621 cells
  Uncut:   2.560 mm² (0.64%), 4 cells
  Total:   400.000 mm² (100.00%), 625 cells
  Outside: nothing

No safe tips were found that leave less uncut.

Sheet for default tips: --tip 11.547@0 --tip 11.547@120 --tip 11.547@240
  Opening: 4 sides of 20.0000 mm
  Start:   11.5470,0.0000
  Arc:     to -5.7735,10.0000 radius 20.0000 center -5.7735,-10.0000
  Arc:     to -5.7735,-10.0000 radius 20.0000 center 11.5470,0.0000
  Arc:     to 11.5470,0.0000 radius 20.0000 center -5.7735,10.0000

$ squarehole out.svg --sides 3 --rounding 20 --cells 20 --sheet bit.svg
Guide:   3 sides of 20 mm
Rotor:   2 corners, 8.083 mm from its center
Fit:     touches every side and crosses none, within 0.000001 mm
Center:  wanders up to 2.762 mm from the middle
Hole:    3 sides of 20 mm

Default tips: --tip 8.082@0 --tip 8.082@180
  Cut:     166.667 mm² (96.53%), 500 cells
  Uncut:   6.000 mm² (3.47%), 18 cells
  Total:   172.667 mm² (100.00%), 518 cells
  Outside: nothing

Suggested tips: --tip 7.975@356.25 --tip 7.975@183.75
  Cut:     169.333 mm² (98.07%), 508 cells
  Uncut:   3.333 mm² (1.93%), 10 cells
  Total:   172.667 mm² (100.00%), 518 cells
  Outside: nothing

Sheet for suggested tips: --tip 7.975@356.25 --tip 7.975@183.75
  Opening: 3 sides of 20.0000 mm
  Start:   7.5056,1.0000
  Arc:     to -7.5056,1.0000 radius 15.0111 center 0.0000,-12.0000
  Arc:     to -7.5056,-1.0000 radius 1.1547 center -6.9282,0.0000
  Arc:     to 7.5056,-1.0000 radius 15.0111 center 0.0000,12.0000
  Arc:     to 7.5056,1.0000 radius 1.1547 center 6.9282,0.0000

$ squarehole out.svg --cells 25 --tip 9@0 --play 0 --sheet bit.svg
Guide:   4 sides of 20 mm
Rotor:   3 corners, 11.547 mm from its center
Fit:     touches every side and crosses none, within 0.000001 mm
Center:  wanders up to 1.631 mm from the middle
Hole:    4 sides of 20 mm

Your tips: --tip 9@0
  Cut:     231.040 mm² (57.76%), 361 cells
  Uncut:   168.960 mm² (42.24%), 264 cells
  Total:   400.000 mm² (100.00%), 625 cells
  Outside: nothing

Suggested tips: --tip 11.547@0
  Cut:     397.440 mm² (99.36%), 621 cells
  Uncut:   2.560 mm² (0.64%), 4 cells
  Total:   400.000 mm² (100.00%), 625 cells
  Outside: nothing

Sheet for your tips: --tip 9@0
  Opening: 4 sides of 20.0000 mm
  Start:   11.5470,0.0000
  Arc:     to -5.7735,10.0000 radius 20.0000 center -5.7735,-10.0000
  Arc:     to -5.7735,-10.0000 radius 20.0000 center 11.5470,0.0000
  Arc:     to 11.5470,0.0000 radius 20.0000 center -5.7735,10.0000

$ squarehole out.svg --guide 1.5 --cells 25 --step 1 --tip 0.8@0 --sheet bit.svg
Guide:   4 sides of 1.5 mm
Rotor:   3 corners, 0.866 mm from its center
Fit:     touches every side and crosses none, within 0.000001 mm
Center:  wanders up to 0.122 mm from the middle
Hole:    4 sides of 1.5 mm

Your tips: --tip 0.8@0
  Cut:     1.890 mm² (84.00%), 525 cells
  Uncut:   0.360 mm² (16.00%), 100 cells
  Total:   2.250 mm² (100.00%), 625 cells
  Outside: nothing

No safe tips were found that leave less uncut.

Sheet for your tips: --tip 0.8@0
  Opening: 4 sides of 1.5000 mm
  Start:   0.8660,0.0000
  Arc:     to -0.4330,0.7500 radius 1.5000 center -0.4330,-0.7500
  Arc:     to -0.4330,-0.7500 radius 1.5000 center 0.8660,0.0000
  Arc:     to 0.8660,0.0000 radius 1.5000 center -0.4330,0.7500

$ squarehole out.svg --rounding 100 --cells 20 --play 0.25 --sheet bit.svg
Guide:   4 sides of 20 mm
Rotor:   3 corners, 10.000 mm from its center
Fit:     touches every side and crosses none, within 0.000001 mm
Play:    0.25 mm at each side
Center:  wanders up to 0.000 mm from the middle
Hole:    4 sides of 20 mm

Default tips: --tip 9.749@0 --tip 9.749@120 --tip 9.749@240
  Cut:     300.000 mm² (75.00%), 300 cells
  Uncut:   100.000 mm² (25.00%), 100 cells
  Total:   400.000 mm² (100.00%), 400 cells
  Outside: nothing

No safe tips were found that leave less uncut.

Sheet for default tips: --tip 9.749@0 --tip 9.749@120 --tip 9.749@240
  Opening: 4 sides of 20.5000 mm
  Start:   10.0000,0.0000
  Arc:     to 10.0000,0.0000 radius 10.0000 center 0.0000,0.0000

$ squarehole out.svg --cells 25 --step 0.1
Guide:   4 sides of 20 mm
Rotor:   3 corners, 11.547 mm from its center
Fit:     touches every side and crosses none, within 0.000001 mm
Center:  wanders up to 1.631 mm from the middle
Hole:    4 sides of 20 mm

Default tips: --tip 11.5@0 --tip 11.5@120 --tip 11.5@240
  Cut:     397.440 mm² (99.36%), 621 cells
  Uncut:   2.560 mm² (0.64%), 4 cells
  Total:   400.000 mm² (100.00%), 625 cells
  Outside: nothing

No safe tips were found that leave less uncut.

$ squarehole out.svg --sides 6 --guide 12 --cells 25 --play 0.05 --step 0.05
Guide:   6 sides of 12 mm
Rotor:   5 corners, 10.867 mm from its center
Fit:     touches every side and crosses none, within 0.000001 mm
Play:    0.05 mm at each side
Center:  wanders up to 0.480 mm from the middle
Hole:    6 sides of 12 mm

Default tips: --tip 10.8@0 --tip 10.8@72 --tip 10.8@144 --tip 10.8@216 --tip 10.8@288
  Cut:     367.027 mm² (98.15%), 531 cells
  Uncut:   6.912 mm² (1.85%), 10 cells
  Total:   373.939 mm² (100.00%), 541 cells
  Outside: nothing

No safe tips were found that leave less uncut.

$ squarehole out.svg --guide 12.7 --cells 40 --tip 6.234@0 --step 0.25 --sheet bit.svg
Guide:   4 sides of 12.7 mm
Rotor:   3 corners, 7.332 mm from its center
Fit:     touches every side and crosses none, within 0.000001 mm
Center:  wanders up to 1.036 mm from the middle
Hole:    4 sides of 12.7 mm

Your tips: --tip 6.234@0
  Cut:     116.129 mm² (72.00%), 1152 cells
  Uncut:   45.161 mm² (28.00%), 448 cells
  Total:   161.290 mm² (100.00%), 1600 cells
  Outside: nothing

Suggested tips: --tip 7.25@0
  Cut:     158.871 mm² (98.50%), 1576 cells
  Uncut:   2.419 mm² (1.50%), 24 cells
  Total:   161.290 mm² (100.00%), 1600 cells
  Outside: nothing

Sheet for your tips: --tip 6.234@0
  Opening: 4 sides of 12.7000 mm
  Start:   7.3323,0.0000
  Arc:     to -3.6662,6.3500 radius 12.7000 center -3.6662,-6.3500
  Arc:     to -3.6662,-6.3500 radius 12.7000 center 7.3323,0.0000
  Arc:     to 7.3323,0.0000 radius 12.7000 center -3.6662,6.3500

$ squarehole out.svg --cells 24 --tip 11.5@120 --play 0.1 --step 0.1 --sheet bit.svg
Guide:   4 sides of 20 mm
Rotor:   3 corners, 11.547 mm from its center
Fit:     touches every side and crosses none, within 0.000001 mm
Play:    0.1 mm at each side
Center:  wanders up to 1.631 mm from the middle
Hole:    4 sides of 20 mm

Your tips: --tip 11.5@120
  Cut:     397.222 mm² (99.31%), 572 cells
  Uncut:   2.778 mm² (0.69%), 4 cells
  Total:   400.000 mm² (100.00%), 576 cells
  Outside: 0.000 mm², up to 0.060 mm past the hole

Suggested tips: --tip 11.4@120
  Cut:     391.667 mm² (97.92%), 564 cells
  Uncut:   8.333 mm² (2.08%), 12 cells
  Total:   400.000 mm² (100.00%), 576 cells
  Outside: nothing

Sheet for suggested tips: --tip 11.4@120
  Opening: 4 sides of 20.2000 mm
  Start:   11.5470,0.0000
  Arc:     to -5.7735,10.0000 radius 20.0000 center -5.7735,-10.0000
  Arc:     to -5.7735,-10.0000 radius 20.0000 center 11.5470,0.0000
  Arc:     to 11.5470,0.0000 radius 20.0000 center -5.7735,10.0000

$ squarehole out.svg --hole 18.5 --rounding 100 --cells 20 --step 1 --sheet bit.svg
Guide:   4 sides of 20 mm
Rotor:   3 corners, 10.000 mm from its center
Fit:     touches every side and crosses none, within 0.000001 mm
Center:  wanders up to 0.000 mm from the middle
Hole:    4 sides of 18.5 mm

Default tips: --tip 9@0 --tip 9@120 --tip 9@240
  Cut:     256.688 mm² (75.00%), 300 cells
  Uncut:   85.563 mm² (25.00%), 100 cells
  Total:   342.250 mm² (100.00%), 400 cells
  Outside: nothing

No safe tips were found that leave less uncut.

Sheet for default tips: --tip 9@0 --tip 9@120 --tip 9@240
  Opening: 4 sides of 20.0000 mm
  Start:   10.0000,0.0000
  Arc:     to 10.0000,0.0000 radius 10.0000 center 0.0000,0.0000

$ squarehole out.svg --guide 1 --cells 10 --step 1
Guide:   4 sides of 1 mm
Rotor:   3 corners, 0.577 mm from its center
Fit:     touches every side and crosses none, within 0.000001 mm
Center:  wanders up to 0.082 mm from the middle
Hole:    4 sides of 1 mm

Default tips: --tip 0@0 --tip 0@120 --tip 0@240
  Cut:     0.000 mm² (0.00%), 0 cells
  Uncut:   1.000 mm² (100.00%), 100 cells
  Total:   1.000 mm² (100.00%), 100 cells
  Outside: nothing

No safe tips were found that leave less uncut.
