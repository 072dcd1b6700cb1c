Material: plywood-3mm
Cuts: 923.918 mm drawn, 823.918 mm without duplicates
Engraved: 1 patch, 600 rows

Cutting     54.928 s
Cornering    0.040 s
Travel       2.207 s
Engraving  180.000 s
Job time   237.175 s  billed as 4 min

Machine time  1.00  2 min paid, 2 min free
Sheet         0.77  210 x 110 mm
Tube wear     0.05  58.974 s at full power
Total         1.82

Free minutes left: 0
