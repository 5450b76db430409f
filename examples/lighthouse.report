12 scenes in 13 days, Mon 2027-05-03 to Mon 2027-05-17
Chance of finishing: 82.55% (exactly 66041232269669/80000000000000)

SCENES
   Scene             Weather     Permit
A  Harbor chase      sun cloud   2027-05-03..2027-05-07
B  Cliff picnic      sun         not needed
C  Lighthouse dawn   sun         2027-05-10..2027-05-13
D  Fish market       sun cloud   2027-05-08 2027-05-14..2027-05-15
E  Churchyard        cloud rain  2027-05-05..2027-05-11
F  Ferry arrival     sun cloud   2027-05-11..2027-05-17
G  Beach walk        sun cloud   not needed
H  Coast road        sun cloud   not needed
I  Pub argument      any         2027-05-03..2027-05-12
J  Keeper's kitchen  any         not needed
K  Attic letters     any         not needed
L  Police station    any         not needed

VALUE OF AN EXTRA DAY OR A LONGER PERMIT
Change                         Date            Chance   Gain  Exact gain
Extra day, with permit for CD  Sun 2027-05-09  90.44%  7.89%  63090848088231/800000000000000
Extra day, with permit for C   Sun 2027-05-09  89.57%  7.02%  7019161223187/100000000000000
Extra day, with permit for D   Sun 2027-05-09  87.56%  5.01%  10015063343967/200000000000000
Extra day                      Sun 2027-05-09  85.72%  3.17%  25363986766971/800000000000000
Extra day, with permit for F   Tue 2027-05-18  85.30%  2.75%  440542312579/16000000000000
Extra day                      Tue 2027-05-18  85.05%  2.50%  20018945844707/800000000000000
Permit for Lighthouse dawn     Fri 2027-05-14  84.98%  2.43%  3883625549307/160000000000000
Permit for Fish market         Mon 2027-05-17  84.03%  1.48%  1182729740991/80000000000000
Permit for Fish market         Thu 2027-05-13  83.87%  1.32%  2106520878639/160000000000000
Permit for Fish market         Fri 2027-05-07  83.64%  1.09%  869810657877/80000000000000
Permit for Fish market         Mon 2027-05-10  83.14%  0.59%  18724086243/3200000000000
Permit for Harbor chase        Sat 2027-05-08  83.07%  0.52%  10423347381/2000000000000
Permit for Lighthouse dawn     Sat 2027-05-08  82.73%  0.18%  9028475631/5000000000000
Permit for Churchyard          Wed 2027-05-12  82.68%  0.12%  308749023/250000000000
Permit for Ferry arrival       Mon 2027-05-10  82.64%  0.09%  3708340839/4000000000000
Permit for Churchyard          Tue 2027-05-04  82.62%  0.07%  52894218141/80000000000000
Permit for Pub argument        Thu 2027-05-13  82.55%     0%  0
Each line is one change on its own, so the gains can't be added together.
A longer permit is only tried on the nearest days. Another day may gain more.

DECISION SHEET
Each morning, find the row for the scenes that are left, and shoot the one
under that day's weather. The chance is that of finishing, before the weather
is known. "lost" means that the shoot can no longer be finished.
If a day doesn't go as the sheet says, its later rows may be wrong for you.
List the days and scenes that are left, and run the command again.

Mon 2027-05-03  chance  sun  cloud  rain
ABCDEFGHIJKL    82.55%  B    A      I

Tue 2027-05-04  chance  sun  cloud  rain
ABCDEFGHJKL     74.69%  A    A      J
ACDEFGHIJKL     84.71%  A    A      I
BCDEFGHIJKL     84.19%  B    G      I

Wed 2027-05-05  chance  sun  cloud  rain
ABCDEFGHKL      56.92%  A    A      E
ACDEFGHJKL      70.96%  A    A      E
BCDEFGHJKL      76.67%  B    G      E
BCDEFHIJKL      82.61%  B    H      E
CDEFGHIJKL      86.24%  G    G      E

Thu 2027-05-06  chance  sun  cloud  rain
ABCDFGHKL       39.43%  A    A      K
ACDFGHJKL       52.43%  A    A      J
BCDEFGHKL       68.58%  B    G      E
BCDEFHJKL       78.78%  B    H      E
BCDEFIJKL       81.59%  B    E      E
BCDFGHJKL       70.10%  B    G      J
BCDFHIJKL       79.70%  B    H      I
CDEFGHJKL       83.31%  G    G      E
CDEFHIJKL       87.51%  H    E      E
CDFGHIJKL       84.32%  G    G      I

Fri 2027-05-07  chance  sun  cloud  rain
ABCDFGHL        28.05%  A    A      lost
ACDFGHKL        39.39%  A    A      lost
BCDEFHKL        73.35%  B    E      E
BCDEFJKL        78.23%  B    E      E
BCDFGHKL        65.99%  B    G      K
BCDFHJKL        78.14%  B    H      J
BCDFIJKL        81.14%  B    I      I
CDEFGHKL        77.24%  G    E      E
CDEFHJKL        84.35%  H    E      E
CDEFIJKL        85.59%  I    E      E
CDFGHJKL        82.86%  G    G      J
CDFHIJKL        87.73%  H    H      I

Sat 2027-05-08  chance  sun  cloud  rain
BCDFGHL         56.10%  B    D      L
BCDFHKL         73.92%  D    D      K
BCDFJKL         79.30%  D    D      J
CDEFHKL         71.06%  D    E      E
CDEFJKL         73.93%  D    E      E
CDFGHKL         78.78%  D    D      K
CDFHJKL         86.95%  D    D      J
CDFIJKL         88.51%  D    D      I

Mon 2027-05-10  chance  sun  cloud  rain
BCDFGH          34.42%  C    G      wait
BCDFHL          58.69%  C    H      L
BCDFKL          67.80%  C    K      K
BCFGHL          63.10%  C    G      L
BCFHKL          79.00%  C    H      K
BCFJKL          83.14%  C    J      J
CDFGHL          63.54%  C    G      L
CDFHKL          77.73%  C    H      K
CDFJKL          80.89%  C    J      J
CEFHKL          61.06%  C    E      E
CEFJKL          63.49%  C    E      E
CFGHKL          83.86%  C    G      K
CFHJKL          90.02%  C    H      J
CFIJKL          91.04%  C    I      I

Tue 2027-05-11  chance  sun   cloud  rain
BCDFGH          10.43%  C     F      lost
BCDFH           34.24%  C     F      wait
BCDFL           52.11%  C     F      L
BCFGH           35.54%  C     F      wait
BCFHL           58.85%  C     F      L
BCFKL           68.79%  C     F      K
BDFGH           41.06%  B     F      wait
BDFHL           68.95%  B     F      L
BDFKL           80.63%  B     F      K
BFGHL           72.93%  B     F      L
BFHKL           90.07%  B     F      K
BFJKL           94.87%  B     F      J
CDFGH           37.39%  C     F      wait
CDFHL           61.36%  C     F      L
CDFKL           70.71%  C     F      K
CFGHL           63.84%  C     F      L
CFHKL           76.94%  C     F      K
CFJKL           80.18%  C     F      J
DFGHL           71.86%  F     F      L
DFHKL           86.02%  F     F      K
DFJKL           89.22%  F     F      J
EFHKL           48.06%  lost  E      E
EFJKL           49.83%  lost  E      E
FGHKL           93.10%  F     F      K
FHJKL           98.96%  F     F      J
FIJKL           99.93%  F     F      I

Wed 2027-05-12  chance  sun  cloud  rain
BCDF            29.86%  C    F      wait
BCDFH           11.02%  C    F      lost
BCDGH           11.02%  C    G      lost
BCDH            29.86%  C    H      wait
BCDL            37.68%  C    L      L
BCFGH           11.02%  C    F      lost
BCFH            32.46%  C    F      wait
BCFL            46.73%  C    F      L
BCGH            32.46%  C    G      wait
BCHL            46.73%  C    H      L
BCKL            50.00%  C    K      K
BDFGH           14.25%  B    F      lost
BDFH            46.15%  B    F      wait
BDFL            69.67%  B    F      L
BDGH            46.15%  B    G      wait
BDHL            69.67%  B    H      L
BDKL            75.46%  B    K      K
BFGH            47.19%  B    F      wait
BFHL            76.68%  B    F      L
BFKL            88.89%  B    F      K
BGHL            76.68%  B    G      L
BHKL            88.89%  B    H      K
BJKL            90.87%  B    J      J
CDFGH           11.63%  C    F      lost
CDFH            35.65%  C    F      wait
CDFL            51.36%  C    F      L
CDGH            35.65%  C    G      wait
CDHL            51.36%  C    H      L
CDKL            54.60%  C    K      K
CFGH            35.65%  C    F      wait
CFHL            54.04%  C    F      L
CFKL            60.23%  C    F      K
CGHL            54.04%  C    G      L
CHKL            60.23%  C    H      K
CJKL            61.00%  C    J      J
DFGH            48.73%  F    F      wait
DFHL            77.64%  F    F      L
DFKL            88.11%  F    F      K
DGHL            77.64%  G    G      L
DHKL            88.11%  H    H      K
DJKL            89.50%  J    J      J
FGHL            80.98%  F    F      L
FHKL            96.13%  F    F      K
FJKL            99.67%  F    F      J
GHKL            96.13%  G    G      K
HJKL            99.67%  H    H      J
IJKL              100%  I    I      I

Thu 2027-05-13  chance  sun  cloud  rain
BCD             18.73%  C    lost   lost
BCDF            10.20%  C    lost   lost
BCDH            10.20%  C    lost   lost
BCF             22.77%  C    lost   lost
BCFH            10.20%  C    lost   lost
BCGH            10.20%  C    lost   lost
BCH             22.77%  C    lost   lost
BCL             26.81%  C    lost   lost
BDF             52.96%  B    F      wait
BDFH            19.89%  B    F      lost
BDGH            19.89%  B    G      lost
BDH             52.96%  B    H      wait
BDL             66.10%  B    L      L
BFGH            19.89%  B    F      lost
BFH             56.42%  B    F      wait
BFL             79.65%  B    F      L
BGH             56.42%  B    G      wait
BHL             79.65%  B    H      L
BKL             84.79%  B    K      K
CDF             26.71%  C    lost   lost
CDFH            11.15%  C    lost   lost
CDGH            11.15%  C    lost   lost
CDH             26.71%  C    lost   lost
CDL             31.33%  C    lost   lost
CFGH            11.15%  C    lost   lost
CFH             26.71%  C    lost   lost
CFL             33.90%  C    lost   lost
CGH             26.71%  C    lost   lost
CHL             33.90%  C    lost   lost
CKL             35.00%  C    lost   lost
DFGH            20.70%  F    F      lost
DFH             60.74%  F    F      wait
DFL             84.88%  F    F      L
DGH             60.74%  G    G      wait
DHL             84.88%  H    H      L
DKL             89.50%  K    K      K
FGH             60.74%  F    F      wait
FHL             89.66%  F    F      L
FKL             98.90%  F    F      K
GHL             89.66%  G    G      L
HKL             98.90%  H    H      K
JKL               100%  J    J      J

Fri 2027-05-14  chance  sun  cloud  rain
BD              53.50%  B    D      wait
BDF             29.15%  B    D      lost
BDH             29.15%  B    D      lost
BF              65.05%  B    F      wait
BFH             29.15%  B    F      lost
BGH             29.15%  B    G      lost
BH              65.05%  B    H      wait
BL              76.60%  B    L      L
DF              76.30%  D    D      wait
DFH             31.85%  D    D      lost
DGH             31.85%  D    D      lost
DH              76.30%  D    D      wait
DL              89.50%  D    D      L
FGH             31.85%  F    F      lost
FH              76.30%  F    F      wait
FL              96.85%  F    F      L
GH              76.30%  G    G      wait
HL              96.85%  H    H      L
KL                100%  K    K      K

Sat 2027-05-15  chance  sun  cloud  rain
B               64.00%  B    wait   wait
BD              28.00%  D    D      lost
BF              40.00%  B    F      lost
BH              40.00%  B    H      lost
D               70.00%  D    D      lost
DF              49.00%  D    D      lost
DH              49.00%  D    D      lost
F               91.00%  F    F      wait
FH              49.00%  F    F      lost
GH              49.00%  G    G      lost
H               91.00%  H    H      wait
L                 100%  L    L      L

Mon 2027-05-17  chance  sun  cloud  rain
B               40.00%  B    lost   lost
F               70.00%  F    F      lost
H               70.00%  H    H      lost
