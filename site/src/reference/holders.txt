Fp1 90.000000000 -18.000000000
Fpz 90.000000000 0.000000000
Fp2 90.000000000 18.000000000
AFp3h 80.440860890 -11.171838641
AFp4h 80.440860890 11.171838641
AF7 90.000000000 -36.000000000
AF3 73.861831893 -21.711968565
AFz 67.500000000 0.000000000
AF4 73.861831893 21.711968565
AF8 90.000000000 36.000000000
AFF5h 71.528720130 -34.886447005
AFF3h 62.209471091 -23.469315761
AFF1h 56.944417776 -8.374579901
AFF2h 56.944417776 8.374579901
AFF4h 62.209471091 23.469315761
AFF6h 71.528720130 34.886447005
F7 90.000000000 -54.000000000
F5 73.936177955 -48.680365533
F3 59.676336418 -38.771599647
F1 49.091566339 -22.488012130
Fz 45.000000000 0.000000000
F2 49.091566339 22.488012130
F4 59.676336418 38.771599647
F6 73.936177955 48.680365533
F8 90.000000000 54.000000000
FFT7h 80.509841205 -61.268049768
FFC5h 62.244707005 -54.738695706
FFC3h 46.106021024 -41.622489926
FFC1h 35.338337999 -16.823002088
FFC2h 35.338337999 16.823002088
FFC4h 46.106021024 41.622489926
FFC6h 62.244707005 54.738695706
FFT8h 80.509841205 61.268049768
FT7 90.000000000 -72.000000000
FC5 69.185900415 -68.844317950
FC3 49.102219670 -61.452822121
FC1 31.349018111 -43.542114230
FCz 22.500000000 0.000000000
FC2 31.349018111 43.542114230
FC4 49.102219670 61.452822121
FC6 69.185900415 68.844317950
FT8 90.000000000 72.000000000
FTT7h 78.949925315 -80.381538653
FCC5h 56.951133475 -77.744400266
FCC3h 35.339800895 -70.971854750
FCC1h 15.851826805 -44.642247286
FCC2h 15.851826805 44.642247286
FCC4h 35.339800895 70.971854750
FCC6h 56.951133475 77.744400266
FTT8h 78.949925315 80.381538653
T7 90.000000000 -90.000000000
C5 67.500000000 -90.000000000
C3 45.000000000 -90.000000000
C1 22.500000000 -90.000000000
Cz 0.000000000 0.000000000
C2 22.500000000 90.000000000
C4 45.000000000 90.000000000
C6 67.500000000 90.000000000
T8 90.000000000 90.000000000
TTP7h 78.949925315 -99.618461347
CCP5h 56.951133475 -102.255599734
CCP3h 35.339800895 -109.028145250
CCP1h 15.851826805 -135.357752714
CCP2h 15.851826805 135.357752714
CCP4h 35.339800895 109.028145250
CCP6h 56.951133475 102.255599734
TTP8h 78.949925315 99.618461347
TP7 90.000000000 -108.000000000
CP5 69.185900415 -111.155682050
CP3 49.102219670 -118.547177879
CP1 31.349018111 -136.457885770
CPz 22.500000000 180.000000000
CP2 31.349018111 136.457885770
CP4 49.102219670 118.547177879
CP6 69.185900415 111.155682050
TP8 90.000000000 108.000000000
TPP7h 80.509841205 -118.731950232
CPP5h 62.244707005 -125.261304294
CPP3h 46.106021024 -138.377510074
CPP1h 35.338337999 -163.176997912
CPP2h 35.338337999 163.176997912
CPP4h 46.106021024 138.377510074
CPP6h 62.244707005 125.261304294
TPP8h 80.509841205 118.731950232
P7 90.000000000 -126.000000000
P5 73.936177955 -131.319634467
P3 59.676336418 -141.228400353
P1 49.091566339 -157.511987870
Pz 45.000000000 180.000000000
P2 49.091566339 157.511987870
P4 59.676336418 141.228400353
P6 73.936177955 131.319634467
P8 90.000000000 126.000000000
PPO5h 71.528720130 -145.113552995
PPO3h 62.209471091 -156.530684239
PPO1h 56.944417776 -171.625420099
PPO2h 56.944417776 171.625420099
PPO4h 62.209471091 156.530684239
PPO6h 71.528720130 145.113552995
PO7 90.000000000 -144.000000000
PO3 73.861831893 -158.288031435
POz 67.500000000 180.000000000
PO4 73.861831893 158.288031435
PO8 90.000000000 144.000000000
POO3h 80.440860890 -168.828161359
POO4h 80.440860890 168.828161359
O1 90.000000000 -162.000000000
Oz 90.000000000 180.000000000
O2 90.000000000 162.000000000
FFT9h 101.250000000 -63.000000000
FTT9h 101.250000000 -81.000000000
FTT10h 101.250000000 81.000000000
FFT10h 101.250000000 63.000000000
TPP9h 101.250000000 -117.000000000
PPO9h 101.250000000 -135.000000000
POO9h 101.250000000 -153.000000000
OI1h 101.250000000 -171.000000000
OI2h 101.250000000 171.000000000
POO10h 101.250000000 153.000000000
PPO10h 101.250000000 135.000000000
TPP10h 101.250000000 117.000000000
P9 112.500000000 -126.000000000
PO9 112.500000000 -144.000000000
I1 112.500000000 -162.000000000
Iz 112.500000000 180.000000000
I2 112.500000000 162.000000000
PO10 112.500000000 144.000000000
P10 112.500000000 126.000000000
