# Works out where each holder is from its name and the definition of the 10-5 system (Oostenveld and
# Praamstra, 2001), by another construction than the page's. It writes holders.txt, which the tests
# hold the page to:
#
#     python3 holders.py > holders.txt
import re
from math import atan2, cos, degrees, hypot, radians, sin, sqrt

NAMES = """
    Fp1 Fpz Fp2
    AFp3h AFp4h
    AF7 AF3 AFz AF4 AF8
    AFF5h AFF3h AFF1h AFF2h AFF4h AFF6h
    F7 F5 F3 F1 Fz F2 F4 F6 F8
    FFT7h FFC5h FFC3h FFC1h FFC2h FFC4h FFC6h FFT8h
    FT7 FC5 FC3 FC1 FCz FC2 FC4 FC6 FT8
    FTT7h FCC5h FCC3h FCC1h FCC2h FCC4h FCC6h FTT8h
    T7 C5 C3 C1 Cz C2 C4 C6 T8
    TTP7h CCP5h CCP3h CCP1h CCP2h CCP4h CCP6h TTP8h
    TP7 CP5 CP3 CP1 CPz CP2 CP4 CP6 TP8
    TPP7h CPP5h CPP3h CPP1h CPP2h CPP4h CPP6h TPP8h
    P7 P5 P3 P1 Pz P2 P4 P6 P8
    PPO5h PPO3h PPO1h PPO2h PPO4h PPO6h
    PO7 PO3 POz PO4 PO8
    POO3h POO4h
    O1 Oz O2
    FFT9h FTT9h FTT10h FFT10h
    TPP9h PPO9h POO9h OI1h OI2h POO10h PPO10h TPP10h
    P9 PO9 I1 Iz I2 PO10 P10
""".split()

# The rows are 5% apart on the way from the nasion to the inion, and the first is at 10%.
ROWS = "Fp AFp AF AFF F FFC FC FCC C CCP CP CPP P PPO PO POO O OI I".split()

# From Fpz over the top to Oz is 80% of that way, and half a circle.
DEGREES_PER_PERCENT = 180 / 80


def point(down, around):
    down, around = radians(down), radians(around)
    return [sin(down) * sin(around), sin(down) * cos(around), cos(down)]


def dot(a, b):
    return sum(x * y for x, y in zip(a, b))


def minus(a, b):
    return [x - y for x, y in zip(a, b)]


def unit(a):
    return [x / sqrt(dot(a, a)) for x in a]


def cross(a, b):
    return [a[i - 2] * b[i - 1] - a[i - 1] * b[i - 2] for i in range(3)]


def along_row(left, middle, right, part):
    """The point `part` of the way from the middle to the right, found by halving the arc."""
    normal = unit(cross(minus(left, middle), minus(right, middle)))
    center = [x * dot(normal, middle) for x in normal]
    radius = sqrt(1 - dot(center, center))
    while part not in (0, 1):
        outward = unit([a + b - 2 * c for a, b, c in zip(middle, right, center)])
        halfway = [c + radius * x for c, x in zip(center, outward)]
        if part < 0.5:
            right, part = halfway, part * 2
        else:
            middle, part = halfway, part * 2 - 1
    return right if part else middle


def angles(name):
    """Degrees down from the top of the head, and around from the nose toward the right ear."""
    row, column, half = re.fullmatch(r"(\D+?)(z|\d+)(h?)", name).groups()
    percent = 10 + 5 * ROWS.index(row.replace("T", "C"))
    side = 1 if column == "z" or int(column) % 2 == 0 else -1
    steps = 0 if column == "z" else (int(column) + 1) // 2 - (0.5 if half else 0)
    from_top = abs(percent - 50) * DEGREES_PER_PERCENT

    # The first row and the last three run around the head, in steps of 10% of half its girth.
    if row == "Fp":
        return from_top, side * 18 * steps
    if row in ("O", "OI", "I"):
        return from_top, side * (180 - 18 * steps)

    # Any other row meets the equator after four steps, and then goes straight down by 10% a step.
    around = 1.8 * percent
    if steps > 4:
        return 90 + (steps - 4) * 10 * DEGREES_PER_PERCENT, side * around
    middle = point(from_top, 0 if percent <= 50 else 180)
    x, y, z = along_row(point(90, -around), middle, point(90, around), steps / 4)
    return degrees(atan2(hypot(x, y), z)), side * degrees(atan2(x, y))


for name in NAMES:
    print("%s %.9f %.9f" % (name, *angles(name)))
