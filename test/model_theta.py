#!/usr/bin/env python3
# Compares --match theta with a plain model in exact fractions, on random casts with heave, warm layers, gaps and flags.
import random
from fractions import Fraction
from statistics import median

import fake_argo

rng = random.Random(2)


def lapse_rate(s, t, p):
    return (
        3.5803e-5 + 8.5258e-6 * t - 6.836e-8 * t**2 + 6.6228e-10 * t**3
        + (1.8932e-6 - 4.2393e-8 * t) * (s - 35)
        + (1.8741e-8 - 6.7795e-10 * t + 8.733e-12 * t**2 - 5.4481e-14 * t**3) * p
        + (-1.1351e-10 + 2.7759e-12 * t) * (s - 35) * p
        + (-4.6206e-13 + 1.8676e-14 * t - 2.1687e-16 * t**2) * p**2
    )


def theta(s, t, p):
    s, t, p, root = float(s), float(t) * 1.00024, float(p), 2**0.5
    k1 = -p * lapse_rate(s, t, p)
    k2 = -p * lapse_rate(s, t + k1 / 2, p / 2)
    k3 = -p * lapse_rate(s, t + (root - 1) / 2 * k1 + (1 - 1 / root) * k2, p / 2)
    k4 = -p * lapse_rate(s, t - k2 / root + (1 + 1 / root) * k3, 0)
    return round(Fraction((t + (k1 + (2 - root) * k2 + (2 + root) * k3 + k4) / 6) / 1.00024), 4)


def cast(bottom, flags):
    """A level is (pressure, temperature, salinity, flags for the three). A flagged number is wild."""
    pressure, heave, levels = 800, rng.uniform(-150, 150), []
    while pressure < bottom:
        pressure += rng.choice([2, 10, 20, 20, 47.5, 50, 100, 100.25])
        flag = rng.choices(flags, k=3)
        temperature = 7 - (pressure + heave) / 500 + rng.gauss(0, 0.05) + (flag[1] == "4")
        salinity = 34.2 + (pressure + heave) / 5000 + rng.gauss(0, 0.01) + (flag[2] == "4")
        levels.append((pressure, round(temperature, 3), round(salinity, 3), flag))
    return levels


def good(levels, column):
    return {Fraction(str(level[0])): Fraction(str(level[column])) for level in levels if "4" not in level[3][0] + level[3][column]}


def at_levels(readings):
    values = {p: readings[p] for p in common_levels if p in readings}
    for (top, upper), (bottom, lower) in zip(readings.items(), list(readings.items())[1:]):
        for p in common_levels:
            if top < p < bottom and bottom - top <= max_gap:
                values[p] = upper + round((lower - upper) * (p - top) / (bottom - top), 4)
    return values


def compare(ship, probe):
    """Returns the differences in temperature, and each salinity match's difference and shift."""
    temperatures, salinities = at_levels(good(probe, 1)), at_levels(good(probe, 2))
    ship_t, ship_s = good(ship, 1), good(ship, 2)
    points = [(p, theta(ship_s[p], ship_t[p], p), ship_s[p]) for p in ship_t if p in ship_s and p >= deep]
    matches = []
    for level in temperatures.keys() & salinities.keys():
        wanted = theta(salinities[level], temperatures[level], level)
        places = [(p, s) for p, found, s in points if found == wanted]
        for (p1, t1, s1), (p2, t2, s2) in zip(points, points[1:]):
            if p2 - p1 <= max_gap and min(t1, t2) < wanted < max(t1, t2):
                part = (wanted - t1) / (t2 - t1)
                places.append((p1 + part * (p2 - p1), s1 + part * (s2 - s1)))
        if places:
            p, s = min(places, key=lambda place: (abs(round(place[0], 2) - level), place[0]))
            if abs(round(p, 2) - level) <= max_shift:
                matches.append((salinities[level] - round(s, 4), level - round(p, 2)))
    return [temperatures[p] - t for p, t in at_levels(ship_t).items() if p in temperatures], matches


def typical(values, fewest=1, places=4):
    return round(median(values), places) if len(values) >= fewest else None


def shown(number, sign="+", places=4):
    return "-" if number is None else f"{float(number):{sign if number else ''}.{places}f}"


def expected_tables():
    offsets, pairings, rejections = {}, [], []
    for path, (probe, levels) in profiles.items():
        tried = [(name, *compare(ship, levels)) for name, ship in stations.items()]
        usable = [one for column in (2, 1) for one in tried if len(one[column]) >= min_levels]
        if not usable:
            most = max(len(one[column]) for column in (1, 2) for one in tried)
            rejections.append([path, str(most)])
            continue
        name, warmer, matches = usable[0]
        temperature, salinity = typical(warmer, min_levels), typical([d for d, _ in matches], min_levels)
        spread = shift = None
        if salinity is not None:
            spread, shift = typical([abs(d - salinity) for d, _ in matches]), typical([p for _, p in matches], places=0)
        columns = [shown(temperature), str(len(warmer)), shown(salinity), str(len(matches))]
        pairings.append([path, name, *columns, shown(spread, ""), shown(shift, places=0)])
        offsets.setdefault(probe, []).append((temperature, salinity))

    rows = []
    for probe, both in offsets.items():
        warmer, saltier = ([offset for offset in column if offset is not None] for column in zip(*both))
        span = max(saltier) - min(saltier) if len(saltier) >= 2 else None
        rows.append([str(probe), shown(typical(warmer)), str(len(warmer)), shown(typical(saltier)), str(len(saltier)), shown(span, "")])
    return rows, pairings, rejections


# The stations are in order of distance from the probes, which are all at 180.
stations = {name: cast(bottom, "1" * 12 + "24") for name, bottom in [("A", 1400), ("B", 1800), ("C", 2200)]}
ship = "".join(
    f"{name},2024-03-04,-30,{179.9 - at / 10},{p},{t},{s},{','.join(flags)}\n"
    for at, name in reversed(list(enumerate(stations)))
    for p, t, s, flags in stations[name]
)
header = fake_argo.SHIP_HEADER.strip() + ",pressure_flag,temperature_flag,salinity_flag\n"
profiles, files = {}, {fake_argo.INDEX: fake_argo.INDEX_HEADER.encode()}
for probe in range(5900001, 5900011):
    for cycle in range(probe % 5 + 1):
        path, levels = fake_argo.path_of("D", probe, cycle), cast(rng.choice([1300, 2000, 2000]), "1" * 12 + "24")
        profiles[path] = (probe, levels)
        files[f"/dac/{path}"] = fake_argo.profile_file(probe, cycle, "D", 180, levels)
        files[fake_argo.INDEX] += fake_argo.index_line(path, 180).encode()

kinds = set()
for deep, step, max_gap, max_shift, min_levels in (1000, 10, 100, 250, 5), (1000, 10, 100, 40, 15), (905, 7, 50, 100, 20):
    common_levels = range(deep, 2400, step)
    options = f"--match theta --deep {deep} --step {step} --max-gap {max_gap} --max-shift {max_shift} --min-levels {min_levels}"
    result = fake_argo.run(ship, files, options.split(), header)
    assert (result.returncode, result.stderr) == (0, ""), result
    offsets, pairings, rejections = fake_argo.tables(result.stdout)
    printed = offsets, [[row[0], row[3], *row[6:]] for row in pairings], [[row[0], row[5]] for row in rejections]
    assert printed == expected_tables(), (options, printed, expected_tables())
    kinds |= {row[3] if row[8] != "-" else "temperature alone" for row in pairings} | {"rejected" for _ in rejections}
assert kinds == {"A", "B", "C", "temperature alone", "rejected"}, kinds
