#!/usr/bin/env python3
# Compares the built program with a plain model of SPEC.md, on random profiles around the date line.
import math
import random
import statistics

import fake_argo

rng = random.Random(1)


def cast(bias, flags):
    pressure, levels = 0, []
    for _ in range(rng.choice([10, 40, 40, 60]) if bias else 70):
        pressure += rng.choice([2, 25, 47.5, 50, 100, 100.25])
        temperature, salinity = (round(mean + bias + rng.gauss(0, 0.02), 3) for mean in (9 - pressure / 500, 34.5))
        levels.append((pressure, temperature, salinity, rng.choices(flags, k=3)))
    return levels


def value_at(levels, column, pressure):
    good = [(level[0], level[column]) for level in levels if level[3][0] in "12" and level[3][column] in "12"]
    for (top, upper), (bottom, lower) in zip(good, good[1:]):
        if top < pressure < bottom and bottom - top <= 100:
            return upper + (lower - upper) * (pressure - top) / (bottom - top)
    return dict(good).get(pressure)


def differences(levels, column):
    pairs = [(value_at(levels, column, p), value_at(ship, column, p)) for p in range(1000, 7000, 10)]
    return [probe - truth for probe, truth in pairs if None not in (probe, truth)]


def km_from_ship(longitude):
    return 2 * 6371 * math.asin(math.cos(math.radians(30)) * abs(math.sin(math.radians(longitude - 179.9) / 2)))


def check(printed, count, values, fewest):
    assert int(count) == len(values), (count, values)
    if len(values) < fewest:
        assert printed == "-"
    else:
        # The program rounds to four places four times: two interpolations and two medians.
        assert abs(float(printed) - statistics.median(values)) <= 4 * 0.00005, (printed, values)


ship = cast(0, "1")
files, lines, best, is_near = {}, [], {}, {}
for probe in range(5900001, 5900011):
    for cycle in range(12):
        for letter in rng.choice(["R", "D", "RD"]):
            longitude = round(rng.uniform(-1.5, 1.5) % 360 - 180, 3)
            path, levels = fake_argo.path_of(letter, probe, cycle), cast(rng.uniform(-0.3, 0.3), "1111111111234")
            mode = "D" if letter == "D" else rng.choice("RA")
            files[f"/dac/{path}"] = fake_argo.profile_file(probe, cycle, mode, longitude, levels)
            is_near[path] = km_from_ship(longitude) <= 100
            lines += [fake_argo.index_line(path, longitude)] * rng.choice([1, 1, 2])
        if km_from_ship(longitude) <= 100:  # The last edition is the best one.
            best[path] = (probe, [differences(levels, column) for column in (1, 2)])

rng.shuffle(lines)
files[fake_argo.INDEX] = (fake_argo.INDEX_HEADER + "".join(lines)).encode()


def check_report(excluded):
    options = [word for path in excluded for word in ("--exclude", path)]
    result = fake_argo.run("".join(f"A,2024-03-04,-30,179.9,{p},{t},{s}\n" for p, t, s, _ in ship), files, options)
    assert (result.returncode, result.stderr) == (0, ""), result
    assert result.stdout.startswith(f"Found {len(best)} profiles"), result.stdout

    offsets, pairings, rejections = fake_argo.tables(result.stdout)
    paired = [path for path, (_, columns) in best.items() if max(map(len, columns)) >= 5 and path not in excluded]
    assert 20 < len(paired) < len(best)
    assert [row[0] for row in pairings] == paired
    left_out = [path for path in is_near if is_near[path] and path in excluded]
    assert [row[0] for row in rejections if row[1] not in ("replaced", "left")] == [path for path in best if path not in paired + left_out]
    assert sorted(row for row in rejections if row[1] == "left") == sorted([path, "left", "out", "by", "--exclude"] for path in left_out)
    notices = [f"Found nothing to exclude for {path.split('/')[-1]}." for path in excluded if not is_near[path]]
    assert result.stdout.split("\n\n")[0].splitlines()[2:] == notices
    assert [int(row[0]) for row in offsets] == sorted({best[path][0] for path in paired})
    for at in (0, 1):
        for row in pairings:
            check(*row[6 + 2 * at:8 + 2 * at], best[row[0]][1][at], fewest=5)
        for row in offsets:
            own = [columns[at] for probe, columns in map(best.get, paired) if probe == int(row[0]) and len(columns[at]) >= 5]
            check(*row[1 + 2 * at:3 + 2 * at], [statistics.median(values) for values in own], fewest=1)


check_report([])
check_report(rng.sample(list(is_near), 40))
