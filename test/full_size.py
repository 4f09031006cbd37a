#!/usr/bin/env python3
# Runs the built program on a long cruise of 150 stations, each measured every 2 dbar to 6,000, and on an index as large
# as the real one: 3.5 million profiles that are far away, and 500 that are near.
import time

import fake_argo
from fake_argo import INDEX, INDEX_HEADER, index_line, path_of, tables

SHIP = "".join(
    f"{station},2024-03-04,-30,{150 + station / 2},{pressure},4,34.5\n"
    for station in range(150)
    for pressure in range(0, 6000, 2)
)
NEAR_LONGITUDES = {probe: (150 + probe % 75 + 180) % 360 - 180 for probe in range(6900000, 6900500)}
NEAR_LINES = "".join(index_line(path_of("R", probe, 1), east) for probe, east in NEAR_LONGITUDES.items()).encode()

# The far probes differ only in their numbers. One in 25 of their cycles is from the cruise's week.
FAR_LONGITUDE = "-20.125"
FAR_PROBE = "".join(index_line(path_of("D", "NUMBER", cycle), FAR_LONGITUDE, 2000 + cycle % 25) for cycle in range(200))
FAR_LINES = "".join(FAR_PROBE.replace("NUMBER", str(probe)) for probe in range(5900000, 5917500)).encode()

LEVELS = [(pressure, 4.01, 34.48, "111") for pressure in range(1, 2001, 2)]
OFFSETS = [[str(probe), "+0.0100", "1", "-0.0200", "1"] for probe in NEAR_LONGITUDES]


def report(title, options=(), levels=LEVELS, far_longitude=FAR_LONGITUDE, exit_code=0):
    """Runs the cruise against an archive whose nearby profiles have these levels, and says how long it took."""
    far_lines = FAR_LINES.replace(FAR_LONGITUDE.encode(), far_longitude.encode())
    files = {INDEX: b"".join([INDEX_HEADER.encode(), far_lines, NEAR_LINES])}
    for probe, east in NEAR_LONGITUDES.items():
        files[f"/dac/{path_of('R', probe, 1)}"] = fake_argo.profile_file(probe, 1, "R", east, levels)

    start = time.monotonic()
    result = fake_argo.run(SHIP, files, options)
    print(f"{title} took {time.monotonic() - start:.1f} s")
    assert result.returncode == exit_code, result.stderr
    return result.stdout


def test_by_pressure():
    assert tables(report("matching by pressure"))[0] == OFFSETS


def test_by_theta_at_every_dbar():
    ships_own_water = [(pressure, 4, 34.5, "111") for pressure in range(0, 6000, 2)]
    text = report("matching by theta", ["--match", "theta", "--step", "1"], ships_own_water)
    assert [row[6:] for row in tables(text)[1]] == [["0.0000", "4999", "0.0000", "4999", "0.0000", "0"]] * 500


def test_10_000_excluded_names_of_which_250_are_near():
    options = [word for probe in range(6900250, 6910250) for word in ("--exclude", path_of("R", probe, 1))]
    text = report("excluding 10,000 names", options)
    offsets, _, rejections = tables(text)
    assert (offsets, len(rejections), text.count("Found nothing to exclude")) == (OFFSETS[:250], 250, 9750)


def test_an_impossible_longitude_on_every_far_line():
    text = report("a damaged index", far_longitude="1799.00", exit_code=1)
    assert text.splitlines()[2:4] == [
        "Passed over 3,360,000 damaged lines of the index, dated outside the search, starting with line 3.",
        "INCOMPLETE: 140,000 lines of the index couldn't be read, starting with line 27.",
    ], text[:500]
    assert tables(text)[0] == OFFSETS


def test_zeros_on_every_far_line():
    text = report("an index with zeros", far_longitude="\0" * 7, exit_code=1)
    assert text.splitlines()[2] == "INCOMPLETE: 3,500,000 lines of the index couldn't be read, starting with line 3."
    assert tables(text)[0] == OFFSETS


test_by_pressure()
test_by_theta_at_every_dbar()
test_10_000_excluded_names_of_which_250_are_near()
test_an_impossible_longitude_on_every_far_line()
test_zeros_on_every_far_line()
