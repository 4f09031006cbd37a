#!/usr/bin/env python3
# Tests how the built program takes an index that's compressed, cut short, moved, damaged, or as large as the real one.
import gzip
import time

import fake_argo
from fake_argo import INDEX, INDEX_HEADER, index_line, path_of, send

levels = [(pressure, 4.01, 34.48, "111") for pressure in range(1, 2001, 2)]
ship = "".join(f"A,2024-03-04,-30,180,{pressure},4,34.5\n" for pressure in (1000, 1100))
index = (INDEX_HEADER + index_line(path_of("D", 7, 1), 180)).encode()
files = {f"/dac/{path_of('D', 7, 1)}": fake_argo.profile_file(7, 1, "D", 180, levels)}


def run_with(*answers):
    """Each answer is a body and its headers. The last one is repeated."""
    left = list(answers)
    return fake_argo.run(ship, {**files, INDEX: lambda call: send(call, *(left.pop(0) if left[1:] else left[0]))})


whole = (index, [("Content-Length", len(index))])
cut_short = (INDEX_HEADER.encode(), whole[1])
packed = gzip.compress(index)
compressed = (packed, [("Content-Length", len(packed)), ("Content-Encoding", "gzip")])
for result in run_with(whole), run_with(compressed), run_with(cut_short, whole):
    assert result.returncode == 0, result
    assert fake_argo.tables(result.stdout)[0] == [["7", "+0.0100", "1", "-0.0200", "1"]], result

for result in run_with(cut_short), run_with((INDEX_HEADER.encode(), [])):
    assert (result.returncode, result.stdout) == (3, ""), result


def redirect(target):
    def answer(call):
        call.send_response(302)
        call.send_header("Location", target)
        call.end_headers()

    return answer


def run_moved(steps, options):
    """Both the index, which is compressed, and the profile are this many redirects away."""
    moved = {}
    for path, answer in {**files, INDEX: lambda call: send(call, *compressed)}.items():
        chain = [path] + [f"/{step}{path}" for step in range(steps)]
        moved |= dict(zip(chain, [*map(redirect, chain[1:]), answer]))
    return fake_argo.run(ship, moved, options)


# Five redirects are followed, and no more, whether or not each has to be checked for an excluded name.
for options in [], ["--exclude", "R7_002.nc"]:
    result = run_moved(5, options)
    assert result.returncode == 0, result
    assert fake_argo.tables(result.stdout)[0] == [["7", "+0.0100", "1", "-0.0200", "1"]], result
    result = run_moved(6, options)
    assert (result.returncode, result.stdout) == (3, ""), result

# This archive doesn't answer HEAD, so an excluded review that isn't listed may exist.
preliminary = path_of("R", 7, 1)
lagging = {INDEX: (INDEX_HEADER + index_line(preliminary, 180)).encode(), f"/dac/{preliminary}": fake_argo.profile_file(7, 1, "R", 180, levels)}
result = fake_argo.run(ship, {**files, **lagging}, ["--exclude", "D7_001.nc"])
assert result.returncode == 0, result
assert [row[:2] for row in fake_argo.tables(result.stdout)[2]] == [[path_of("D", 7, 1), "left"], [preliminary, "set"]], result

# A long cruise of 150 stations, each measured every 2 dbar to 6,000, and 3.5 million profiles, of which 500 are near.
ship = "".join(
    f"{station},2024-03-04,-30,{150 + station / 2},{pressure},4,34.5\n"
    for station in range(150)
    for pressure in range(0, 6000, 2)
)
pieces, near = [INDEX_HEADER], []
for probe in range(5900000, 5917500):
    pieces.append("".join(index_line(path_of("D", probe, cycle), -20.125, 2000 + cycle % 25) for cycle in range(200)))
for probe in range(6900000, 6900500):
    longitude = (150 + probe % 75 + 180) % 360 - 180
    pieces.append(index_line(path_of("R", probe, 1), longitude))
    near.append((f"/dac/{path_of('R', probe, 1)}", probe, longitude))
    files[f"/dac/{path_of('R', probe, 1)}"] = fake_argo.profile_file(probe, 1, "R", longitude, levels)
files[INDEX] = "".join(pieces).encode()

start = time.monotonic()
result = fake_argo.run(ship, files)
print(f"the long cruise took {time.monotonic() - start:.1f} s")
assert result.returncode == 0, result.stderr
expected = [[str(probe), "+0.0100", "1", "-0.0200", "1"] for probe in range(6900000, 6900500)]
assert fake_argo.tables(result.stdout)[0] == expected

# The same with 10,000 names excluded, of which 250 are near.
names = [word for probe in range(6900250, 6910250) for word in ("--exclude", path_of("R", probe, 1))]
start = time.monotonic()
result = fake_argo.run(ship, files, names)
print(f"with 10,000 names excluded, it took {time.monotonic() - start:.1f} s")
assert result.returncode == 0, result.stderr
offsets, _, rejections = fake_argo.tables(result.stdout)
assert (offsets, len(rejections), result.stdout.count("Found nothing to exclude")) == (expected[:250], 250, 9750)

# The long cruise by theta, at every dbar, with probes that meet the ship's own water all the way down.
layers = [(pressure, 4, 34.5, "111") for pressure in range(0, 6000, 2)]
by_theta = {path: fake_argo.profile_file(probe, 1, "R", longitude, layers) for path, probe, longitude in near}
start = time.monotonic()
result = fake_argo.run(ship, {**files, **by_theta}, ["--match", "theta", "--step", "1"])
print(f"by theta, it took {time.monotonic() - start:.1f} s")
assert result.returncode == 0, result.stderr
assert [row[6:] for row in fake_argo.tables(result.stdout)[1]] == [["0.0000", "4999", "0.0000", "4999", "0.0000", "0"]] * 500

# The long cruise, with an impossible longitude on every line that's far away. One in 25 of those is from the cruise's week.
files[INDEX] = files[INDEX].replace(b"-20.125", b"1799.00")
start = time.monotonic()
result = fake_argo.run(ship, files)
print(f"with a damaged index, it took {time.monotonic() - start:.1f} s")
assert result.returncode == 1, result.stderr
assert result.stdout.splitlines()[2:4] == [
    "Passed over 3,360,000 damaged lines of the index, dated outside the search, starting with line 3.",
    "INCOMPLETE: 140,000 lines of the index couldn't be read, starting with line 27.",
], result.stdout[:500]
assert fake_argo.tables(result.stdout)[0] == expected

# The same with zeros for those longitudes, so that no line is passed over.
files[INDEX] = files[INDEX].replace(b"1799.00", bytes(7))
start = time.monotonic()
result = fake_argo.run(ship, files)
print(f"with zeros in the index, it took {time.monotonic() - start:.1f} s")
assert result.returncode == 1, result.stderr
assert result.stdout.splitlines()[2] == "INCOMPLETE: 3,500,000 lines of the index couldn't be read, starting with line 3."
assert fake_argo.tables(result.stdout)[0] == expected
