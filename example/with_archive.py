"""Runs a command against a small made-up archive, by adding that archive's address as --archive.

    python3 example/with_archive.py tmp/floats example/ship.csv
"""
import pathlib
import subprocess
import sys

sys.path.append(str(pathlib.Path(__file__).resolve().parent.parent / "test"))
import fake_argo


def water(lifted_by=0, too_salty_by=0, flags="111"):
    """The water in ship.csv as a probe measures it, after the ocean has lifted it by some dbar."""
    return [
        (pressure, 7 - (pressure + lifted_by) / 500, 34.2 + (pressure + lifted_by) / 5000 + too_salty_by, flags)
        for pressure in range(900, 1501, 50)
    ]


# Each has an edition's letter, a probe, a cycle, a day of March, a longitude and readings.
DIVES = [
    ("R", 5900001, 41, 2, -179.8, water(lifted_by=40, too_salty_by=0.05)),
    ("D", 5900001, 41, 2, -179.8, water(lifted_by=40)),
    ("R", 5900001, 42, 12, 179.7, water(lifted_by=20)),
    ("R", 5900002, 7, 9, 179.4, water(too_salty_by=0.03)),
    ("R", 5900003, 112, 5, -179.5, water(flags="444")),
    ("D", 5900004, 18, 5, 170.0, water()),
]

if len(sys.argv) < 2:
    sys.exit(__doc__)

files, index = {}, fake_argo.INDEX_HEADER
for letter, probe, cycle, day, longitude, levels in DIVES:
    path = fake_argo.path_of(letter, probe, cycle)
    files[f"/dac/{path}"] = fake_argo.profile_file(probe, cycle, letter, longitude, levels, day)
    index += fake_argo.index_line(path, longitude, day=day)

with fake_argo.serve({**files, fake_argo.INDEX: index.encode()}) as (url, _):
    sys.exit(subprocess.run([*sys.argv[1:], "--archive", url]).returncode)
