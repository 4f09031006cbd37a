# Floats Near the Ship

Thousands of Argo probes drift through the oceans, measuring how warm and how salty the water is. Their sensors slowly go wrong, so oceanographers check them against careful measurements from a research ship. `floats` does that check. You give it the ship's measurements, and it finds the probes that measured nearby, downloads their data, and reports how far each one is from the ship in deep water.

## The words it uses
- A **station** is one place and time at which the ship lowered its instruments.
- A **profile** is the temperatures and salinities that a probe measured on one trip up or down through the water. Salinity is how salty the water is.
- Depth is given as pressure, in decibars (**dbar**). One dbar is about one metre.
- Each reading has a **flag** that says how far to trust it. Only 1 (good) and 2 (probably good) are trusted, and a reading with any other is called **flagged**.
- A profile can have two **editions**, each in its own file. The **preliminary** edition is published at once, with a name such as R5900001_041.nc, for cycle 41 of probe 5900001. The **review**, or reviewed edition, comes after an expert has checked it, and its name starts with D.
- A file also states its own **mode**, which is R for raw readings, A for automatically adjusted ones, or D for reviewed ones.
- The **archive** is the web server that has those files, and its **index** lists where and when each was measured.
- A **pairing** is a profile and the station that it's compared with. They're compared at evenly spaced depths, called **levels**.
- An **offset** is how much higher the probe reads than the ship.

## Try it
This example needs Stet and Python 3, but not the internet. From the project's top folder, build the program:

    stet build -o tmp/floats

The ship's measurements are in example/ship.csv, which has a row for each depth at one station:

    $ cat example/ship.csv
    station,time,latitude,longitude,pressure,temperature,salinity
    P15-41,2024-03-08T18:00Z,-30,179.9,1000,5.000,34.400
    P15-41,2024-03-08T18:00Z,-30,179.9,1100,4.800,34.420
    P15-41,2024-03-08T18:00Z,-30,179.9,1200,4.600,34.440
    P15-41,2024-03-08T18:00Z,-30,179.9,1300,4.400,34.460
    P15-41,2024-03-08T18:00Z,-30,179.9,1400,4.200,34.480

example/with_archive.py serves a small made-up archive on your own machine, and runs the program against it:

    $ python3 example/with_archive.py tmp/floats example/ship.csv
    Found 4 profiles within 100 km and 10 days of 1 station, and paired 3.
    Compared every 10 dbar from 1000 dbar down, across gaps of at most 100 dbar.

    Typical offsets, probe minus ship (°C, and practical salinity)
    probe    temperature  profiles  salinity  profiles
    5900001      -0.0600         2   +0.0060         2
    5900002       0.0000         1   +0.0300         1

    Pairings
    file                                   edition      values    station    km  days  temperature  levels  salinity  levels
    aoml/5900001/profiles/D5900001_041.nc  reviewed     adjusted  P15-41   28.9   6.3      -0.0800      41   +0.0080      41
    aoml/5900001/profiles/R5900001_042.nc  preliminary  raw       P15-41   19.3   3.8      -0.0400      41   +0.0040      41
    aoml/5900002/profiles/R5900002_007.nc  preliminary  raw       P15-41   48.1   0.8       0.0000      41   +0.0300      41

    Rejected
    file                                   reason
    aoml/5900001/profiles/R5900001_041.nc  replaced by its reviewed edition
    aoml/5900003/profiles/R5900003_112.nc  all of its readings are flagged or missing

The first table is the answer. For instance, probe 5900002 reads 0.03 saltier than the ship. A probe's offset is the median of its pairings' offsets, which the second table lists, and each of those is the median over its levels. A profile is paired with the nearest station that shares enough levels with it. The last table says why each other nearby file wasn't used.

A review always replaces its preliminary edition, and flagged readings are dropped. A level between two readings is interpolated, but never across an oversized gap or beyond the measured depths.

## Run it on your own cruise
Put your measurements in a file such as ship.csv, and run `tmp/floats ship.csv`. That uses the public archive, so it needs the internet. To give the program to someone else, build it with `stet release -o out/floats`, and copy the whole of out/.

Each run reads the archive's whole index, which is about 300 MB, and saves nothing. With a local archive of that size, a cruise of 150 stations takes a few seconds and about 110 MB of memory.

### The ship's file
The file is CSV, and its first row names the columns.
- `station`, `time`, `latitude` and `longitude` are required. They have to be the same on all of a station's rows, so give a second visit its own name. A time is ISO 8601, and is UTC unless it says otherwise. Longitudes run east, from -180 to 360.
- Give either `pressure` in dbar or `depth` in metres, and one or both of `temperature` (in situ, °C, ITS-90) and `salinity` (practical). A missing number is blank, NaN or -999.
- Each of those four may have flags, in a column such as `salinity_flag`. A reading counts only if its flag is blank, 1 or 2, so a 0, NaN or -999 drops it.
- Any other column is refused, so that a misspelled flag column isn't ignored.

### Options
| Option | Default | Meaning |
|-|-|-|
| `--archive` | `https://data-argo.ifremer.fr` | An Argo Global Data Assembly Centre or a mirror, which has ar_index_global_prof.txt and dac/ below this URL |
| `--km`, `--days` | 100, 10 | How near a station a profile has to be, to be in its reach |
| `--deep`, `--step` | 1000, 10 | The first level, and the spacing of those below it, in dbar |
| `--max-gap` | 100 | The widest gap between good readings to interpolate across, in dbar. Bottle samples may need more |
| `--min-levels` | 5 | The fewest levels that give an offset |
| `--match` | `pressure` | What salinity is matched by: `pressure`, or `theta` for potential temperature |
| `--max-shift` | 250 | With `--match theta`, how far in dbar a match may be from the probe's level |
| `--exclude` | | A profile's file to leave out. It may be given many times |

### Exit codes
| Code | Meaning |
|-|-|
| 0 | The report is complete, even if it found nothing. |
| 1 | The report is marked INCOMPLETE, because a line of the index couldn't be read, or a profile's file couldn't be fetched or read. Such a file is listed as **unavailable**. |
| 2 | An option or the ship's file was refused. |
| 3 | The program couldn't get the index, or couldn't write the report. |

### Leaving out a bad file
A file can be plainly bad although its flags are good, as when a sensor was fouled for one cycle. Leave it out with an option such as `--exclude R5900002_007.nc`, once for each file. It isn't downloaded, and it's listed as `left out by --exclude`. The report stays complete, and the offsets come from the files that remain.

The name is matched exactly, so that one doesn't cover R5900002_007D.nc, which the probe measured on its way down. You may paste a name with its folders or as a whole URL, but it's still left out of every folder. A wildcard, a list, or anything else that isn't one profile's file name is refused. If a name leaves nothing out, the report says "Found nothing to exclude", and the exit code doesn't change.

Excluding a preliminary file doesn't exclude its review, which counts once the archive has it. Excluding a review doesn't bring its preliminary edition back.

### Matching salinity by potential temperature
The ocean lifts and sinks its layers between two measurements, so equal pressures can hold different water, and a sound probe can look too salty or too fresh. But each layer keeps its potential temperature (**θ**, or theta), which is the temperature that it would have at the surface. With `--match theta`, the probe's salinity at each level is compared with the ship's at the nearest depth that has the same θ. Use it where θ changes steadily with depth, above all if the temperature offsets suggest that the layers have moved.

In the example, probe 5900001 is sound, but its water had been lifted. Its salinity offset now nearly vanishes, while the other probe's stays:

    $ python3 example/with_archive.py tmp/floats example/ship.csv --match theta
    Found 4 profiles within 100 km and 10 days of 1 station, and paired 3.
    Compared every 10 dbar from 1000 dbar down, across gaps of at most 100 dbar.
    Matched salinity by potential temperature, within 250 dbar.

    Typical offsets, probe minus ship (°C, and practical salinity)
    probe    temperature  profiles  salinity  profiles   range
    5900001      -0.0600         2   +0.0002         2  0.0001
    5900002       0.0000         1   +0.0300         1       -

    Pairings
    file                                   edition      values    station    km  days  temperature  levels  salinity  levels  spread  shift
    aoml/5900001/profiles/D5900001_041.nc  reviewed     adjusted  P15-41   28.9   6.3      -0.0800      41   +0.0003      37  0.0000    -38
    aoml/5900001/profiles/R5900001_042.nc  preliminary  raw       P15-41   19.3   3.8      -0.0400      41   +0.0002      39  0.0000    -19
    aoml/5900002/profiles/R5900002_007.nc  preliminary  raw       P15-41   48.1   0.8       0.0000      41   +0.0300      41  0.0000      0

    Rejected
    file                                   reason
    aoml/5900001/profiles/R5900001_041.nc  replaced by its reviewed edition
    aoml/5900003/profiles/R5900003_112.nc  all of its readings are flagged or missing

This needs good temperatures from both the ship and the probe. Temperature is still compared at equal pressures. A profile is paired with the nearest station that gives a salinity offset, or else the nearest that gives a temperature offset. Three more columns help you tell a real error from noise:
- `spread` is the median distance of the levels' salinity differences from the pairing's offset.
- `shift` is the median of the probe's pressure minus the ship's, in dbar, so it's negative if the probe met the water higher up.
- `range` is the probe's highest salinity offset minus its lowest, if it has at least two.

## What's proved, and what's only tested
Stet's prover shows that these rules hold for every input. Apart from the rule on zeros and garbled lines, the proofs start after the options and the files have been parsed. They stop before the report's tables are printed.
- **Finding profiles.** A profile is found exactly if the index puts one of its files within reach of a station, not counting a preliminary file whose review the index names. The date line makes no difference.
- **Editions.** A preliminary file is used only if the index names no review of it, and the archive says that there's none beside it. A file that's named as reviewed is paired only if its mode is D.
- **Counting once.** Every nearby file is paired or rejected. A probe's offset, count and range come from its own pairings, and no two of those are editions or copies of one profile.
- **Pairing.** A profile that's read, and has a good time and position, is paired with the nearest station in reach that shares enough levels. With theta, those that give a salinity offset come first. If no station will do, the reason that's given is true.
- **Flags.** No flagged reading is used, from the probe or the ship. No depth is lost that has a good reading with possible numbers.
- **Gaps.** There's a value at a depth exactly if there's a good reading there, or one on each side, no further apart than `--max-gap`. It's that reading, or is on the line between those two.
- **Offsets.** A pairing's offset is a median of probe minus ship, over exactly the deep levels that have a match.
- **Matching by θ.** A level's match is the nearest deep place, within `--max-shift`, where the ship met the same θ. It's never in an oversized gap or beyond the measured depths.
- **Excluded files.** Just the files with excluded names are left out. They're never paired or counted as unavailable, and never downloaded, even after a redirect. Reading the name from an address is only tested.
- **Zeros and garbled lines.** A profile's file that's damaged by zeros is unavailable, and a garbled line of the index finds no profile and makes the report INCOMPLETE. The next section explains both.
- **Incomplete reports.** If a file is unavailable, or a line is seen to be damaged, the report says INCOMPLETE and the exit code isn't 0. If the line's date rules it out, the report says "Passed over" instead.

The rest is only tested:
- **Parsing** is tested for the options, the ship's file, the index and the profiles' files. That includes every refusal, noticing other damage, reading a damaged line's date and names, and losing no option, row or good position on the way.
- **Fetching** is tested to read the whole index or else refuse it, to ask for the right paths, and to follow other redirects.
- **Printing** is tested to give the right summary, rows, numbers, words and exit code.
- **The formulas** for distance, θ, spread and shift are tested against known values. The median of an even number of offsets is proved to lie between the middle two, but only tested to be halfway.
- **Choosing** among a file's copies, readings at one pressure, or matches that round to one pressure is tested too.

`stet prove` checks the proofs, and `stet test --scripts` runs the tests. They try the whole command under simulated failures of the network, compare it with plain models on random profiles, run it at full size, and run this page's examples. **It hasn't been run against the real archive,** since it was written offline. The tests' files are made up, to follow Argo's format.

## When the archive is damaged
This is rare, and NOTES.md has the finer rules.

A line of the index is **garbled** if it has a zero byte, or more than three folders in its path. It may hide other lines, so it makes the report INCOMPLETE. So does any other damaged line, unless it's dated more than `--days` from every station, and still has exactly eight fields, a line break and a readable path. The report then only says that it "Passed over" the line. An index that comes with any HTTP status but 200, such as 206 for a part of it, gives no report at all.

A profile's file is **damaged by zeros**, and so unavailable, if a pressure, temperature or salinity has a zero byte for its flag, unless its number is the fill value 99999. So is one that has a salinity of exactly 0 with a flag of 1 or 2. A file that's named as reviewed, but whose mode is R or A, is unavailable too.

## Known limits
There's no checksum, so damage that leaves a file well formed isn't noticed:
- **A zeroed temperature or pressure can't be told from a real one,** so it counts. So can a salinity that's only partly zeroed. Zeros in the flag of a profile's time or position pass for a bad flag.
- A ship's file that's cut off in its last number is trusted.
- An index loses profiles unnoticed if it lacks whole lines, such as its last ones. So it does if a line broke off in its path and ran into the next, leaving no more than three folders, as when it broke before its first slash.
- A line that's "passed over" can hide nearby profiles, if it's what is left of several lines, and has no zero byte.

The archive may keep a profile's files in several folders, and the wrong one can then count:
- If its review is in another folder, and that path in the index can't be read, the preliminary profile still counts. The report is then INCOMPLETE.
- A later copy that's far away, or has no position, doesn't cancel a nearby one, and no unlisted review is looked for beside it. So a profile whose position was since corrected in another folder can still count, with no warning.

`--exclude` has limits of its own:
- An excluded file's bad readings can come back under another name, in a review that keeps them, or a copy such as R5900002_7.nc. That name shows under Pairings, so exclude it too.
- Excluding a real review leaves its profile with no offset, even if the preliminary file is sound.
- The program asks whether an unlisted, excluded review exists by an HTTP HEAD request. On a mirror that doesn't answer those, a D that's typed for an R drops the profile. The review is listed as left out, though it doesn't exist, and there's no "Found nothing to exclude" line.
- Excluding a file doesn't always clear INCOMPLETE. It stays if the file's own line of the index is damaged, when the report also says "Found nothing to exclude", or if asking for its review fails, as with a 403.
- Once anything is excluded, a redirect isn't followed if its own body is cut off or oversized, or if it changes the query in `--archive`. That file is then unavailable, or if it's the index, there's no report.

**Matching by θ is weak where θ hardly changes with depth,** as in the abyss or in polar seas. There, a small error in temperature moves a match a long way, or leaves the level with none. Distrust an offset that has few levels, a large spread, or a shift near `--max-shift`.

`http_proxy` is ignored, so the program can't be used where a proxy is the only way out.

Some runs are slow:
- A window of years takes longer to search. With 150 stations, `--days 3650` takes about 30 seconds.
- With theta, a profile that gets no salinity offset is tried against every station in reach. 500 such profiles and 150 deep stations at one place take about 35 seconds.
- Calls that fail are tried again. With a 503 for each of 500 profiles, the INCOMPLETE report takes about 200 seconds.
