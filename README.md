# Floats Near the Ship

`floats` finds the Argo probes that measured near a research ship's stations, and downloads the best edition of each of their profiles. It compares them with the ship's at matching depths, or for salinity at matching potential temperature if you ask, and reports each probe's typical offset in deep water, with the pairings and the reasons that others were rejected.

## Running it
Build it with `stet release -o out/floats`, and keep the whole of out/ together. Put the ship's measurements in ship.csv, with a row for each depth at each station:

    station,time,latitude,longitude,pressure,temperature,salinity
    P15-41,2024-03-04T18:00Z,-30,179.9,1000,5.120,34.350
    P15-41,2024-03-04T18:00Z,-30,179.9,1100,4.480,34.390
    P15-41,2024-03-04T18:00Z,-30,179.9,1200,3.950,34.440

Then `out/floats ship.csv` prints a report like this one, which is from a made-up archive:

    Found 3 profiles within 100 km and 10 days of 1 station, and paired 2.
    Compared every 10 dbar from 1000 dbar down, across gaps of at most 100 dbar.

    Typical offsets, probe minus ship (°C, and practical salinity)
    probe    temperature  profiles  salinity  profiles
    5900001      +0.0120         1   +0.0020         1
    5900002      -0.0310         1   +0.0180         1

    Pairings
    file                                   edition      values    station    km  days  temperature  levels  salinity  levels
    aoml/5900001/profiles/D5900001_041.nc  reviewed     adjusted  P15-41   28.9   0.8      +0.0120      21   +0.0020      21
    aoml/5900002/profiles/R5900002_007.nc  preliminary  raw       P15-41   48.1   0.8      -0.0310      21   +0.0180      21

    Rejected
    file                                   reason
    aoml/5900001/profiles/R5900001_041.nc  replaced by its reviewed edition
    aoml/5900003/profiles/R5900003_112.nc  all of its readings are flagged or missing

Each run reads the archive's whole index, which is about 300 MB, and saves nothing. With a local archive of that size, a cruise of 150 stations takes about 4 seconds and 110 MB of memory. A window of years is slower, and `--days 3650` takes about 30 seconds.

| Option | Default | Meaning |
|-|-|-|
| `--archive` | `https://data-argo.ifremer.fr` | The URL that has ar_index_global_prof.txt and dac/ below it |
| `--km`, `--days` | 100, 10 | How near a station a profile has to be |
| `--deep`, `--step` | 1000, 10 | The first common level, and the spacing of those below it, in dbar |
| `--max-gap` | 100 | The widest gap between good readings to interpolate across, in dbar. Bottle data may need more |
| `--min-levels` | 5 | The fewest common levels that give an offset |
| `--match` | `pressure` | What salinity is matched by: `pressure`, or `theta` for potential temperature |
| `--max-shift` | 250 | With `--match theta`, how far in dbar a match may be from the probe's level |
| `--exclude` | | A profile's file to leave out. It may be given many times |

It exits with 0 if the report is complete, even if it found nothing. It exits with 1 if the report is marked INCOMPLETE, because a profile or a line of the index couldn't be fetched or read, with 2 for bad options or stations, and with 3 if it couldn't get the index or write the report. An index that comes with any status but 200, such as 206 for a part of it, is refused. A file that's named as reviewed, but whose own mode is R or A, is one that couldn't be read, and its preliminary edition doesn't count in its place.

A line of the index that has a zero byte, or more than three folders in its path, always makes the report INCOMPLETE, since it may hide other lines. Any other damaged line doesn't, if its date is more than `--days` from every station's time. It has to have exactly eight fields and a line break, and a path and a date that can be read. A review that a damaged line names still replaces its preliminary edition. Of the lines that leave it complete, the report's summary says:

    Passed over 2 damaged lines of the index, dated outside the search, starting with line 5.

A profile's file is damaged, and so unavailable, if a pressure, temperature or salinity that's used has a zero byte for its flag, unless its number is the fill value 99999. So is one that has a salinity of exactly 0, flagged 1 or 2.

### Leaving out a bad file
A file can be plainly bad although its flags are good, as when a sensor was fouled for one cycle. Leave it out with `--exclude`, once for each file, with either way of matching:

    out/floats ship.csv --exclude R5900001_002.nc --exclude aoml/5900002/profiles/D5900002_001.nc

The name is matched exactly, so R5900001_002.nc doesn't cover the descending R5900001_002D.nc. You may paste it with its folders, or as a whole URL. Those are ignored, so it names that file in every folder. A wildcard, a list however it's joined, or anything else that couldn't be a profile's file name exits with 2.

An excluded file isn't downloaded, and doesn't make the report INCOMPLETE. It's listed under Rejected as `left out by --exclude`, and its profile still counts as found. Everything else is worked out from the files that remain. A name that leaves nothing out doesn't change the exit code, but the summary says:

    Found nothing to exclude for R5900001_020.nc.

A profile's two editions have different names:
- **Excluding a preliminary file doesn't exclude its review,** which counts once the archive has it.
- **Excluding a review doesn't bring its preliminary edition back,** so that profile gives no offset. If the index doesn't list the review, the archive is only asked whether it exists, by a HEAD request. Unless the answer is 404, the review is listed as left out, and the preliminary file as set aside.

A redirect to an excluded name isn't followed, at any step of a chain, however the name is percent-encoded. The file that redirected is unavailable, so the report is INCOMPLETE. Only that HEAD request may follow its own review to another folder.

### Matching salinity by potential temperature
The ocean lifts and sinks its layers between two casts, so equal pressures hold different water, and a sound probe can look off in salinity. Each layer keeps its potential temperature (θ). So use `--match theta` to judge a probe's salinity where θ changes steadily with depth, above all if the temperature offsets hint at such heave. It needs good temperatures from both the ship and the probe, and is refused if no station has a good temperature and salinity at one pressure.

In this made-up example, the first profile is sound, but its water was lifted by 45 dbar, so by pressure it's off by +0.0090. The second has drifted by 0.02. `out/floats ship.csv --match theta` prints:

    Found 2 profiles within 100 km and 10 days of 1 station, and paired 2.
    Compared every 10 dbar from 1000 dbar down, across gaps of at most 100 dbar.
    Matched salinity by potential temperature, within 250 dbar.

    Typical offsets, probe minus ship (°C, and practical salinity)
    probe    temperature  profiles  salinity  profiles   range
    5900001       0.0000         2   +0.0100         2  0.0192

    Pairings
    file                  edition      values  station    km  days  temperature  levels  salinity  levels  spread  shift
    aoml/R5900001_001.nc  preliminary  raw     A        19.3   0.0      -0.0900     101   +0.0004      96  0.0000    -43
    aoml/R5900001_002.nc  preliminary  raw     A        19.3   0.0      +0.0900     101   +0.0196      96  0.0000    +43

    Rejected
    none

Each of the probe's levels is matched with the nearest place, from `--deep` down, where the ship met the same θ, if that's within `--max-shift`. Temperature is still compared at matching pressures. A profile is paired with the nearest station that gives a salinity offset, or else the nearest that gives a temperature offset. Three more columns help tell drift from noise:
- `spread` is the median distance of the levels' salinity differences from the pairing's offset.
- `shift` is the median of the probe's pressure minus the match's, in dbar, so it's negative if the probe met the water higher up.
- `range` is the probe's highest salinity offset minus its lowest, if it has two.

**It's weak where θ hardly changes with depth,** as in the abyss or in polar seas. There, a small error in temperature moves a match a long way, or leaves the level with none. Distrust an offset that has few levels, a large spread, or a shift near `--max-shift`.

A profile that gets no salinity offset is tried against every station in reach. That's slow if there are very many: 500 such profiles and 150 full casts at one place take about 35 seconds.

### The ship's file
- `station`, `time`, `latitude` and `longitude` are required, and have to be the same on all of a station's rows, so give each cast its own name. A time is ISO 8601, and is UTC unless it has an offset. Longitudes run east, from -180 to 360.
- Give either `pressure` in dbar or `depth` in metres, and one or both of `temperature` (in situ, °C, ITS-90) and `salinity` (practical). A missing number is blank, NaN or -999.
- Each of those four may have flags, in a column such as `salinity_flag`. A reading counts only if its flag is blank, 1 or 2, so a 0, NaN or -999 drops it.
- Any other column is refused, so that a misspelled flag column isn't ignored.

## Limits
There's no checksum, so damage that leaves a file well formed isn't noticed:
- **A zeroed temperature or pressure can't be told from a real one,** so it counts. So can a salinity that's only partly zeroed. Zeros in the flag of a profile's time or position pass for a bad flag.
- A ship's file that's cut off in its last number is trusted.
- An index loses profiles unnoticed if it lacks whole lines, such as its last ones. So it does if a line broke off in its path and ran into the next, leaving no more than three folders, as when it broke before its first slash.
- A line that's "passed over" can hide nearby profiles, if it's what is left of several lines, and has no zero byte.

In choosing among a profile's files:
- If its review is in another folder, and that path in the index can't be read, the preliminary profile still counts. The report is then INCOMPLETE.
- A later copy that's far away, or has no position, doesn't cancel a nearby one, and no unlisted review is looked for beside it. So a profile whose position was since corrected in another folder can still count, with no warning.

With `--exclude`:
- An excluded file's bad readings can come back under another name, in a review that keeps them, or a copy such as R5900001_2.nc. That name shows under Pairings, so exclude it too.
- Excluding a real review leaves its profile with no offset, even if the preliminary file is sound.
- On a mirror that doesn't answer HEAD, a D that's typed for an R drops the profile. The review is listed as left out, though it doesn't exist, and there's no "Found nothing to exclude" line.
- Excluding a file doesn't always clear INCOMPLETE. It stays if the file's own line of the index is damaged, when the report also says "Found nothing to exclude", or if asking for its review fails, as with a 403.
- A redirect isn't followed if its own body is cut off or oversized, or if it changes the query in `--archive`.

On the network:
- `http_proxy` is ignored, so the program can't be used where a proxy is the only way out.
- An archive that keeps failing makes a run slow. With a 503 for each of 500 profiles, the INCOMPLETE report takes about 200 seconds.

## What's proved, and what's tested
These rules are proved for every input. Apart from the rules on zeros and garbled lines, the proofs start after the options and the files have been parsed. They stop before the report's tables are printed. Both of those ends are only tested.
- **Near.** A profile is found exactly if the index puts one of its files within reach of some station, in both distance and time. A preliminary file doesn't count for this if the index names its review.
- **The date line.** It's like any other meridian, and changes no distance. A longitude such as 190 is the same place as -170, if it has at most nine decimal places.
- **Editions.** A preliminary file is never used if any line of the index names its review, near or far, whole or damaged. Otherwise it's used only if the archive answered 404 for the review, in its own folder and that of each nearby copy. It counts as replaced only if its review is in the index or was read. A file that's named as reviewed is paired only if its own mode is D.
- **Once each.** Every profile that's found is paired or rejected just once. A probe's offset is a median of its own pairings' offsets, and its count is the number of those. No two of them are editions or copies of one profile.
- **Pairing.** A profile whose file is read is paired exactly if it has a usable time and position, and a station in reach shares enough levels with it. The station is the nearest such, to the metre, then the closest in time, then the first in the ship's file. With theta, those that give a salinity offset come before all that don't. Both offsets are from that one station. If no station will do, the reason for rejecting the profile is true.
- **A probe's flags.** Every reading that's used is flagged 1 or 2, as is its pressure, and is raw or adjusted as the file's mode says. No depth that has such a reading is lost, unless its numbers are impossible. A time or position that's flagged anything but 1, 2 or 5 is never used.
- **The ship's flags.** Every reading that's used comes from a row of its own station, where its flag, and that of its pressure or depth, is blank, 1 or 2. No depth is lost once a good reading has been read there.
- **Gaps.** There's a value at a depth exactly if there's a good reading there, or one on each side, no further apart than `--max-gap`. It's that reading, or is on the line between its two neighbours.
- **Offsets.** A pairing's offset is a median of probe minus ship, over exactly the deep levels at which both the profile and its station have a value. With theta, salinity's is over exactly the levels that have a match.
- **Matches by θ.** A level has a match exactly if the probe has both quantities there, and the ship met its θ within `--max-shift`. That has to be at a deep pressure with a good reading of both, or between two neighbouring ones no further apart than `--max-gap`, where salinity and pressure are linear in θ. The match is the nearest such place, or the shallower of two. So it's deep on both sides, uses no flagged reading, and is never in an oversized gap or beyond the measured depths.
- **Range.** A probe's range is its highest salinity offset minus its lowest, and it has one exactly if it has at least two offsets.
- **Excluded files.** A file with an excluded name is never paired, so it's in no offset, and it's never counted as unavailable. No other file is excluded. The archive is never asked for an excluded name except by HEAD, even after a redirect. Reading the name from an address is only tested.
- **Nothing is dropped.** Every file that a readable line of the index puts near a station is paired or rejected. If it's excluded, the reason is `left out by --exclude`.
- **Zeros in a profile's file.** A file that's damaged by zeros, as defined above, is unavailable, so it's in no offset. It's only tested that other zeros are let through, and that the reason says "damaged".
- **Garbled lines.** A line of the index that's read, and has a zero byte or more than three folders in its path, never finds a profile, is never passed over, and makes the report INCOMPLETE.
- **Incomplete reports.** If a damaged line of the index is dated too far from every station's time, the report says "Passed over". If any other line is seen to be damaged, or a file that isn't excluded couldn't be fetched or read, the report says INCOMPLETE, and the exit code isn't 0.

Only tested:
- **Parsing the options,** which includes the names for `--exclude` and every refusal, and that the options and the ship's stations are passed on as they were read.
- **Parsing the ship's file, the index and NetCDF.** That includes times, rounding, the range of possible numbers and depths in metres, and that no row of the ship's, or good position of a probe's, is missed. It also includes noticing any other damage to a line, and reading a damaged line's date and its files' names.
- **Printing:** that the tables show each row once, with the right numbers and the right words for its reason. It also covers the summary's counts and line numbers, the "Found nothing to exclude" lines, and which exit code is given.
- **The median of an even number of offsets,** as for a probe with two profiles. It's proved to be no lower or higher than the middle two, but only tested to be halfway.
- **The formulas** for distance, θ, spread and shift. Distance is tested against known distances and the chord through the Earth, and θ against its published check values.
- **Fetching:** that the whole index is read or else refused, as it is for any status but 200, that a download asks for the right path, and that other redirects are followed.
- **Which of several is used:** the latest nearby copy that isn't excluded, the first good reading at one pressure, and the upper of two matches whose pressures round to the same.

A simulation tries the whole command under failures of the network. test/model.py and test/model_theta.py compare the built program with plain models on random profiles, and test/transfer.py runs it at full size. **It hasn't been run against the real archive,** since it was written offline. The tests' files are made up, to follow Argo's format.
