# Floats Near the Ship

`floats` finds the Argo probes that measured near a research ship's stations, and downloads the best edition of each of their profiles. It compares them with the ship's at matching depths, and reports each probe's typical offset in deep water, with the pairings and the reasons that others were rejected.

## Running it
Build it with `stet release -o out/floats`, and keep the whole of out/ together. Put the ship's measurements in ship.csv, with a row for each depth at each station:

    station,time,latitude,longitude,pressure,temperature,salinity
    P15-41,2024-03-04T18:00Z,-30,179.9,1000,5.120,34.350
    P15-41,2024-03-04T18:00Z,-30,179.9,1100,4.480,34.390
    P15-41,2024-03-04T18:00Z,-30,179.9,1200,3.950,34.440

Then `out/floats ship.csv` prints a report like this one, which is from a made-up archive:

    Found 3 profiles within 100 km and 10 days of 1 station, and paired 2.
    Compared every 10 dbar from 1000 dbar down, across gaps of at most 100 dbar.

    Typical offsets, probe minus ship (°C, and practical salinity)
    probe    temperature  profiles  salinity  profiles
    5900001      +0.0120         1   +0.0020         1
    5900002      -0.0310         1   +0.0180         1

    Pairings
    file                                   edition      values    station    km  days  temperature  levels  salinity  levels
    aoml/5900001/profiles/D5900001_041.nc  reviewed     adjusted  P15-41   28.9   0.8      +0.0120      21   +0.0020      21
    aoml/5900002/profiles/R5900002_007.nc  preliminary  raw       P15-41   48.1   0.8      -0.0310      21   +0.0180      21

    Rejected
    file                                   reason
    aoml/5900001/profiles/R5900001_041.nc  replaced by its reviewed edition
    aoml/5900003/profiles/R5900003_112.nc  all of its readings are flagged or missing

Each run reads the archive's whole index, which is about 300 MB, and saves nothing. With a local archive of that size, a cruise of 150 stations takes about 4 seconds and 110 MB of memory.

| Option | Default | Meaning |
|-|-|-|
| `--archive` | `https://data-argo.ifremer.fr` | The URL that has ar_index_global_prof.txt and dac/ below it |
| `--km`, `--days` | 100, 10 | How near a station a profile has to be |
| `--deep`, `--step` | 1000, 10 | The first common level, and the spacing of those below it, in dbar |
| `--max-gap` | 100 | The widest gap between good readings to interpolate across, in dbar. Bottle data may need more |
| `--min-levels` | 5 | The fewest common levels that give an offset |

It exits with 0 if the report is complete, even if it found nothing. It exits with 1 if the report is marked INCOMPLETE, because a profile or a line of the index couldn't be fetched or read, with 2 for bad options or stations, and with 3 if it couldn't get the index or write the report.

### The ship's file
- `station`, `time`, `latitude` and `longitude` are required, and have to be the same on all of a station's rows, so give each cast its own name. A time is ISO 8601, and is UTC unless it has an offset. Longitudes run east, from -180 to 360.
- Give either `pressure` in dbar or `depth` in metres, and one or both of `temperature` (in situ, °C, ITS-90) and `salinity` (practical). A missing number is blank, NaN or -999.
- Each of those four may have flags, in a column such as `salinity_flag`. A reading counts only if its flag is blank, 1 or 2, so a 0, NaN or -999 drops it.
- Any other column is refused, so that a misspelled flag column isn't ignored.

## What's proved, and what's tested
Proved, for every input:
- **Editions.** The search never chooses a preliminary edition if it was given the reviewed one, in any order, near or far. A download gives the preliminary edition only if asking for the reviewed one found it missing.
- **Once each.** Every profile that's judged to be near gets exactly one chosen file, unless its review moved it away, and each chosen profile gets exactly one outcome.
- **Gaps.** There's a value at a depth exactly if there's a good reading there, or one on each side, no further apart than the limit. It's that reading, or is on the line between its two neighbours.
- **Flags.** A reading that's marked as flagged is never interpolated from, and no depth that has a good reading is lost.
- **Offsets.** A pairing's offset is a median of probe minus ship, over exactly the deep levels at which both it and one station have a value.

Only tested:
- Which profiles are near, including across the date line, and which station is the nearest.
- Reading the ship's file, the index and NetCDF, which includes telling which edition a file is and which readings are flagged.
- Gathering each probe's pairings, and writing the report.
- That only a 404 counts as missing, and that a report with something missing says so and exits with 1, under simulated failures of the network.

test/model.py compares the built program with a plain model on random profiles, and test/transfer.py runs it at full size. **It hasn't been run against the real archive,** since it was written offline. The tests' files are made up, to follow Argo's format.
