# Notes

## Rules that must always hold
1. A review always replaces its preliminary edition, and the two never both count. No pairing is called reviewed unless its file's own mode says so.
2. No value is interpolated, and no match by potential temperature (θ) is made, across an oversized gap or beyond the measured depths.
3. A search finds each qualifying profile once, even across the date line.
4. Every nearby file that the search finds is in the report, either paired with one station or rejected with a reason.
5. An offset comes only from water that's deep for both the probe and the ship. That's at one pressure, or for salinity with `--match theta`, at one θ and at most `--max-shift` apart.
6. No flagged reading, excluded file or file that's damaged by zeros affects an offset, even through θ. An excluded file is never downloaded.
7. The report never passes for complete if a file that isn't excluded couldn't be fetched or read, or if the index is seen to be partial or damaged. The one exception is a damaged line that shows no sign of hiding others, and whose own date puts it outside the search. The report still tells of that line.

## Other rules
These are the ones that neither SPEC.md nor README.md gives.

### Places and times
- The limits on distance, time and gaps are inclusive, and distance is along a great circle.
- A longitude is rounded to nine decimal places, and 190 is the same as -170, even between two rows of one station.
- The search goes by the index's time and position, and skips a profile that has none. Pairing goes by those in the profile's file, whose flags have to be 1, 2 or 5 (corrected), and not 8 (estimated, as under ice).
- A position in the index is unknown if either half is blank, or is impossible with whole degrees of 99, 999, 9999 or 99999. Any other impossible one makes its line damaged.

### Editions and copies
- A profile is one probe's cycle in one direction, so a descending profile counts apart from the ascending one.
- A profile that has no review yet counts, so one median can mix raw and adjusted profiles. An R file is preliminary in any mode.
- A review is asked for even if the index doesn't list it, beside each nearby copy, and only a 404 for each shows that there's none.
- A preliminary edition doesn't count even if its review is unusable, is unavailable or has moved out of reach. It's "replaced" if the review is in the index or was read, and otherwise "set aside".
- Of one edition's nearby copies, one that isn't excluded comes first, since their names can differ, as R7_2.nc and R7_002.nc do. Then the one that was updated last is used. A blank date_update counts as the oldest, and any other that isn't a time makes its line damaged.

### Readings and pairings
- Only a file's first profile is read, which is Argo's primary sampling. In mode A or D it uses its adjusted numbers and flags, and never falls back on the raw ones.
- Only those numbers and flags are checked for zeros. A salinity of 0 with a good flag is damage whatever its pressure is, and however that's flagged.
- A number that seawater can't have is dropped from a probe's profile, and refused in the ship's file unless it's flagged. The ranges are -2.5 to 40 °C, a salinity of 0 to 42, and -5 to 12,000 dbar.
- Before they're compared, temperature, θ and salinity are rounded to four decimal places, and pressures to two. Halves go to even. Between two readings, it's the change from the upper one that's rounded.
- By pressure, a station will do if it gives an offset for either quantity. A station may have many profiles, and both of a pairing's offsets come from its one station.
- Distances to stations are compared in whole metres. Ties go to the closest in time, and then to the first in the ship's file.

### Matching by θ
- θ is by the UNESCO 1983 formula, referred to 0 dbar. The temperature is multiplied by 1.00024 going in, and divided coming out.
- The probe has a θ at each level where it has both quantities, from the same values that matching by pressure uses.
- The ship has a point at each pressure, from `--deep` down, where it has a good reading of both, even on two rows. Neighbouring points are joined if they're at most `--max-gap` apart.
- A level's θ is found at each point that has it, and between joined points if it's strictly between theirs, where salinity and pressure are linear in θ. Of two such places that are equally near, even by rounding, the shallower is the match.
- Salinity never falls back on matching by pressure. Its levels are the matched ones, also in the reason for a rejection.
- Spread and shift need a salinity offset. Spread is measured from the offset as it's printed. Shift is the exact median, rounded once to whole dbar, with halves to even.
- `--max-shift` is refused without `--match theta`. That is refused unless some station has a good temperature and salinity at one pressure, however shallow.

### Damaged lines of the index
- A damaged line finds no profile, but a review whose path can still be read in it replaces the preliminary edition, even if the line is passed over. `--exclude` makes no difference to such a line.
- A path has as many folders as slashes. It can be read where a slash is followed by a profile's file name, at the end of a field, or anywhere in a garbled line.
- A line whose path has bytes that aren't UTF-8 is never passed over, though a review's name can still be read in it.

### Excluded files
- A name is refused before the archive is called. It's taken for a list if it holds two profiles' file names, whatever joins them, even nothing. So it is if its folders have `.nc` just before a comma, a semicolon, white space or the last slash.
- "left out by --exclude" takes the place of any other reason, and never changes how many profiles are found.
- An excluded review that the index doesn't list is taken to exist unless a HEAD for it gives a 404. It's then listed as left out, its preliminary edition is set aside, and the report is complete.
- A redirect to an excluded name isn't followed, at any step of a chain, except that such a HEAD may follow one to its own name in another folder. If a download redirects to one, that file is unavailable, or if it's the index, there's no report. A redirect's name is the last part of its path, without any closing slash, percent-decoded as often as it can be.

### Fetching
- A call is tried up to four times, and four profiles are fetched at once. An index that breaks off may be started four times, with four tries each.
- An index is refused if it's sent with neither a length nor chunks, since it could be cut short unnoticed. So is one with a line of over a megabyte, even of zeros.
- Up to five redirects are followed, only inside the archive's URL, and it's the last answer's status that counts. Without `--exclude` they're all one call. With it, each step is a call of its own, with its own tries, and with any query that's in `--archive`.

### The report's summary
- After "Compared every" come the line on theta, the count of lines that were passed over, one "Found nothing to exclude" line for each such name in the order given, and INCOMPLETE, each only if it applies. INCOMPLETE doesn't count the lines that were passed over.
