# Notes

## Rules that must always hold
1. A reviewed profile always replaces its preliminary edition, and the two never both count.
2. No value is interpolated across an oversized gap, or beyond the measured depths.
3. A search finds each qualifying profile once, even across the date line.
4. A flagged reading never affects an offset, even through potential temperature (θ).
5. A probe's offset comes only from deep water, where both it and the ship have a value: at one depth, or for salinity with `--match theta`, as rules 10 and 11 say.
6. Every profile that the search finds is either paired with one station or rejected with a reason.
7. If anything but an excluded file couldn't be fetched or read, the report never passes for complete, except as rule 8 allows.
8. A damaged line of the index leaves the report complete only if its own date puts it outside the search, and the report still tells of it.
9. No pairing is called reviewed unless its file's own mode says so.
10. A match by θ joins water of the same θ, deep on both sides, and at most `--max-shift` apart.
11. No match by θ crosses an oversized gap, or goes beyond the measured depths.
12. An excluded file is never downloaded, and its readings affect no offset.
13. No nearby file is left out without the report saying so.
14. An index that's seen to be partial, or to have damage that may hide a nearby profile, never gives a complete report.
15. A profile's file that's damaged by zeros, as defined below, affects no offset.

## Other rules
SPEC.md is a brief. The owner has decided these:
- The archive is an Argo Global Data Assembly Centre, or any mirror of one: the profile index, and a NetCDF file for each profile. Argo's delayed-mode (D) files are the reviewed editions, and its real-time (R) files the preliminary ones.
- By default, near is 100 km and 10 days, deep is 1,000 dbar and below, and a gap of more than 100 dbar is oversized. Each is an option.
- Profiles are compared at matching pressures, in decibars. With `--match theta`, salinity is compared at matching θ, and never falls back on pressures.
- θ is by the UNESCO 1983 formula, referred to 0 dbar. The temperature is multiplied by 1.00024 going in, and divided coming out.
- The probe has a θ at each common level where it has both quantities. The ship has a point at each pressure, from `--deep` down, where it has a good reading of both, and neighbouring points are joined if they're at most `--max-gap` apart.
- A level's θ is found at each point that has it, and between joined points if it's strictly between theirs, where the ship's salinity and pressure are linear in θ. The match is the nearest such place in pressure, or the shallower of two, and there's none if that's more than `--max-shift` away (250 dbar by default).
- Before they're compared, θ and salinity are rounded to four decimal places, and pressures to two. Halves go to even.
- With theta, a profile is paired with the nearest station in reach that gives a salinity offset, or else the nearest that gives a temperature offset. Both offsets come from that station. Salinity's levels are the matched ones, also in the reason for a rejection.
- With theta, the report says so after "Compared every", and has three more columns: a pairing's `spread` and `shift`, which need a salinity offset, and a probe's `range`, which needs two.
- `--max-shift` is refused without `--match theta`. That is refused if no station has a good temperature and salinity at one pressure, however shallow.
- The typical offset is the median, of probe minus ship: first over a pairing's levels, and then over a probe's pairings.
- A profile that has no review yet counts, so one median can mix raw and adjusted profiles. Each pairing says which it is.
- A profile's file is damaged if a pressure, temperature or salinity has a zero byte for its flag, unless its number is the fill value 99999, or if a salinity flagged 1 or 2 is exactly 0. Only the first profile's are judged, raw or adjusted as its mode says. Such a file is unavailable, with a reason that says it's damaged.
- A D file whose first profile's mode is R or A is unavailable, like any review that can't be read. An R file is preliminary in any mode.
- Distances to stations are compared in whole metres.
- If a review is in another folder, and its path in the index can't be read, its preliminary edition still counts, in an INCOMPLETE report.
- A later copy that's far away doesn't cancel a nearby one.
- An impossible position in the index whose whole degrees are 99, 999, 9999 or 99999 is unknown, as is one with either half blank. Any other impossible one makes its line unreadable.
- The index may be started four times, with four tries each.
- If the index's final answer, after any redirects, has any status but 200, there's no report, and the exit code is 3.
- A line below the index's header is unreadable if it has a zero byte anywhere, or if its path has more than three folders. It's never passed over, whatever its date. A review whose path can be read in it still replaces the preliminary edition.
- Any other damaged line of the index is passed over if it has exactly eight fields and a line break, its path and date can be read, and that date is more than `--days` from every station's time. The report counts such lines apart from those that make it INCOMPLETE.
- `--exclude` names a file exactly, in every folder. That file isn't downloaded, and doesn't make the report INCOMPLETE. Wherever the search finds it, it's rejected as "left out by --exclude", in place of any other reason, and its profile still counts as found.
- Excluding a review doesn't bring its preliminary edition back. The archive may be asked by HEAD whether an unlisted, excluded review exists, and that HEAD may follow a redirect to the same name in another folder.
- A redirect to an excluded name isn't followed, at any step of a chain, however the name is percent-encoded. The file that redirected is unavailable.
- Each name that leaves nothing out gets one "Found nothing to exclude" line, in the order given, just before any INCOMPLETE line. A name that no profile's file could have is refused before the archive is called. So is one that holds more than one profile's file name, whatever joins them, even nothing.

These were decided here:
- A profile is one probe's cycle in one direction, so a descending profile counts apart from the ascending one.
- The reviewed edition is asked for even if the index lists only the preliminary one, beside each of its nearby copies. If the review is unusable, can't be fetched or has moved out of reach, the preliminary edition still doesn't count.
- A line of the index that can't be read finds no profile. But if a reviewed file's path can still be read in it, that replaces the preliminary edition, even if the line is passed over.
- A path has as many folders as slashes. In a line with zeros or too many folders, a path can be read wherever a slash is followed by a profile's file name.
- A line whose path has bytes that aren't UTF-8 is never passed over, though a review's name in it still replaces the preliminary edition.
- If the index lists nearby copies of one edition under several paths, the one that was updated last is used. A blank date_update counts as the oldest, and any other that isn't a time makes its line unreadable.
- Only a file's first profile is read, which is Argo's primary sampling.
- A profile in mode A or D uses its adjusted numbers and flags, and never falls back on the raw ones.
- A probe's reading counts if it and its pressure are both flagged 1 or 2. Its time and position may also be flagged 5 (corrected), but not 8 (estimated, as under ice).
- A number that seawater can't have is dropped from a probe's profile, and refused in the ship's file unless it's flagged. The ranges are -2.5 to 40 °C, a salinity of 0 to 42, and -5 to 12,000 dbar.
- A salinity of 0 that's flagged 1 or 2 is damage whatever its pressure is, and however that's flagged.
- Of several good readings at one pressure, the first counts.
- The limits on distance, time and gaps are inclusive, and distance is along a great circle.
- A longitude is rounded to nine decimal places, and 190 is the same as -170, even between two rows of one station.
- The search goes by the index's time and position, and passes over a profile that has none. Pairing goes by those in the profile's file.
- By pressure, a profile is paired with the nearest station in reach that gives an offset for either quantity. With either way of matching, ties go to the closest in time, and then to the first in the ship's file. A station may have many profiles.
- A probe's temperature and salinity at a level are the same with either way of matching, and its θ comes from those. Between two readings, it's the change from the upper one that's rounded half to even.
- A ship's point may take its temperature and its salinity from two rows at one pressure.
- Of two places with a level's θ whose pressures round to the same, the upper one is the match.
- Spread is measured from the offset as it's printed. Shift is the exact median, rounded once to whole dbar, with halves to even.
- A call is tried up to four times, and four profiles are fetched at once. Up to five redirects are followed, only inside the archive's URL.
- An index that's sent with neither a length nor chunks is refused, since it could be cut short unnoticed. So is one with a line of over a megabyte, even of zeros.
- Excluding a preliminary file doesn't exclude its review, which is still asked for, and counts.
- An excluded review that the index doesn't list is taken to exist unless a HEAD for it gives a 404. Its preliminary edition is then set aside, and the report is complete.
- If a profile's copies have different names, such as R7_2.nc and R7_002.nc, one that isn't excluded is used.
- A redirect's name is the last part of its path, without any closing slash, decoded as often as it can be. If the index redirects to an excluded name, there's no report. If an excluded review's HEAD redirects to another excluded name, the review is taken to exist.
- With `--exclude`, each step of a chain of redirects is a call of its own, with its own tries. So any query in `--archive` is sent at every step, and a redirect isn't followed if it changes that query, or if its own body is cut off or oversized.
- `--exclude` never changes how many profiles are found. A damaged line of the index is treated as ever, even if it names an excluded file.
- A name for `--exclude` is also refused if its folders have `.nc` just before a comma, a semicolon, white space or the last slash, since that may be a list with a misspelled name.
