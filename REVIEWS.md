# Reviews

## 2027-01-08, at 1eb8526
There are five bugs, all on unusual input. None is in the interpolation, the matching or the date line.

### What was tried
All of it used the built program and a made-up archive on the loopback address.
- 1,000 random archives on the date line, against a separate model. They mixed editions, copies, repeated lines, unlisted and far reviews, descending profiles and `--exclude`. All agreed.
- 200 shuffled casts with a known heave and drift, and flagged spikes in the probe's readings. `--match theta` gave back each drift and shift exactly.
- The edges of `--days` and `--max-gap`, extreme options and times, and a profile's file cut short at every seventh byte. Nothing panicked.
- Ship's files that were doubled, cut short, piped or linked, or had a byte order mark, other line endings or odd names, and a report given as the ship's file.
- Answers that were slow, stalled, cut short, compressed, redirected or refused, and test/transfer.py's full-size runs, which took 5 to 8 s each.

### Bugs, worst first
Each starts from the same cruise. Station A is at 2024-03-01T00:00Z, -30, 179.9, with 4 °C and 34.5 every 20 dbar from 1000 to 2000. The archive lists three files at that time and -30, -179.9, with good readings every 50 dbar:

| File | Temperature | Salinity |
|-|-|-|
| aoml/5900001/profiles/R5900001_001.nc | 4.01 | 34.502 |
| aoml/5900001/profiles/R5900001_002.nc (fouled) | 4.03 | 34.42 |
| aoml/5900002/profiles/D5900002_001.nc | 3.99 | 34.51 |

1. **Some lists of paths get past `--exclude`, and only their last file is left out.**
   - Input: `--exclude 'aoml/5900001/profiles/R5900001_002.nc|aoml/5900002/profiles/D5900002_001.nc'`. It's the same with `:`, `+`, a no-break space or nothing between the paths, or with a comma if the first path is in quotes.
   - Right: exit 2 before the archive is called, as README.md and NOTES.md say of a list, and as happens without the folders.
   - Seen: exit 0, with no warning. The fouled file is downloaded and paired, so probe 5900001's salinity is -0.0390, where leaving it out gives +0.0020.
2. **An index that the server says is only a part passes for whole.**
   - Input: the index is answered with status 206 and a true Content-Range and Content-Length, for a part that ends after the first file's line. Only a faulty mirror or cache would send that unasked.
   - Right: exit 3, or INCOMPLETE, by rule 7 of NOTES.md. Unlike the unnoticed damage in README.md, this answer says that it isn't whole.
   - Seen: "Found 1 profile", and exit 0, with no warning.
3. **A redirect gets an excluded file downloaded.**
   - Input: `--exclude R5900001_002.nc`, on a mirror that redirects the missing D5900001_002.nc to R5900001_002.nc.
   - Right: no request for that file. The owner's rule in NOTES.md is that it "isn't downloaded, and doesn't make the report INCOMPLETE". README.md tells of this exception, but it isn't among the owner's decisions.
   - Seen: a GET for the excluded file, then INCOMPLETE and exit 1. Its readings don't count.
4. **Some impossible positions in the index aren't reported as damage.**
   - Input: the fouled file's line has a latitude of -99.3 or 99.123, or a blank latitude and a longitude of `x#!`.
   - Right: INCOMPLETE, as a latitude of -98.3 gives. NOTES.md says that any impossible position but a blank or nines makes its line unreadable.
   - Seen: "Found 2 profiles", and exit 0, with no word of the line or its file.
5. **The index can be asked for 16 times.**
   - Input: the index is answered with three 503s and then a body that breaks off, over and over.
   - Right: four requests, since NOTES.md says that a call is tried up to four times.
   - Seen: 16 requests, and then exit 3.

### Known gaps, for the owner to decide
README.md or NOTES.md names each of these, and each was seen. The first six exit with 0.
- **A ship's file that's cut off in its last number is trusted.** With rows at 1000 and 1100 dbar, and the last 34.5 cut to 3, probe 5900002's salinity offset was +15.7600.
- **An excluded file's bad readings can come back under another name,** in a review that keeps them, or a copy named R5900001_2.nc. Either way the offset stayed at -0.0390, though the file was listed as left out. The other name shows under Pairings.
- **On a mirror without HEAD, a D that's typed for an R drops the profile.** `--exclude D5900001_002.nc` listed that file, which doesn't exist, as left out, and set the R aside. There was no "Found nothing to exclude" line.
- **Excluding a real review leaves its profile with no offset,** even if the preliminary file is sound. NOTES.md already asks about this.
- **An index loses profiles unnoticed** if it lacks its last lines, or if a line broke off in or just after its path and ran into the next.
- **A later copy that's far away, or has no position, is ignored.** The older nearby copy counted, even with an unlisted review beside the copy that had no position.
- **A preliminary file counts if its review's path, in another folder, is damaged.** The report is INCOMPLETE.
- **Excluding a file doesn't always clear INCOMPLETE.** It stays if the file's own line of the index is damaged, when the report also says "Found nothing to exclude", or if asking for its review gives a 403.

Also seen: when the archive gave a 503 for each of 500 profiles, the run took 200 s to print its INCOMPLETE report.

## 2027-01-08, at b143ac6
This second review looked where the first didn't. There are two more bugs, and both need a damaged or odd mirror. The code hasn't changed, so the five above are still open.

### What was tried
All of it used the built program and a made-up archive on the loopback address.
- 400 random cruises by pressure, against a separate model, at both poles, the equator, Greenwich and the date line. They had up to eight stations, depths in metres, time zones, flags on both sides, files of several profiles, and odd limits. All 697 pairings agreed.
- 31 ways to write a time, and ship's files with repeated columns, uneven rows, decimal commas, stray quotes, other encodings and an upcast. Options came before the file, and twice.
- Profiles with 64-bit offsets, other formats, missing variables, NaN, reversed levels and extreme times. Nothing panicked.
- An index with CRLF, a byte order mark or hostile paths, one that was doubled, and one that was rewritten between attempts. Blocks of zero bytes were put in the index and in a profile.
- HTTPS, an archive below a path, kept-alive connections, resets, chunks, broken gzip, Retry-After, chains of redirects, signals in mid-download and a full disk.
- 20,000 nearby profiles with a copy each, 5,000 stations, and a ship's file of 2.5 million rows. Each took under 10 s.

### Bugs, worst first
Each starts from the first review's cruise.

1. **A block of zero bytes in the index can hide nearby profiles, with no warning.** A mirror's interrupted download or a crash can leave such a block.
   - Input: the index lists R5900001_001.nc, R5900001_002.nc, cycles 1 to 60 of a far probe 5900009, and D5900002_001.nc. Everything from after the second line's `aoml/` up to `/profiles/D5900009_050.nc` is overwritten with zero bytes, 4,609 in all.
   - Right: INCOMPLETE, by rule 7 of NOTES.md. README.md excuses damage that leaves the index well formed, such as a line that broke off in its path. But no well-formed path has thousands of zero bytes in it.
   - Seen: "Found 2 profiles", and exit 0, with no word of the damage. With one aligned block of 4,096 zeros over that file's line, 97 of 600 random indexes passed in silence like this.
   - It can also break rule 1. When the zeros covered the line of csiro/5900001/profiles/D5900001_002.nc, the fouled preliminary file counted, in a complete report. Probe 5900001's salinity was -0.0390, where the review gives +0.0020.
2. **An excluded file's readings can count through a redirect.**
   - Input: `--exclude R5900001_002.nc`. The index also lists R5900001_2.nc in that folder, which redirects to R5900001_002.nc, which redirects to /blobs/1, where its bytes are. A single redirect to `R5900001%5F002.nc` does the same.
   - Right: +0.0020 for probe 5900001's salinity, as a plain redirect gives. That's rule 12, and README.md says that what arrives by a redirect to an excluded name isn't read.
   - Seen: the excluded file is fetched and paired, the offset is -0.0390, and the exit code is 0.

### Known gaps, for the owner to decide
Each follows from a rule in README.md or NOTES.md, was seen, and exits with 0.
- **A line that's "passed over" can hide nearby profiles.** If a block of zeros starts in one line's longitude and ends in a later line's, what's left has eight fields and the first line's date. The report said "Passed over 1 damaged line of the index, dated outside the search", and two nearby profiles were lost. That was 12 of the 600 indexes.
- **Zeros in a profile's file pass for salinities,** since 0 is in the allowed range. With the last 2,048 bytes of its salinities zeroed, a reviewed profile gave an offset of -34.5000.
- **A profile's file whose end is zeros passes for flagged.** It loses levels, or is rejected with "all of its readings are flagged or missing", though a zero byte is no Argo flag. The report is complete.

Also seen: `http_proxy` is ignored, so the program can't be used where a proxy is the only way out. And the first line can mix two styles, as in "Found 5,000 profiles … and paired 5000".
