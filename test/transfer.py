#!/usr/bin/env python3
# Tests how the built program takes answers that are compressed, cut short or moved, over a real socket.
import gzip

import fake_argo
from fake_argo import INDEX, INDEX_HEADER, index_line, path_of, send

SHIP = "".join(f"A,2024-03-04,-30,180,{pressure},4,34.5\n" for pressure in (1000, 1100))
LEVELS = [(pressure, 4.01, 34.48, "111") for pressure in range(1, 2001, 2)]


def archive_of(letter):
    """An archive that lists and holds one edition of one profile."""
    path = path_of(letter, 7, 1)
    return {
        INDEX: (INDEX_HEADER + index_line(path, 180)).encode(),
        f"/dac/{path}": fake_argo.profile_file(7, 1, letter, 180, LEVELS),
    }


FILES = archive_of("D")


def whole_index(call):
    send(call, FILES[INDEX], [("Content-Length", len(FILES[INDEX]))])


def compressed_index(call):
    packed = gzip.compress(FILES[INDEX])
    send(call, packed, [("Content-Length", len(packed)), ("Content-Encoding", "gzip")])


def cut_index(call):
    send(call, INDEX_HEADER.encode(), [("Content-Length", len(FILES[INDEX]))])


def index_with_no_length(call):
    send(call, INDEX_HEADER.encode())


def redirect(target):
    return lambda call: send(call, b"", [("Location", target)], status=302)


def run_with_index(*answers):
    """The index gets these answers in turn, and the last one is repeated."""
    turns = iter(answers)
    return fake_argo.run(SHIP, {**FILES, INDEX: lambda call: next(turns, answers[-1])(call)})


def run_moved(steps, options):
    """Both the index, which is compressed, and the profile are this many redirects away."""
    moved = {}
    for path, answer in {**FILES, INDEX: compressed_index}.items():
        chain = [path] + [f"/{step}{path}" for step in range(steps)]
        moved |= dict(zip(chain, [*map(redirect, chain[1:]), answer]))
    return fake_argo.run(SHIP, moved, options)


def expect_paired(result):
    assert result.returncode == 0, result
    assert fake_argo.tables(result.stdout)[0] == [["7", "+0.0100", "1", "-0.0200", "1"]], result


def expect_no_report(result):
    assert (result.returncode, result.stdout) == (3, ""), result


def test_only_a_whole_index_is_searched():
    expect_paired(run_with_index(whole_index))
    expect_paired(run_with_index(compressed_index))
    expect_paired(run_with_index(cut_index, whole_index))
    expect_no_report(run_with_index(cut_index))
    expect_no_report(run_with_index(index_with_no_length))


def test_five_redirects_are_followed_and_no_more():
    for options in [], ["--exclude", "R7_002.nc"]:
        expect_paired(run_moved(5, options))
        expect_no_report(run_moved(6, options))


def test_without_head_an_unlisted_excluded_review_may_exist():
    result = fake_argo.run(SHIP, {**FILES, **archive_of("R")}, ["--exclude", "D7_001.nc"])
    assert result.returncode == 0, result
    rejections = fake_argo.tables(result.stdout)[2]
    assert [row[:2] for row in rejections] == [[path_of("D", 7, 1), "left"], [path_of("R", 7, 1), "set"]], result


test_only_a_whole_index_is_searched()
test_five_redirects_are_followed_and_no_more()
test_without_head_an_unlisted_excluded_review_may_exist()
