#!/usr/bin/env python3
# Tests how the built program takes answers that are compressed, cut short or moved, over a real socket.
import gzip

import fake_argo
from fake_argo import INDEX, INDEX_HEADER, index_line, path_of, send

SHIP = "".join(f"A,2024-03-04,-30,180,{pressure},4,34.5\n" for pressure in (1000, 1100))
LEVELS = [(pressure, 4.01, 34.48, "111") for pressure in range(1, 2001, 2)]


def archive_of(letter):
    """An archive that lists and holds one edition of one profile."""
    path = path_of(letter, 7, 1)
    return {
        INDEX: (INDEX_HEADER + index_line(path, 180)).encode(),
        f"/dac/{path}": fake_argo.profile_file(7, 1, letter, 180, LEVELS),
    }


FILES = archive_of("D")
PRELIMINARY = f"/dac/{path_of('R', 7, 1)}"
EXCLUDE_ANOTHER = ["--exclude", "R7_002.nc"]


def whole_index(call):
    send(call, FILES[INDEX], [("Content-Length", len(FILES[INDEX]))])


def compressed_index(call):
    packed = gzip.compress(FILES[INDEX])
    send(call, packed, [("Content-Length", len(packed)), ("Content-Encoding", "gzip")])


def cut_index(call):
    send(call, INDEX_HEADER.encode(), [("Content-Length", len(FILES[INDEX]))])


def index_with_no_length(call):
    send(call, INDEX_HEADER.encode())


def redirect(target, body=b"", headers=()):
    return lambda call: send(call, body, [("Location", target), *headers], status=302)


def run_with_index(*answers):
    """The index gets these answers in turn, and the last one is repeated."""
    turns = iter(answers)
    return fake_argo.run(SHIP, {**FILES, INDEX: lambda call: next(turns, answers[-1])(call)})


def run_moved(steps, options):
    """Both the index, which is compressed, and the profile are this many redirects away."""
    moved = {}
    for path, answer in {**FILES, INDEX: compressed_index}.items():
        chain = [path] + [f"/{step}{path}" for step in range(steps)]
        moved |= dict(zip(chain, [*map(redirect, chain[1:]), answer]))
    return fake_argo.run(SHIP, moved, options)


def run_with_blob(answer, options=(), url_ending=""):
    """A preliminary profile's address gets this answer, and its bytes are at /blobs/1."""
    files = archive_of("R")
    moved = {**files, PRELIMINARY: answer, "/blobs/1": files[PRELIMINARY]}
    return fake_argo.run(SHIP, moved, options, url_ending=url_ending)


def expect_paired(result):
    assert result.returncode == 0, result
    assert fake_argo.tables(result.stdout)[0] == [["7", "+0.0100", "1", "-0.0200", "1"]], result


def expect_no_report(result):
    assert (result.returncode, result.stdout) == (3, ""), result


def expect_not_followed(result):
    assert result.returncode == 1 and f"{path_of('R', 7, 1)}  unavailable: " in result.stdout, result
    assert not any(path.startswith("/blobs/") for path in result.requests), result.requests


def test_only_a_whole_index_is_searched():
    expect_paired(run_with_index(whole_index))
    expect_paired(run_with_index(compressed_index))
    expect_paired(run_with_index(cut_index, whole_index))
    expect_no_report(run_with_index(cut_index))
    expect_no_report(run_with_index(index_with_no_length))


def test_an_index_that_breaks_off_is_started_four_times():
    assert run_with_index(cut_index).requests == [INDEX] * 4


def test_five_redirects_are_followed_and_no_more():
    for options in [], EXCLUDE_ANOTHER:
        expect_paired(run_moved(5, options))
        expect_no_report(run_moved(6, options))


def test_a_redirect_with_a_bad_body_is_followed_only_without_exclude():
    cut_off, oversized = (redirect("/blobs/1", b"See", [("Content-Length", size)]) for size in (100, 1 << 30))
    for answer, tries in (cut_off, 4), (oversized, 1):
        expect_paired(run_with_blob(answer))
        result = run_with_blob(answer, EXCLUDE_ANOTHER)
        expect_not_followed(result)
        assert result.requests.count(PRELIMINARY) == tries, result.requests


def test_the_archives_query_is_sent_after_a_redirect_only_with_exclude():
    for options, last_request in ([], "/blobs/1"), (EXCLUDE_ANOTHER, "/blobs/1?key=1"):
        result = run_with_blob(redirect("/blobs/1"), options, "/?key=1")
        expect_paired(result)
        assert result.requests[-1] == last_request, result.requests


def test_a_redirect_that_changes_that_query_is_followed_only_without_exclude():
    expect_paired(run_with_blob(redirect("/blobs/1?key=2"), [], "/?key=1"))
    expect_not_followed(run_with_blob(redirect("/blobs/1?key=2"), EXCLUDE_ANOTHER, "/?key=1"))


def test_without_head_an_unlisted_excluded_review_may_exist():
    result = fake_argo.run(SHIP, {**FILES, **archive_of("R")}, ["--exclude", "D7_001.nc"])
    assert result.returncode == 0, result
    rejections = fake_argo.tables(result.stdout)[2]
    assert [row[:2] for row in rejections] == [[path_of("D", 7, 1), "left"], [path_of("R", 7, 1), "set"]], result


test_only_a_whole_index_is_searched()
test_an_index_that_breaks_off_is_started_four_times()
test_five_redirects_are_followed_and_no_more()
test_a_redirect_with_a_bad_body_is_followed_only_without_exclude()
test_the_archives_query_is_sent_after_a_redirect_only_with_exclude()
test_a_redirect_that_changes_that_query_is_followed_only_without_exclude()
test_without_head_an_unlisted_excluded_review_may_exist()
