#!/usr/bin/env python3
"""Starts the built server again on libraries whose names take many seconds to match."""
import time
from concurrent.futures import ThreadPoolExecutor
from contextlib import contextmanager

from harness import call, serving, sql


@contextmanager
def timed_start(library, copies=1):
    print(f"starting {copies} on {library}")
    began = time.monotonic()
    with serving(copies):
        print(f"ready in {time.monotonic() - began:.1f} s")
        yield


def song(names):
    details = {"title": names[0], "artists": names[1:11], "featured": names[11:]}
    return {**details, "is_local": True, "language": "english"}


def with_longest_names(number):
    return song([f"{41 * number + n} {'Ọjọ́ Ìbùkún ' * 20}"[:200] for n in range(41)])


def check_is_recorded(details):
    status, reply = call("POST", "/songs", details)
    assert (status, reply.get("code")) == (409, "song_exists"), reply


def restart_on_the_longest_names(count):
    with timed_start("no songs"), ThreadPoolExecutor(2) as librarians:
        record = lambda number: call("POST", "/songs", with_longest_names(number))[0]
        assert record(0) == 201 and set(librarians.map(record, range(1, count))) == {201}
        call("POST", "/songs/1/edits", {"name": "Edit", "seconds": 246, "suits_mornings": True})

    for _ in range(2):
        with timed_start(f"{count} songs with the longest names"):
            fills = call("GET", "/fills?seconds=246")[1]["fills"]
            assert [[each["song_id"] for each in fill["songs"]] for fill in fills] == [[1]]
            check_is_recorded(with_longest_names(0))


def start_on_stale_keys(count, names, ending, copies):
    """Every song's keys are out of date, as they can be after a change to how names are matched."""
    sql(f"""
        delete from edit; delete from song; vacuum song;
        insert into song (title, artists, featured, is_local, language, identity)
        select names[1], names[2:11], names[12:], true, 'english', int4send(number)
        from generate_series(1, {count}) as number, lateral (
          select array_agg(number || 'n' || n || '{ending}' order by n) as names
          from generate_series(1, {names}) as n) as named""")
    for keys in ["stale", "fresh"]:
        with timed_start(f"{count} songs with {keys} keys", copies):
            for number in [1, count // 2, count]:
                check_is_recorded(song([f"{number}n{n + 1}{ending}" for n in range(names)]))

    is_fresh = "title_key <> '' and length(identity) = 32 and length(people_identity) = 32"
    assert sql(f"select count(*) from song where {is_fresh}") == str(count)


restart_on_the_longest_names(8000)

# No character takes longer to match than this one, which stands for 18.
start_on_stale_keys(800, names=41, ending="\ufdfa" * 190, copies=1)
start_on_stale_keys(20_000, names=5, ending=" माला", copies=2)
