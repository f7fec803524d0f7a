#!/usr/bin/env python3
"""Asks the built server for fills from libraries that take most of a question's memory, or more."""
import time

from harness import call, serving, sql

FIVE_FILLS, TOO_LARGE = (200, 5), (507, 0)


def ask():
    """Returns the status, and the number of fills."""
    status, reply = call("GET", "/fills?seconds=423&bulletin_at=2027-03-01T07:00:00Z")
    if status != 200:
        print(reply)
        return status, 0
    return status, len(reply["fills"])


def load(songs, guests=0, ending="", fade_points=1):
    """Each song has two edits of 200 to 299 s, with fade points at 150 to 199 s."""
    sql(f"""
        delete from edit; delete from song; vacuum song, edit;
        insert into song (id, title, artists, featured, is_local, language, identity)
        select n, 'S' || n, array['A' || n],
          array(select rpad(n || 'G' || guest, 200, '{ending}') from generate_series(1, {guests}) as guest),
          true, 'english', int4send(n)
        from generate_series(1, {songs}) as n;
        insert into edit (song_id, name, seconds, fade_points, featured, suits_mornings, is_withdrawn)
        select n / 2 + 1, 'Edit', 200 + n % 100,
          array(select 150 + (n + point) % 50 from generate_series(1, {fade_points}) as point),
          array[]::text[], true, false
        from generate_series(0, 2 * {songs} - 1) as n;
        analyze song, edit, play""")


def check(expected, times, **library):
    load(**library)
    began = time.monotonic()
    answers = [ask() for _ in range(times)]
    print(f"{library}: {answers[0]} in {(time.monotonic() - began) / times:.1f} s")
    assert answers == [expected] * times, answers


if __name__ == "__main__":
    with serving():
        check(FIVE_FILLS, times=10, songs=150_000)
        check(TOO_LARGE, times=10, songs=300_000)
