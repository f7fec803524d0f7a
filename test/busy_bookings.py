#!/usr/bin/env python3
"""Runs the built server, and books among other producers, beside a long log and at full size."""
import time
from datetime import datetime, timedelta

from harness import at_once, call, expect, serving, sql

BULLETIN = datetime(2027, 3, 1, 7)
WEEK = 10_080  # in minutes


def load_library(count, name, artists=1, guests=0):
    """Song n has edit n, of 200 s. `name` is SQL for the name of its performer number p."""
    def people(first, size):
        return f"array(select {name} from generate_series({first}, {first + size - 1}) p)"

    sql(f"""
        delete from booking; delete from play; delete from edit; delete from song;
        insert into song (id, title, artists, featured, is_local, language, identity)
        select n, 'Song', {people(0, artists)}, {people(10, guests)}, true, 'igbo', int4send(n)
        from generate_series(1, {count}) n;
        insert into edit select n, n, 'Edit', 200, '{{}}', {people(40, guests)}, true, false
        from generate_series(1, {count}) n;
        analyze song, edit, play""")


def set_policy(artist_spacing, song_spacing, window):
    policy = call("GET", "/policy")[1]
    policy.update(artist_spacing_minutes=artist_spacing, song_spacing_minutes=song_spacing)
    expect(204, "PUT", "/policy", {**policy, "target_window_minutes": window})


def booking(edits, minutes, **more):
    """Returns a request to play the edits before a bulletin that's this long after BULLETIN."""
    return "POST", "/bookings", {
        "seconds": 197 * len(edits) + 3,
        "bulletin_at": f"{BULLETIN + timedelta(minutes=minutes):%FT%TZ}",
        "songs": [{"edit_id": edit, "seconds": 200} for edit in edits],
        **more,
    }


def only_winner(requests, status, code=None):
    """Sends them at once, and returns the one that succeeds. The log has just its plays."""
    won, *lost = sorted(at_once(requests), key=lambda reply: reply[0])
    assert won[0] in (201, 204), won
    assert all(got == status and reply.get("code") == code for got, reply in lost), lost
    bookings = [won[1]] if won[0] == 201 else []
    assert call("GET", "/bookings")[1]["items"] == bookings
    logged = {play["id"] for play in call("GET", "/plays")[1]["items"]}
    assert logged == {song["play_id"] for made in bookings for song in made["songs"]}
    return won[1]


def race(cancel_at):
    """Songs that are 100 apart have the same artist."""
    same_gap = [booking([n, n + 10], minutes=n) for n in range(1, 7)]
    call("DELETE", f"/bookings/{only_winner(same_gap, 409, 'gap_taken')['id']}")

    same_artist = [booking([n, 100 * n], minutes=10 * n) for n in range(1, 7)]
    old = only_winner(same_artist, 409, "too_soon")["id"]

    changes = [booking([n], minutes=1000 * n, replaces=old) for n in range(1, 6)]
    changes.insert(cancel_at, ("DELETE", f"/bookings/{old}"))
    if new := only_winner(changes, 404):
        call("DELETE", f"/bookings/{new['id']}")

    # Bookings that have nothing in common all succeed.
    for status, made in at_once([booking([n], minutes=10 * n) for n in range(1, 7)]):
        assert status == 201, made
        call("DELETE", f"/bookings/{made['id']}")


def book_a_page(name):
    began = time.monotonic()
    replies = [call(*booking(range(4 * n + 1, 4 * n + 5), minutes=-60 * n)) for n in range(100)]
    print(f"{name}: made 100 bookings in {time.monotonic() - began:.2f} s")
    assert [status for status, _ in replies] == [201] * 100
    return [made for _, made in replies]


def list_the_page(name, expected, producers):
    began = time.monotonic()
    replies = at_once([("GET", "/bookings")] * producers)
    print(f"{name}: {producers} listed them in {time.monotonic() - began:.2f} s")
    for status, page in replies:
        assert status == 200, page
        assert page["items"] == expected


def run():
    load_library(600, "'Artist ' || n % 100")
    for n in range(30):
        race(cancel_at=n % 6)

    # Other songs play every four minutes, for a year up to the bulletin and a week after it.
    load_library(20_000, "'Artist ' || n || ' no. ' || p", guests=1)
    sql(f"""
        insert into play (edit_id, starts_at, seconds)
        select 401 + abs(n) % 19600, '{BULLETIN}Z'::timestamptz + n * interval '4 minutes', 200
        from generate_series({-52 * WEEK // 4}, {WEEK // 4}) n;
        analyze song, edit, play""")
    set_policy(60, WEEK, WEEK)
    page = book_a_page("a long log")
    list_the_page("a week between songs", page, producers=1)
    list_the_page("a week between songs", page, producers=8)
    set_policy(WEEK, WEEK, WEEK)
    list_the_page("a week between artists", page, producers=1)
    list_the_page("a week between artists", page, producers=8)

    load_library(404, "repeat(chr(131072 + 70 * n + p), 200)", artists=10, guests=30)
    set_policy(60, 180, 180)
    page = book_a_page("the longest names")
    list_the_page("the longest names", page, producers=1)

    # Each of these has to match the names on all 400 of those plays.
    set_policy(WEEK, WEEK, WEEK)
    offer = call("GET", "/fills?seconds=791&bulletin_at=2027-03-01T08:00:00Z")[1]["fills"][0]
    status, made = call(*booking([song["edit_id"] for song in offer["songs"]], minutes=60))
    assert status == 201 and call("GET", f"/bookings/{made['id']}") == (200, made)
    assert call("DELETE", f"/bookings/{made['id']}?aired=4")[0] == 204


with serving():
    run()
