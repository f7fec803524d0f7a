#!/usr/bin/env python3
"""Runs the built server, and merges songs while others write to them, and a song with many edits."""
import time

from harness import at_once, call, expect, serving, sql

EDIT = {"name": "Edit", "seconds": 200, "suits_mornings": True}


def song(title, artists, featured=()):
    return dict(title=title, artists=artists, featured=featured, is_local=True, language="pidgin")


def add(path, body):
    return expect(201, "POST", path, body)["id"]


def listed(path):
    page = call("GET", f"{path}?limit=100")[1]
    yield from page["items"]
    while "next" in page:
        page = call("GET", f"{path}?limit=100&after={page['next']}")[1]
        yield from page["items"]


def record_twins_at_once(title):
    people = ["Wizkid", "Tems", "Rema"]
    divisions = [(people[:n], people[n:]) for n in (1, 2, 3)] + [(people[1:], people[:1])]
    replies = at_once([("POST", "/songs", song(title, *division)) for division in divisions])
    assert sorted(status for status, _ in replies) == [201, 409, 409, 409], replies


def merge_among_writers(title, merge_at):
    kept = add("/songs", song(title, ["Wizkid"]))
    duplicate = add("/songs", song(title, ["Wizki"], ["Tems"]))
    edit = add(f"/songs/{duplicate}/edits", EDIT)
    play = {"edit_id": edit, "starts_at": "2027-03-01T06:00:00Z", "seconds": 200}
    requests = [
        ("POST", "/plays", play),
        ("PATCH", f"/edits/{edit}", {"fade_points": [150]}),
        ("PATCH", f"/songs/{duplicate}", {"featured": ["Tems", "Rema"]}),
    ] + [("POST", f"/songs/{duplicate}/edits", EDIT)] * 4
    requests.insert(merge_at, ("POST", f"/songs/{duplicate}/merge", {"into": kept}))
    replies = at_once(requests)
    assert replies.pop(merge_at)[0] == 200

    # A write to the duplicate is either carried over, or too late.
    logged, faded, corrected, *added = replies
    assert (logged[0], faded[0]) == (201, 200) and corrected[0] in (200, 404), replies
    assert all(status in (201, 404) for status, _ in added), replies
    edits = list(listed(f"/songs/{kept}/edits"))
    new_ids = sorted(reply["id"] for status, reply in added if status == 201)
    assert [moved["id"] for moved in edits] == [edit] + new_ids
    assert edits[0]["fade_points"] == [150]
    guests = ["Wizki", "Tems"] + (["Rema"] if corrected[0] == 200 else [])
    assert all(moved["featured"] == guests for moved in edits)
    return logged[1]["id"]


def merge_the_largest_songs(count):
    """Each has 40 people with the longest names, and each edit ends up with 30 guests."""
    names = [chr(0x20000 + n) * 200 for n in range(72)]
    kept = add("/songs", song(names[70], names[:10], names[10:40]))
    duplicate = add("/songs", song(names[71], names[1:11], names[11:41]))
    edit = add(f"/songs/{duplicate}/edits", {**EDIT, "featured": names[41:70]})
    columns = "song_id, name, seconds, fade_points, featured, suits_mornings, is_withdrawn"
    copies = f"select {columns} from edit, generate_series(2, {count}) where id = {edit}"
    sql(f"insert into edit ({columns}) {copies}")

    began = time.monotonic()
    status, reply = call("POST", f"/songs/{duplicate}/merge", {"into": kept})
    print(f"merged {count} of the largest edits in {time.monotonic() - began:.2f} s")
    assert status == 200, reply
    guests = [moved["featured"] for moved in listed(f"/songs/{kept}/edits")]
    assert guests == [names[41:70] + [names[40]]] * count


def run():
    plays = set()
    for n in range(40):
        record_twins_at_once(f"Twin {n}")
        plays.add(merge_among_writers(f"Song {n}", merge_at=n % 8))
    assert {play["id"] for play in listed("/plays")} == plays
    merge_the_largest_songs(1000)


with serving():
    run()
