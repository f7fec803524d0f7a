#!/usr/bin/env python3
"""Runs the built server, and merges songs while others write to them, and a song with many edits."""
import json
import os
import subprocess
import time
import urllib.error
import urllib.request
from concurrent.futures import ThreadPoolExecutor

TOKEN = "the admin's token for this script"
EDIT = {"name": "Edit", "seconds": 200, "suits_mornings": True}


def call(method, path, body=None):
    request = urllib.request.Request(
        os.environ["URL"] + path,
        method=method,
        data=body and json.dumps(body, ensure_ascii=False).encode(),
        headers={"authorization": f"Bearer {TOKEN}", "content-type": "application/json"},
    )
    try:
        with urllib.request.urlopen(request) as reply:
            return reply.status, json.load(reply)
    except urllib.error.HTTPError as refusal:
        return refusal.code, json.load(refusal)


def song(title, artists, featured=()):
    return dict(title=title, artists=artists, featured=featured, is_local=True, language="pidgin")


def add(path, body):
    status, added = call("POST", path, body)
    assert status == 201, added
    return added["id"]


def listed(path):
    page = call("GET", f"{path}?limit=100")[1]
    yield from page["items"]
    while "next" in page:
        page = call("GET", f"{path}?limit=100&after={page['next']}")[1]
        yield from page["items"]


def at_once(requests):
    with ThreadPoolExecutor(len(requests)) as clients:
        return list(clients.map(lambda request: call(*request), requests))


def record_twins_at_once(title):
    people = ["Wizkid", "Tems", "Rema"]
    divisions = [(people[:n], people[n:]) for n in (1, 2, 3)] + [(people[1:], people[:1])]
    replies = at_once([("POST", "/songs", song(title, *division)) for division in divisions])
    assert sorted(status for status, _ in replies) == [201, 409, 409, 409], replies


def merge_among_writers(title, merge_at):
    kept = add("/songs", song(title, ["Wizkid"]))
    duplicate = add("/songs", song(title, ["Wizki"], ["Tems"]))
    edit = add(f"/songs/{duplicate}/edits", EDIT)
    play = {"edit_id": edit, "starts_at": "2027-03-01T06:00:00Z", "seconds": 200}
    requests = [
        ("POST", "/plays", play),
        ("PATCH", f"/edits/{edit}", {"fade_points": [150]}),
        ("PATCH", f"/songs/{duplicate}", {"featured": ["Tems", "Rema"]}),
    ] + [("POST", f"/songs/{duplicate}/edits", EDIT)] * 4
    requests.insert(merge_at, ("POST", f"/songs/{duplicate}/merge", {"into": kept}))
    replies = at_once(requests)
    assert replies.pop(merge_at)[0] == 200

    # A write to the duplicate is either carried over, or too late.
    logged, faded, corrected, *added = replies
    assert (logged[0], faded[0]) == (201, 200) and corrected[0] in (200, 404), replies
    assert all(status in (201, 404) for status, _ in added), replies
    edits = list(listed(f"/songs/{kept}/edits"))
    new_ids = sorted(reply["id"] for status, reply in added if status == 201)
    assert [moved["id"] for moved in edits] == [edit] + new_ids
    assert edits[0]["fade_points"] == [150]
    guests = ["Wizki", "Tems"] + (["Rema"] if corrected[0] == 200 else [])
    assert all(moved["featured"] == guests for moved in edits)
    return logged[1]["id"]


def merge_the_largest_songs(count):
    """Each has 40 people with the longest names, and each edit ends up with 30 guests."""
    names = [chr(0x20000 + n) * 200 for n in range(72)]
    kept = add("/songs", song(names[70], names[:10], names[10:40]))
    duplicate = add("/songs", song(names[71], names[1:11], names[11:41]))
    edit = add(f"/songs/{duplicate}/edits", {**EDIT, "featured": names[41:70]})
    columns = "song_id, name, seconds, fade_points, featured, suits_mornings, is_withdrawn"
    copies = f"select {columns} from edit, generate_series(2, {count}) where id = {edit}"
    psql = ["psql", "-q", "-v", "ON_ERROR_STOP=1", os.environ["DATABASE_URL"]]
    subprocess.run(psql, input=f"insert into edit ({columns}) {copies}", text=True, check=True)

    began = time.monotonic()
    status, reply = call("POST", f"/songs/{duplicate}/merge", {"into": kept})
    print(f"merged {count} of the largest edits in {time.monotonic() - began:.2f} s")
    assert status == 200, reply
    guests = [moved["featured"] for moved in listed(f"/songs/{kept}/edits")]
    assert guests == [names[41:70] + [names[40]]] * count


def run():
    plays = set()
    for n in range(40):
        record_twins_at_once(f"Twin {n}")
        plays.add(merge_among_writers(f"Song {n}", merge_at=n % 8))
    assert {play["id"] for play in listed("/plays")} == plays
    merge_the_largest_songs(1000)


environment = {**os.environ, "ADMIN_TOKEN": TOKEN}
server = subprocess.Popen([os.environ["PROGRAM"]], env=environment, stdout=subprocess.PIPE)
try:
    assert server.stdout.readline().startswith(b"ready")
    run()
finally:
    server.terminate()
    server.wait()
