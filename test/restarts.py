#!/usr/bin/env python3
"""Starts the built server again on libraries whose names take many seconds to match."""
import json
import os
import subprocess
import time
import urllib.error
import urllib.request
from concurrent.futures import ThreadPoolExecutor
from contextlib import contextmanager

TOKEN = "the admin's token for this script"


def call(method, path, body=None):
    request = urllib.request.Request(
        os.environ["URL"] + path,
        method=method,
        data=body and json.dumps(body, ensure_ascii=False).encode(),
        headers={"authorization": f"Bearer {TOKEN}", "content-type": "application/json"},
    )
    try:
        with urllib.request.urlopen(request) as reply:
            return reply.status, json.load(reply)
    except urllib.error.HTTPError as refusal:
        return refusal.code, json.load(refusal)


@contextmanager
def serving(library):
    began = time.monotonic()
    environment = {**os.environ, "ADMIN_TOKEN": TOKEN}
    server = subprocess.Popen([os.environ["PROGRAM"]], env=environment, stdout=subprocess.PIPE)
    try:
        assert server.stdout.readline().startswith(b"ready"), f"it didn't start on {library}"
        print(f"started on {library} in {time.monotonic() - began:.1f} s")
        yield
    finally:
        server.terminate()
        server.wait()


def song(names):
    details = {"title": names[0], "artists": names[1:11], "featured": names[11:]}
    return {**details, "is_local": True, "language": "english"}


def with_longest_names(number):
    return song([f"{41 * number + n} {'Ọjọ́ Ìbùkún ' * 20}"[:200] for n in range(41)])


def check_is_recorded(details):
    status, reply = call("POST", "/songs", details)
    assert (status, reply.get("code")) == (409, "song_exists"), reply


def restart_on_the_longest_names(count):
    with serving("no songs"), ThreadPoolExecutor(2) as librarians:
        record = lambda number: call("POST", "/songs", with_longest_names(number))[0]
        assert record(0) == 201 and set(librarians.map(record, range(1, count))) == {201}
        call("POST", "/songs/1/edits", {"name": "Edit", "seconds": 246, "suits_mornings": True})

    for _ in range(2):
        with serving(f"{count} songs with the longest names"):
            fills = call("GET", "/fills?seconds=246")[1]["fills"]
            assert [[each["song_id"] for each in fill["songs"]] for fill in fills] == [[1]]
            check_is_recorded(with_longest_names(0))


restart_on_the_longest_names(8000)
