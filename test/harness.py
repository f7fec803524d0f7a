"""What the scripts share. This file has no #! line, so `stet test --scripts` doesn't run it."""
import json
import os
import subprocess
import urllib.error
import urllib.request
from concurrent.futures import ThreadPoolExecutor
from contextlib import contextmanager

TOKEN = "the admin's token for these scripts"


@contextmanager
def serving(copies=1):
    """Runs the built server, from when it's ready until the block ends. `call` uses the first copy."""
    servers = []
    try:
        for n in range(copies):
            port = int(os.environ["PORT"]) + n
            settings = {**os.environ, "ADMIN_TOKEN": TOKEN, "PORT": str(port)}
            program = [os.environ["PROGRAM"]]
            servers.append(subprocess.Popen(program, env=settings, stdout=subprocess.PIPE))
        for server in servers:
            assert server.stdout.readline().startswith(b"ready"), "the server didn't start"
        yield
    finally:
        for server in servers:
            server.terminate()
            server.wait()


def call(method, path, body=None):
    """Calls as the admin, and returns the status and the reply's JSON, which is {} if it has none."""
    request = urllib.request.Request(
        os.environ["URL"] + path,
        method=method,
        data=body and json.dumps(body, ensure_ascii=False).encode(),
        headers={"authorization": f"Bearer {TOKEN}", "content-type": "application/json"},
    )
    try:
        with urllib.request.urlopen(request) as reply:
            return reply.status, json.loads(reply.read() or "{}")
    except urllib.error.HTTPError as refusal:
        return refusal.code, json.load(refusal)


def expect(status, method, path, body=None):
    """Like `call`, but the reply has to have this status, and only its JSON is returned."""
    got, reply = call(method, path, body)
    assert got == status, (method, path, got, reply)
    return reply


def at_once(requests):
    """Each request is the arguments for `call`."""
    with ThreadPoolExecutor(len(requests)) as clients:
        return list(clients.map(lambda request: call(*request), requests))


def sql(statements):
    """Runs them on the server's database, and returns what they select."""
    psql = ["psql", "-qAt", "-v", "ON_ERROR_STOP=1", os.environ["DATABASE_URL"]]
    return subprocess.check_output(psql, input=statements.encode()).decode().strip()
