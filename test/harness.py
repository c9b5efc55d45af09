# Starts the built server and calls it, for the scripts beside this file.
import json
import os
import subprocess
import time
import urllib.error
import urllib.request
from contextlib import contextmanager
from decimal import Decimal

TOKEN = "the admin's token for this script"


def call(method, path, body=None, token=TOKEN):
    request = urllib.request.Request(
        os.environ["URL"] + path,
        method=method,
        data=None if body is None else json.dumps(body).encode(),
        headers={"Authorization": f"Bearer {token}", "Content-Type": "application/json"},
    )
    with urllib.request.urlopen(request, timeout=60) as reply:
        return json.loads(reply.read() or "null", parse_float=Decimal)


def refusal(method, path, body=None):
    # Returns the status and the code, or None if the request isn't refused.
    try:
        call(method, path, body)
    except urllib.error.HTTPError as reply:
        return reply.code, json.load(reply).get("code")


def wait_for_server():
    for _ in range(300):
        try:
            return call("GET", "/parties")
        except OSError:
            time.sleep(0.1)
    raise SystemExit("the server didn't start")


@contextmanager
def running_server():
    # Each script is given an empty database of its own.
    server = subprocess.Popen([os.environ["PROGRAM"]], env={**os.environ, "ADMIN_TOKEN": TOKEN})
    try:
        wait_for_server()
        yield
    finally:
        server.terminate()
        server.wait()
