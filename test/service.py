"""Starts the built server for a script, and calls it."""
import json
import os
import subprocess
import time
import urllib.error
import urllib.request
from contextlib import contextmanager
from decimal import Decimal

ADMIN = "the-admin-token-for-this-script"


def call(token, path, body=None, status=(200, 201, 204), method=None):
    data = None if body is None else json.dumps(body, default=float).encode()
    headers = {"authorization": f"Bearer {token}", "content-type": "application/json"}
    request = urllib.request.Request(os.environ["URL"] + path, data, headers, method=method)
    try:
        reply = urllib.request.urlopen(request)
    except urllib.error.HTTPError as refusal:
        reply = refusal
    answer = None if reply.status == 204 else json.load(reply, parse_float=Decimal)
    assert reply.status in status, (path, reply.status, answer)
    return answer


def timed(token, path, body=None):
    began = time.monotonic()
    answer = call(token, path, body)
    print(f"{time.monotonic() - began:6.2f} s  {path}", flush=True)
    return answer


def every_item(token, path):
    page = timed(token, path)
    items = page["items"]
    while page.get("next"):
        page = call(token, f"{path}?after={page['next']}")
        items += page["items"]
    return items


def hire(role):
    return call(ADMIN, "/accounts", {"name": role, "role": role})["token"]


def sql(statements):
    subprocess.run(["psql", os.environ["DATABASE_URL"], "-q", "-v", "ON_ERROR_STOP=1", "-c", statements],
                   check=True)


def wait_until_up():
    for _ in range(300):
        try:
            return urllib.request.urlopen(os.environ["URL"] + "/healthz")
        except OSError:
            time.sleep(0.1)
    raise TimeoutError("the server didn't start")


@contextmanager
def running(**settings):
    server = subprocess.Popen([os.environ["PROGRAM"]], env={**os.environ, "ADMIN_TOKEN": ADMIN, **settings},
                              stderr=open("server.log", "w"))
    try:
        wait_until_up()
        yield
    except BaseException:
        subprocess.run(["tail", "-n", "5", "server.log"])
        raise
    finally:
        server.terminate()
        server.wait()
