"""Overhears what the server sends to Postgres, so that a script can ask how it's run.

Scripts run side by side, so a plan says more about a call's speed than a clock does.
"""
import json
import os
import socket
import struct
import subprocess
import threading
from contextlib import suppress
from urllib.parse import urlsplit

DATABASE = urlsplit(os.environ["DATABASE_URL"])
sent = []  # Each statement's text, with its values.


def relay_requests(server, postgres):
    """Reads the protocol's Parse and Bind messages as they pass."""
    stream, texts = server.makefile("rb"), {}
    kind = b""  # The first message has none.
    with suppress(OSError), postgres:
        while size := stream.read(4):
            body = stream.read(int.from_bytes(size, "big") - 4)
            if kind == b"P":
                name, text, _ = body.split(b"\0", 2)
                texts[name] = text.decode()
            elif kind == b"B":
                _, name, rest = body.split(b"\0", 2)
                sent.append((texts[name], list(bound_values(rest))))
            postgres.sendall(kind + size + body)
            kind = stream.read(1)


def bound_values(data):
    at = 2 + 2 * struct.unpack_from("!h", data)[0]
    count, at = struct.unpack_from("!h", data, at)[0], at + 2
    for _ in range(count):
        size, at = struct.unpack_from("!i", data, at)[0], at + 4
        yield None if size < 0 else data[at:at + size]
        at += max(size, 0)


def relay_replies(server, postgres):
    with suppress(OSError):
        while data := postgres.recv(65536):
            server.sendall(data)


def overheard_database():
    """Returns a DATABASE_URL for the server."""
    listener = socket.create_server(("127.0.0.1", 0))

    def accept():
        while True:
            ends = listener.accept()[0], socket.create_connection((DATABASE.hostname, DATABASE.port))
            for end in ends:
                end.setsockopt(socket.IPPROTO_TCP, socket.TCP_NODELAY, 1)
            for relay in (relay_requests, relay_replies):
                threading.Thread(target=relay, args=ends, daemon=True).start()

    threading.Thread(target=accept, daemon=True).start()
    user = DATABASE.netloc.rpartition("@")[0]
    return DATABASE._replace(netloc=f"{user}@127.0.0.1:{listener.getsockname()[1]}").geturl()


def plans_of_last(word):
    """Runs the last statement that had the word again, and returns what `explain analyze` says.

    There are two plans, since Postgres may change to a generic one once it has run five times.
    """
    text, values = next(statement for statement in reversed(sent) if word in statement[0])
    arguments = ", ".join("null" if value is None else f"'{value.decode()}'" for value in values)
    return [json.loads(subprocess.check_output(
        ["psql", DATABASE.geturl(), "-qAt", "-c", f"""
            set plan_cache_mode = force_{kind}_plan;
            prepare again as {text};
            explain (analyze, format json) execute again({arguments})"""]))[0]
        for kind in ("custom", "generic")]


def rows_read(plan, table):
    def under(node):
        each_time = node["Actual Rows"] + node.get("Rows Removed by Filter", 0)
        own = each_time * node["Actual Loops"] if node.get("Relation Name") == table else 0
        return own + sum(map(under, node.get("Plans", [])))

    return under(plan["Plan"])


def check_hardly_compiled(plan, call):
    """Postgres compiles a statement that it expects to be costly, again at every call."""
    compiling = plan["JIT"]["Timing"]["Total"] if "JIT" in plan else 0
    total = plan["Execution Time"]
    assert compiling <= total / 10, f"{call} spent {compiling:.0f} of its {total:.0f} ms being compiled"
