#!/usr/bin/env python3
"""Has a full host replace its namespaces during each of four slow downloads of its tree.

The server has the settings that README.md advises, and has to stay within its table of memory. Run
it as test/harness.py says. It takes about ten minutes.
"""
import hashlib
import itertools
import pathlib
import resource
import sys
import threading

sys.path.insert(0, str(pathlib.Path(__file__).resolve().parent.parent / "test"))
from full_host import (
    FILLED, FULL_BODY, HOST, LARGEST_HISTORY, NAMESPACES, TREE, ask_for_too_much, fill, fill_host,
    name_of,
)
from harness import (
    Client, Server, add_host, background, begin_get, expect_db_is_served, from_readme, in_parallel,
    new_auditor_key, read_status,
)

MEMORY = from_readme(r"STET_MEMORY=(\w+)")
MAX_FILES = int(from_readme(r"ulimit -n (\d+)"))
STALLED_CONNECTIONS = MAX_FILES * 3 // 4 - 200  # nearly all that the server takes
HOST_MB, DOWNLOAD_MB, HISTORY_MB, SEARCH_MB, CONNECTION_MB = (
    float(from_readme(rf"\| {row}.* \| ([\d.]+) MB \|"))
    for row in ["A full host", "Each open download", "Each history", "Going", "Each connection"]
)

done = threading.Event()


def replace(client, number, long_rejection=FULL_BODY):
    client.call(204, "DELETE", f"{NAMESPACES}/{name_of(number)}")
    fill(client, number, long_rejection)


# Reads at 20 KB/s until `done` is set, and returns the body's hash. It fails if that's cut short.
def read_slowly(reply):
    body = hashlib.sha256()
    while chunk := reply.read(20_000):
        body.update(chunk)
        done.wait(1)
    return body.digest()


def keep_db_busy(key):
    for number in itertools.count():
        expect_db_is_served(key, f"during-{number}")
        if done.wait(1):
            return


# A reply of under 64 KB is sent whole, so every connection can hold one. They're opened in turn,
# since the server would shed part of a burst, and so hold less.
def stall_connections(key):
    replace(Client(key), 1_000, FULL_BODY[:1_760])
    path = f"{NAMESPACES}/{name_of(1_000)}/rejections"
    replies = []
    for _ in range(STALLED_CONNECTIONS):
        replies.append(begin_get(key, path, times=10))
        assert read_status(replies[-1]) == 200
    return replies


def expect_peak(server, when, max_mb):
    print(f"{when}: {server.peak_mb()} MB of {max_mb:.0f}", flush=True)
    assert server.peak_mb() <= max_mb


def main():
    resource.setrlimit(resource.RLIMIT_NOFILE, (MAX_FILES, MAX_FILES))
    with Server(STET_MEMORY=MEMORY) as server, background(16, done) as threads:
        key, db_key = add_host(HOST), add_host("db")
        auditor_key = new_auditor_key()
        fill_host(key)
        max_mb = HOST_MB
        expect_peak(server, "filled", max_mb)

        db, trees = threads.submit(keep_db_busy, db_key), []
        for count in range(1, 5):
            tree = begin_get(key, TREE)
            assert read_status(tree) == 200
            trees.append(threads.submit(read_slowly, tree))
            in_parallel(key, FILLED, replace)
            max_mb += DOWNLOAD_MB
            expect_peak(server, f"replaced during download {count}", max_mb)

        # The host now holds all else that it can, too.
        unread = stall_connections(key)
        max_mb += len(unread) * CONNECTION_MB
        expect_peak(server, f"with {len(unread)} stalled connections", max_mb)
        histories = [begin_get(key, LARGEST_HISTORY) for _ in range(4)]
        assert [read_status(history) for history in histories] == [200] * 4
        searches = [threads.submit(ask_for_too_much, Client(key), at) for at in range(8)]
        audit = begin_get(auditor_key, TREE)
        assert read_status(audit) == 200
        for search in searches:
            search.result()
        expect_db_is_served(db_key, "at-the-peak")

        done.set()
        assert [read_slowly(audit)] * 4 == [tree.result() for tree in trees]
        db.result()
        expect_peak(server, "in all", max_mb + 4 * HISTORY_MB + SEARCH_MB + DOWNLOAD_MB)


if __name__ == "__main__":
    main()
