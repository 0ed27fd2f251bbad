#!/usr/bin/env python3
"""Has a full host replace its namespaces during each of four slow downloads of its tree.

Run it as you would fullest.py. It takes about seven minutes.
"""
import hashlib
import http.client
import itertools
import threading
from concurrent.futures import ThreadPoolExecutor

from fullest import LAST, fill, fill_host, peak_mb
from crowding import expect_db_is_served
from harness import (
    begin_get, in_parallel, log_in, new_auditor_key, new_host_key, start, wait_until_ready
)
from largest import HOST, NAMESPACES, name_of
from unread_histories import TREE

MEMORY = "1G"
MAX_MB = 680

done = threading.Event()


def replace(client, number):
    client.call(204, "DELETE", f"{NAMESPACES}/{name_of(number)}")
    fill(client, number)


def begin_download(key, path):
    reply = http.client.HTTPResponse(begin_get(key, path))
    reply.begin()
    assert reply.status == 200, reply.status
    return reply


# Reads at 20 KB/s until `done` is set, and returns the body's hash. It fails if that's cut short.
def read_slowly(reply):
    body = hashlib.sha256()
    while chunk := reply.read(20_000):
        body.update(chunk)
        done.wait(1)
    return body.digest()


def keep_db_busy(key):
    for number in itertools.count():
        expect_db_is_served(key, f"during-{number}")
        if done.wait(1):
            return


def main():
    server, threads = start(STET_MEMORY=MEMORY), ThreadPoolExecutor(16)
    try:
        wait_until_ready(server)
        operator = log_in()
        key, db_key = new_host_key(operator, HOST), new_host_key(operator, "db")
        auditor_key = new_auditor_key(operator)
        fill_host(key)

        db, trees = threads.submit(keep_db_busy, db_key), []
        for count in range(1, 5):
            trees.append(threads.submit(read_slowly, begin_download(key, TREE)))
            in_parallel(key, range(1, LAST), replace)
            print(f"with {count} outdated: {peak_mb(server)} MB", flush=True)

        audit = begin_download(auditor_key, TREE)
        done.set()
        assert [read_slowly(audit)] * 4 == [tree.result() for tree in trees]
        db.result()
        print(f"in all: {peak_mb(server)} MB")
        assert peak_mb(server) <= MAX_MB
    finally:
        done.set()
        server.kill()


if __name__ == "__main__":
    main()
