#!/usr/bin/env python3
"""Takes one host to every limit at once, and expects another to be served in 1 GB.

Run it as test/harness.py says.
"""
import multiprocessing
import pathlib
import sys
import time

sys.path.insert(0, str(pathlib.Path(__file__).resolve().parent.parent / "test"))
from full_host import (
    EVERY_ID, HOST, LONGEST, MAX_NAMESPACES, NAMESPACES, TREE, ask_for_too_much, fill_host, name_of,
)
from harness import Client, Server, add_host, expect_db_is_served, in_parallel

MEMORY = "1G"


def timed_call(client, *call):
    began = time.monotonic()
    reply = client.call(*call)
    print(f"{call[2].split('/')[-1]}, {call[0]}: {time.monotonic() - began:.2f} s")
    return reply


# Each of these requests has to go through every line of every sibling.
def keep_apart_from_all(key, db_key):
    path = f"{NAMESPACES}/last"
    flood = multiprocessing.Process(target=in_parallel, args=(key, range(96), ask_for_too_much))
    flood.start()
    time.sleep(3)
    began = time.monotonic()
    expect_db_is_served(db_key, "during-allocations")
    assert time.monotonic() - began < 5 and flood.is_alive(), "db had to wait for the flood"
    flood.join()
    assert flood.exitcode == 0

    client = Client(key)
    reply = timed_call(client, 422, "PUT", f"{path}/uid_map", {"lines": LONGEST})
    assert reply["sibling"] == name_of(1)
    reply = timed_call(client, 200, "POST", f"{path}/allocation", EVERY_ID | {"length": 10**8})
    assert reply["lines"][0]["outside"] > 3_999_000_000
    for isolated in [False, True]:
        timed_call(client, 200, "PUT", f"{path}/isolated", {"isolated": isolated})


def download(client, _):
    assert len(client.call(200, "GET", TREE)["namespaces"]) == MAX_NAMESPACES


def main():
    with Server(STET_MEMORY=MEMORY) as server:
        key, db_key = add_host(HOST), add_host("db")
        fill_host(key)
        server.print_memory("filled")
        keep_apart_from_all(key, db_key)
        server.print_memory("allocated")
        in_parallel(key, range(4), download)
        server.print_memory("downloaded")
        expect_db_is_served(db_key, "before-restart")

        server.restart()
        server.print_memory("restarted")
        expect_db_is_served(db_key, "after-restart")


if __name__ == "__main__":
    main()
