#!/usr/bin/env python3
"""Takes one host to every limit at once, and expects another to be served in 1 GB.

Run it as test/harness.py says.
"""
import multiprocessing
import pathlib
import sys
import time

sys.path.insert(0, str(pathlib.Path(__file__).resolve().parent.parent / "test"))
from crowding import LINE, expect_db_is_served
from harness import Client, Server, add_host, in_parallel
from largest import FULL_MAPS, HOST, LONGEST, MAX_NAMESPACES, NAMESPACES, name_of, register

MEMORY = "1G"
FULL_BODY = [LINE] * 1_820
EVERY_ID = {"pool_start": 0, "pool_length": 2**32}
VAULT = "v" * 255  # It's isolated and has the ids 0 to 9, so a rejection can hold its name.
TEN_LINES = [{"inside": i, "outside": i, "length": 1} for i in range(10)]
LAST = MAX_NAMESPACES - 3


# No two of the host's short lines touch, and they're far from sorted.
def scattered(map_number):
    places = [(map_number * 10 + i) * 1_000_003 % 2_000_000 for i in range(10)]
    return [line | {"outside": 20_000 + 2_000 * at} for line, at in zip(TEN_LINES, places)]


def fill(client, number, long_rejection=FULL_BODY):
    register(client, number)
    path, is_long = f"{NAMESPACES}/{name_of(number)}", number <= FULL_MAPS
    rejected = long_rejection if number <= 1_000 else TEN_LINES

    # The first namespace has the largest history, in place of the next 99 namespaces' rejections.
    for _ in range(100 if number == 1 else int(number > 100)):
        reply = client.call(422, "PUT", f"{path}/uid_map", {"lines": rejected})
        assert reply["recorded"] and (number <= 1_000 or reply["sibling"] == VAULT)
    for at, kind in enumerate(["uid_map", "gid_map"]):
        lines = LONGEST if is_long else scattered(2 * number + at)
        client.call(200, "PUT", f"{path}/{kind}", {"lines": lines})


def add_isolated(client, name, parent):
    client.call(201, "POST", NAMESPACES, {"name": name, "parent": parent, "isolated": True})
    return f"{NAMESPACES}/{name}"


# The namespace "last" is left without maps.
def fill_host(key):
    host = Client(key)
    for name, parent, length in [(name_of(0), "root", 2**32 - 1), (VAULT, name_of(0), 10)]:
        path = add_isolated(host, name, parent)
        host.call(200, "POST", f"{path}/allocation", EVERY_ID | {"length": length})
    add_isolated(host, "last", name_of(0))
    in_parallel(key, range(1, LAST), fill)


def timed_call(client, *call):
    began = time.monotonic()
    reply = client.call(*call)
    print(f"{call[2].split('/')[-1]}, {call[0]}: {time.monotonic() - began:.2f} s")
    return reply


def ask_for_too_much(client, _):
    reply = client.call(409, "POST", f"{NAMESPACES}/last/allocation", EVERY_ID | {"length": 2**31})
    assert reply["error"] == "no_free_range"


# Each of these requests has to go through every line of every sibling.
def keep_apart_from_all(key, db_key):
    path = f"{NAMESPACES}/last"
    flood = multiprocessing.Process(target=in_parallel, args=(key, range(96), ask_for_too_much))
    flood.start()
    time.sleep(3)
    began = time.monotonic()
    expect_db_is_served(db_key, "during-allocations")
    assert time.monotonic() - began < 5 and flood.is_alive(), "db had to wait for the flood"
    flood.join()
    assert flood.exitcode == 0

    client = Client(key)
    reply = timed_call(client, 422, "PUT", f"{path}/uid_map", {"lines": LONGEST})
    assert reply["sibling"] == name_of(1)
    reply = timed_call(client, 200, "POST", f"{path}/allocation", EVERY_ID | {"length": 10**8})
    assert reply["lines"][0]["outside"] > 3_999_000_000
    for isolated in [False, True]:
        timed_call(client, 200, "PUT", f"{path}/isolated", {"isolated": isolated})


def download(client, _):
    assert len(client.call(200, "GET", f"/hosts/{HOST}/tree")["namespaces"]) == MAX_NAMESPACES


def main():
    with Server(STET_MEMORY=MEMORY) as server:
        key, db_key = add_host(HOST), add_host("db")
        fill_host(key)
        server.print_memory("filled")
        keep_apart_from_all(key, db_key)
        server.print_memory("allocated")
        in_parallel(key, range(4), download)
        server.print_memory("downloaded")
        expect_db_is_served(db_key, "before-restart")

        server.restart()
        server.print_memory("restarted")
        expect_db_is_served(db_key, "after-restart")


if __name__ == "__main__":
    main()
