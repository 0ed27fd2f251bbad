#!/usr/bin/env python3
"""Takes one host to every limit at once, and expects another to be served in README.md's memory.

Run it in an empty folder, with the built server's path in PROGRAM and a free port in PORT.
"""
import pathlib
import sys

sys.path.insert(0, str(pathlib.Path(__file__).resolve().parent.parent / "test"))
from crowding import LINE, expect_db_is_served
from harness import Client, in_parallel, log_in, new_host_key, start, wait_until_ready
from largest import (
    FULL_MAPS, HOST, LONGEST, MAX_NAMESPACES, NAMESPACES, name_of, register, write_maps
)

MEMORY = "1G"
FULL_BODY = [LINE] * 1_820


def fill(client, number):
    register(client, number)
    path, is_long = f"{NAMESPACES}/{name_of(number)}", number < FULL_MAPS
    rejected = FULL_BODY if number <= 1_000 else [LINE] * 10
    assert client.call(422, "PUT", f"{path}/uid_map", {"lines": rejected})["recorded"]
    for kind in ["uid_map", "gid_map"]:
        client.call(200, "PUT", f"{path}/{kind}", {"lines": LONGEST if is_long else LONGEST[:10]})


def download(client, _):
    assert len(client.call(200, "GET", f"/hosts/{HOST}/tree")["namespaces"]) == MAX_NAMESPACES


def print_memory(server, when):
    status = pathlib.Path(f"/proc/{server.pid}/status").read_text().splitlines()
    print(when, *(" ".join(line.split()) for line in status if line[:5] in ("VmRSS", "VmHWM")))


def main():
    server = start(STET_MEMORY=MEMORY)
    try:
        wait_until_ready(server)
        operator = log_in()
        key, db_key = new_host_key(operator, HOST), new_host_key(operator, "db")
        host = Client(key)
        host.call(201, "POST", NAMESPACES, {"name": name_of(0), "parent": "root"})
        write_maps(host, 0)
        in_parallel(key, range(1, MAX_NAMESPACES - 1), fill)
        print_memory(server, "filled:")
        in_parallel(key, range(4), download)
        print_memory(server, "downloaded:")
        expect_db_is_served(db_key, "before-restart")

        server.kill()
        server.wait()
        server = start(STET_MEMORY=MEMORY)
        wait_until_ready(server)
        print_memory(server, "restarted:")
        expect_db_is_served(db_key, "after-restart")
    finally:
        server.kill()


if __name__ == "__main__":
    main()
