#!/usr/bin/env python3
"""Runs the built server at its limits: the longest maps, a full history and a full tree."""
import multiprocessing
import time

from full_host import (
    EVERY_ID, FULL_BODY, FULL_MAPS, HOST, LONGEST, MAX_NAMESPACES, NAMESPACES, TREE, name_of,
    register,
)
from harness import (
    LINE, Client, Server, add_host, begin_get, in_parallel, new_auditor_key, read_status,
    single_ids,
)

AUDITORS = 8


def write_maps(client, number):
    for kind in ["uid_map", "gid_map"]:
        client.call(200, "PUT", f"{NAMESPACES}/{name_of(number)}/{kind}", {"lines": LONGEST})


# The namespaces with maps have all of their parent's ids between them.
def keep_apart_from_all(host):
    host.call(201, "POST", NAMESPACES, {"name": "vault", "parent": name_of(0), "isolated": True})
    clash = host.call(422, "PUT", f"{NAMESPACES}/vault/uid_map", {"lines": LONGEST})
    assert (clash["line"], clash["id"], clash["sibling"]) == (1, 2**32 - 11, name_of(1))
    refusal = host.call(409, "POST", f"{NAMESPACES}/vault/allocation", EVERY_ID | {"length": 1})
    assert refusal["error"] == "no_free_range"
    host.call(204, "DELETE", f"{NAMESPACES}/vault")


def fill_tree(key):
    host = Client(key)
    host.call(201, "POST", NAMESPACES, {"name": name_of(0), "parent": "root", "isolated": True})
    write_maps(host, 0)
    in_parallel(key, range(1, MAX_NAMESPACES - 1), register)
    in_parallel(key, range(1, FULL_MAPS), write_maps)

    host = Client(key)
    extra = {"name": "extra", "parent": "root"}
    assert host.call(409, "POST", NAMESPACES, extra)["error"] == "too_many_namespaces"
    misplaced = {"name": "extra", "parent": name_of(1), "isolated": True}
    assert host.call(409, "POST", NAMESPACES, misplaced)["error"] == "too_many_namespaces"
    host.call(204, "DELETE", f"{NAMESPACES}/{name_of(MAX_NAMESPACES - 2)}")
    keep_apart_from_all(host)
    host.call(201, "POST", NAMESPACES, extra)
    refusal = host.call(409, "PUT", f"{NAMESPACES}/extra/uid_map", {"lines": single_ids(340)})
    assert refusal["error"] == "too_many_long_maps"
    host.call(200, "PUT", f"{NAMESPACES}/{name_of(1)}/uid_map", {"lines": LONGEST[::-1]})


def change_isolation(key):
    host = Client(key)
    for number, isolated, status, error in [
        (0, False, 200, None),  # It has the longest maps, and all of the others are under it.
        (0, True, 200, None),
        (1, True, 409, "shared_with_sibling"),
        (FULL_MAPS, True, 200, None),
        (0, False, 409, "has_isolated_children"),
    ]:
        path = f"{NAMESPACES}/{name_of(number)}/isolated"
        assert host.call(status, "PUT", path, {"isolated": isolated}).get("error") == error


def fill_history(key):
    host, path = Client(key), f"{NAMESPACES}/extra"
    for _ in range(100):
        assert host.call(422, "PUT", f"{path}/uid_map", {"lines": FULL_BODY})["line"] == 341
    history = host.call(200, "GET", f"{path}/rejections")["rejections"]
    assert [proposal["lines"] for proposal in history] == [FULL_BODY] * 100
    host.call(413, "PUT", f"{path}/uid_map", {"lines": FULL_BODY + [LINE]})


# Closing a connection gives its turn back.
def stall_histories(key):
    path = f"{NAMESPACES}/extra/rejections"
    unread = [begin_get(key, path) for _ in range(4)]
    assert [read_status(reply) for reply in unread] == [200] * 4
    assert Client(key).call(429, "GET", path)["error"] == "too_many_downloads"
    for reply in unread:
        reply.close()
    assert len(Client(key).call(200, "GET", path)["rejections"]) == 100


def check_tree(key):
    tree = Client(key).call(200, "GET", TREE)["namespaces"]
    names = [name_of(number) for number in range(MAX_NAMESPACES - 2)] + ["extra", "root"]
    assert [namespace["name"] for namespace in tree] == names
    for number, namespace in enumerate(tree[:-1]):
        expected = LONGEST if number < FULL_MAPS else None
        assert namespace["uid_map"] == expected and namespace["gid_map"] == expected, number
        assert namespace["isolated"] == (number in (0, FULL_MAPS)), number


def audit(key):
    check_tree(key)
    assert len(Client(key).call(200, "GET", f"{NAMESPACES}/extra/rejections")["rejections"]) == 100


# These are the two reads whose work grows with the data. Each takes longest just after a start, and
# beside others.
def audit_at_once(keys):
    with multiprocessing.Pool(len(keys)) as pool:
        pool.map(audit, keys)


def timed(step, argument):
    began = time.monotonic()
    step(argument)
    print(f"{step.__name__}: {time.monotonic() - began:.1f} s", flush=True)


def main():
    with Server() as server:
        host_key = add_host(HOST)
        auditor_keys = [new_auditor_key() for _ in range(AUDITORS)]
        timed(fill_tree, host_key)
        timed(change_isolation, host_key)
        timed(fill_history, host_key)
        timed(stall_histories, host_key)

        # Everything is really on the disk.
        timed(Server.restart, server)
        timed(audit_at_once, auditor_keys)
        server.stop()


if __name__ == "__main__":
    main()
