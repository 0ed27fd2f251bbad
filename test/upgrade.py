#!/usr/bin/env python3
"""Starts the built server on data from a build that accepted maps which are refused today.

old-data.tar.xz has the data folder that commit da8d388 wrote, and in shown.json, its replies for
web's tree and histories. web has the maps in OLD_MAPS, and db has 2,002 maps of 11 lines.
"""
import json
import pathlib
import tarfile

from harness import Client, log_in, start, wait_until_ready

OLD_MAPS = {
    "root": [(0, 0, 2**32)],
    "pod": [(0, 1_000, 1), (1, 100_000, 65_536)],
    "app": [(0, 0, 65_536)],  # This spans pod's lines.
    "all": [(0, 0, 2**32)],  # This has the reserved id.
    "wordy": [(i, 100_000 + i, 1) for i in range(324)],  # This takes 4,102 bytes.
}
LONG_MAP = [(i, i, 1) for i in range(11)]


class Host:
    def __init__(self, operator, name):
        key = operator.call(201, "POST", f"/hosts/{name}/keys", {"label": "new"})["key"]
        self.client, self.path = Client(key), f"/hosts/{name}/namespaces"

    def register(self, name, parent):
        self.client.call(201, "POST", self.path, {"name": name, "parent": parent})

    def propose(self, status, name, rows):
        lines = [dict(zip(["inside", "outside", "length"], row)) for row in rows]
        return self.client.call(status, "PUT", f"{self.path}/{name}/uid_map", {"lines": lines})

    def remove(self, name):
        self.client.call(204, "DELETE", f"{self.path}/{name}")


def check_old_maps(web):
    for name, rows in OLD_MAPS.items():
        web.propose(200, name, rows)

    web.register("job", "app")
    assert web.propose(422, "job", [(0, 0, 65_537)])["error"] == "not_in_parent"
    web.propose(200, "job", [(0, 0, 100)])

    web.register("some", "all")
    assert web.propose(422, "some", [(0, 2**32 - 1, 1)])["error"] == "outside_reserved"
    web.propose(200, "some", LONG_MAP)


def check_host_over_its_limit(db):
    tree = db.client.call(200, "GET", "/hosts/db/tree")["namespaces"]
    assert sum(len(row[kind]) == 11 for row in tree for kind in ["uid_map", "gid_map"]) == 2_002
    db.propose(200, "n0", LONG_MAP)
    db.register("short", "root")
    db.propose(200, "short", LONG_MAP[:10])

    db.register("long", "root")
    for name in ["n0", "n1"]:
        assert db.propose(409, "long", LONG_MAP)["error"] == "too_many_long_maps"
        db.remove(name)
    db.propose(200, "long", LONG_MAP)


def main():
    with tarfile.open(pathlib.Path(__file__).with_name("old-data.tar.xz")) as archive:
        archive.extractall()

    server = start()
    try:
        wait_until_ready(server)
        operator = log_in()
        for path, reply in json.loads(pathlib.Path("shown.json").read_text()).items():
            for namespace in reply.get("namespaces", []):
                namespace["isolated"] = False
            assert operator.call(200, "GET", path) == reply, path
        check_old_maps(Host(operator, "web"))
        check_host_over_its_limit(Host(operator, "db"))
    finally:
        server.kill()


if __name__ == "__main__":
    main()
