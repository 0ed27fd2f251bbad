#!/usr/bin/env python3
"""Starts the built server on data that older builds wrote.

Each archive has a data folder, and in shown.json, that build's replies for web's tree and histories.
- old-data.tar.xz is from commit da8d388, which accepted maps that are refused today. web has the
  maps in OLD_MAPS, and db has 2,002 maps of 11 lines.
- before-isolation.tar.xz is from commit 89df8f4. web's old1 and old2 have the same uid_map.
- fixed-isolation.tar.xz is from commit a2adf4a, which couldn't change `isolated`. web's old has
  0 100000 65536, and the isolated safe has 0 200000 65536.
- removed-operator.tar.xz is from commit 578bf43, which added Émile and removed them. It has no host.
"""
import json
import pathlib
import shutil
import tarfile

from harness import LOGIN, Client, Server, log_in, new_key

OLD_MAPS = {
    "root": [(0, 0, 2**32)],
    "pod": [(0, 1_000, 1), (1, 100_000, 65_536)],
    "app": [(0, 0, 65_536)],  # This spans pod's lines.
    "all": [(0, 0, 2**32)],  # This has the reserved id.
    "wordy": [(i, 100_000 + i, 1) for i in range(324)],  # This takes 4,102 bytes.
}
ELEVEN_ROWS = [(i, i, 1) for i in range(11)]


class Host:
    def __init__(self, name):
        self.client, self.path = Client(new_key(f"/hosts/{name}/keys")), f"/hosts/{name}/namespaces"

    def register(self, name, parent, **more):
        self.client.call(201, "POST", self.path, {"name": name, "parent": parent, **more})

    def propose(self, status, name, rows):
        lines = [dict(zip(["inside", "outside", "length"], row)) for row in rows]
        return self.client.call(status, "PUT", f"{self.path}/{name}/uid_map", {"lines": lines})

    def set_isolated(self, status, name, isolated):
        body = {"isolated": isolated}
        return self.client.call(status, "PUT", f"{self.path}/{name}/isolated", body)

    def remove(self, name):
        self.client.call(204, "DELETE", f"{self.path}/{name}")


def check_old_maps(web):
    for name, rows in OLD_MAPS.items():
        paths = ["/hosts/web/tree", f"{web.path}/{name}/rejections"]
        before = [web.client.call(200, "GET", path) for path in paths]
        web.propose(200, name, rows)
        web.propose(200, name, rows[::-1])
        assert [web.client.call(200, "GET", path) for path in paths] == before

    web.register("job", "app")
    assert web.propose(422, "job", [(0, 0, 65_537)])["error"] == "not_in_parent"
    web.propose(200, "job", [(0, 0, 100)])

    web.register("some", "all")
    assert web.propose(422, "some", [(0, 2**32 - 1, 1)])["error"] == "outside_reserved"
    web.propose(200, "some", ELEVEN_ROWS)


def check_host_over_its_limit(db):
    tree = db.client.call(200, "GET", "/hosts/db/tree")["namespaces"]
    assert sum(len(row[kind]) == 11 for row in tree for kind in ["uid_map", "gid_map"]) == 2_002
    db.propose(200, "n0", ELEVEN_ROWS)
    db.register("short", "root")
    db.propose(200, "short", ELEVEN_ROWS[:10])

    db.register("long", "root")
    for name in ["n0", "n1"]:
        assert db.propose(409, "long", ELEVEN_ROWS)["error"] == "too_many_long_maps"
        db.remove(name)
    db.propose(200, "long", ELEVEN_ROWS)


def check_refused_maps():
    check_old_maps(Host("web"))
    check_host_over_its_limit(Host("db"))


def check_shared_maps():
    web = Host("web")
    web.register("new", "root", isolated=True)
    clash = web.propose(422, "new", [(0, 100_000, 10)])
    assert clash["error"] == "shared_with_sibling"
    assert (clash["line"], clash["id"], clash["sibling"]) == (1, 100_000, "old1")

    wanted = {"length": 65_536, "pool_start": 100_000, "pool_length": 1_000_000}
    reply = web.client.call(200, "POST", f"{web.path}/new/allocation", wanted)
    assert reply["lines"] == [{"inside": 0, "outside": 165_536, "length": 65_536}]

    assert web.set_isolated(409, "old1", True)["error"] == "shared_with_sibling"


def check_changed_isolation():
    web = Host("web")
    assert web.set_isolated(200, "old", True)["isolated"]
    assert not web.set_isolated(200, "safe", False)["isolated"]

    web.register("c", "root")
    clash = web.propose(422, "c", [(0, 100_000, 1)])
    assert clash["error"] == "shared_with_sibling"
    assert (clash["line"], clash["id"], clash["sibling"]) == (1, 100_000, "old")
    web.propose(200, "c", [(0, 200_000, 1)])


def unpack(archive_name):
    shutil.rmtree("data", ignore_errors=True)
    with tarfile.open(pathlib.Path(__file__).with_name(archive_name)) as archive:
        archive.extractall()


# This is README.md's advice for an operator whom an older build removed.
def bar_removed_operator():
    unpack("removed-operator.tar.xz")
    for added, removed in [("Émile", ""), ("émile", "émile"), ("E\u0301mile", "")]:
        with Server(OPERATOR_NAME=added, REMOVE_OPERATOR=removed):
            Client().call(401, "POST", "/login", LOGIN | {"name": "Émile"})


def start_on(archive_name, check):
    unpack(archive_name)
    with Server():
        operator = log_in()
        for path, reply in json.loads(pathlib.Path("shown.json").read_text()).items():
            for namespace in reply.get("namespaces", []):
                namespace.setdefault("isolated", False)
            assert operator.call(200, "GET", path) == reply, path
        check()


def main():
    start_on("old-data.tar.xz", check_refused_maps)
    start_on("before-isolation.tar.xz", check_shared_maps)
    start_on("fixed-isolation.tar.xz", check_changed_isolation)
    bar_removed_operator()


if __name__ == "__main__":
    main()
