#!/usr/bin/env python3
"""Expects each request that goes through 50,000 siblings of one line each to take under 100 ms.

Run it as test/harness.py says, on a quiet machine.
"""
import pathlib
import statistics
import sys
import time
from functools import partial

sys.path.insert(0, str(pathlib.Path(__file__).resolve().parent.parent / "test"))
from harness import Client, Server, add_host, in_parallel

SIBLINGS = 50_000
OTHERS = 49_000  # namespaces under another parent, which nearly fill the host
POOL = {"pool_start": 0, "pool_length": 2**31}


def line(outside, length, inside=0):
    return {"inside": inside, "outside": outside, "length": length}


GAPS = [line(11 * i + 10, 1, inside=i) for i in range(340)]


class PaddedHost:
    """A host whose names are padded to `width`, and whose siblings are under the isolated "pod"."""

    def __init__(self, width):
        self.width = width
        self.name = self.padded("host")
        self.path = f"/hosts/{self.name}/namespaces"

    def padded(self, name):
        return str(name).rjust(self.width, "x")

    def register(self, client, name, parent, isolated):
        body = {"name": self.padded(name), "parent": parent, "isolated": isolated}
        client.call(201, "POST", self.path, body)
        return f"{self.path}/{self.padded(name)}"

    # The ranges are in another order than the names, with a gap of one id after each.
    def add_sibling(self, client, number):
        path = self.register(client, number, self.padded("pod"), False)
        lines = [line(number * 7_919 % SIBLINGS * 11, 10)]
        for kind in ["uid_map", "gid_map"]:
            client.call(200, "PUT", f"{path}/{kind}", {"lines": lines})

    def add_other(self, client, number):
        self.register(client, f"other-{number}", "root", False)

    def add_isolated(self, client):
        return self.register(client, "new", self.padded("pod"), True)

    def add_running(self, client):
        path = self.register(client, "new", self.padded("pod"), False)
        for kind in ["uid_map", "gid_map"]:
            client.call(200, "PUT", f"{path}/{kind}", {"lines": GAPS})
        return path

    def time(self, client, title, status, method, route, body, add=add_isolated):
        seconds = []
        for _ in range(9):
            path = add(self, client)
            began = time.monotonic()
            reply = client.call(status, method, f"{path}/{route}", body)
            seconds.append(time.monotonic() - began)
            client.call(204, "DELETE", path)

        typical = statistics.median(seconds)
        print(f"  {title}: {typical * 1000:.0f} ms, at most {max(seconds) * 1000:.0f}", flush=True)
        assert typical < 0.1, title
        return reply

    def time_each_request(self, client):
        timed, end = partial(self.time, client), SIBLINGS * 11 - 1
        timed("accepted", 200, "PUT", "uid_map", {"lines": GAPS})
        reply = timed("rejected", 422, "PUT", "uid_map", {"lines": [line(end - 1, 5)]})
        assert reply["error"] == "shared_with_sibling" and reply["id"] == end - 1
        reply = timed("allocated", 200, "POST", "allocation", POOL | {"length": 2})
        assert reply["lines"] == [line(end, 2)]
        reply = timed("no room", 409, "POST", "allocation", POOL | {"length": 2**31})
        assert reply["error"] == "no_free_range"
        timed("isolated", 200, "PUT", "isolated", {"isolated": True}, add=PaddedHost.add_running)


def main():
    with Server():
        for host in [PaddedHost(width=12), PaddedHost(width=255)]:
            key = add_host(host.name)
            client = Client(key)
            pod = host.register(client, "pod", "root", True)
            client.call(200, "POST", f"{pod}/allocation", POOL | {"length": 2**31})
            for count, add in [(SIBLINGS, host.add_sibling), (OTHERS, host.add_other)]:
                in_parallel(key, range(count), add)
                print(f"names of {host.width} letters, after {add.__name__}:")
                host.time_each_request(Client(key))


if __name__ == "__main__":
    main()
