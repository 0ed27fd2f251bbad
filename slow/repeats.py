#!/usr/bin/env python3
"""Expects a host's key to get 429 once it has used 100,000 idempotency keys.

Run it as test/harness.py says.
"""
import pathlib
import sys

sys.path.insert(0, str(pathlib.Path(__file__).resolve().parent.parent / "test"))
from harness import Client, Server, add_host, in_parallel

PATH = "/hosts/web/namespaces"


def register_and_remove(client, number):
    client.headers["idempotency-key"] = f"the-registration-of-{number}"
    client.call(201, "POST", PATH, {"name": f"n{number}", "parent": "root"})
    client.headers["idempotency-key"] = f"the-removal-of-{number}"
    client.call(204, "DELETE", f"{PATH}/n{number}")


def main():
    with Server() as server:
        key = add_host("web")
        server.print_memory("before")
        in_parallel(key, range(50_000), register_and_remove)
        server.print_memory("after")

        web, pod = Client(key), {"name": "pod", "parent": "root"}
        web.headers["idempotency-key"] = "one-more-than-the-limit"
        web.call(429, "POST", PATH, pod)
        Client(key).call(201, "POST", PATH, pod)


if __name__ == "__main__":
    main()
