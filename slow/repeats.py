#!/usr/bin/env python3
"""Expects a host's key to get 429 once it has used 100,000 idempotency keys.

Run it as slow/fullest.py says.
"""
import pathlib
import sys

sys.path.insert(0, str(pathlib.Path(__file__).resolve().parent.parent / "test"))
from fullest import print_memory
from harness import Client, in_parallel, log_in, new_host_key, start, wait_until_ready

PATH = "/hosts/web/namespaces"


def register_and_remove(client, number):
    client.headers["idempotency-key"] = f"the-registration-of-{number}"
    client.call(201, "POST", PATH, {"name": f"n{number}", "parent": "root"})
    client.headers["idempotency-key"] = f"the-removal-of-{number}"
    client.call(204, "DELETE", f"{PATH}/n{number}")


def main():
    server = start()
    try:
        wait_until_ready(server)
        key = new_host_key(log_in(), "web")
        print_memory(server, "before:")
        in_parallel(key, range(50_000), register_and_remove)
        print_memory(server, "after:")

        web, pod = Client(key), {"name": "pod", "parent": "root"}
        web.headers["idempotency-key"] = "one-more-than-the-limit"
        web.call(429, "POST", PATH, pod)
        Client(key).call(201, "POST", PATH, pod)
    finally:
        server.kill()


if __name__ == "__main__":
    main()
