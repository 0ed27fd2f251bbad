#!/usr/bin/env python3
"""Has a full host leave its tree and its largest history unread, and expects others to be served.

The server has to stay within README.md's figure for that. Run it as test/harness.py says.
"""
import pathlib
import sys

sys.path.insert(0, str(pathlib.Path(__file__).resolve().parent.parent / "test"))
from full_host import HOST, LARGEST_HISTORY, MAX_NAMESPACES, TREE, fill_host
from harness import (
    Client, Server, add_host, begin_get, expect_db_is_served, from_readme, new_auditor_key,
    read_status,
)

MEMORY = "1G"
MAX_MB = int(from_readme(r"four histories open stays within\s+(\d+) MB"))


def main():
    with Server(STET_MEMORY=MEMORY) as server:
        key, db_key = add_host(HOST), add_host("db")
        auditor_key = new_auditor_key()
        fill_host(key)

        downloads = [begin_get(key, TREE) for _ in range(4)]
        assert [read_status(download) for download in downloads] == [200] * 4
        print(f"with four downloads: {server.peak_mb()} MB")
        histories = [begin_get(key, LARGEST_HISTORY) for _ in range(100)]
        statuses = sorted(read_status(history) for history in histories)
        print(f"with the histories too: {server.peak_mb()} MB")
        assert server.peak_mb() <= MAX_MB
        assert statuses == [200] * 4 + [429] * 96, statuses

        assert len(Client(auditor_key).call(200, "GET", TREE)["namespaces"]) == MAX_NAMESPACES
        expect_db_is_served(db_key, "during-histories")


if __name__ == "__main__":
    main()
