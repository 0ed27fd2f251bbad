#!/usr/bin/env python3
"""Has a full host leave its tree and its largest history unread, and expects others to be served.

Run it as you would fullest.py.
"""
from fullest import fill_host, peak_mb
from crowding import expect_db_is_served
from harness import (
    Client, begin_get, log_in, new_auditor_key, new_host_key, read_status, start, wait_until_ready
)
from largest import HOST, MAX_NAMESPACES, NAMESPACES, name_of

MEMORY = "1G"
MAX_MB = 680
TREE = f"/hosts/{HOST}/tree"
HISTORY = f"{NAMESPACES}/{name_of(1)}/rejections"


def main():
    server = start(STET_MEMORY=MEMORY)
    try:
        wait_until_ready(server)
        operator = log_in()
        key, db_key = new_host_key(operator, HOST), new_host_key(operator, "db")
        auditor_key = new_auditor_key(operator)
        fill_host(key)

        downloads = [begin_get(key, TREE) for _ in range(4)]
        assert [read_status(download) for download in downloads] == [200] * 4
        print(f"with four downloads: {peak_mb(server)} MB")
        histories = [begin_get(key, HISTORY) for _ in range(100)]
        statuses = sorted(read_status(history) for history in histories)
        print(f"with the histories too: {peak_mb(server)} MB")
        assert peak_mb(server) <= MAX_MB
        assert statuses == [200] * 4 + [429] * 96, statuses

        assert len(Client(auditor_key).call(200, "GET", TREE)["namespaces"]) == MAX_NAMESPACES
        expect_db_is_served(db_key, "during-histories")
    finally:
        server.kill()


if __name__ == "__main__":
    main()
