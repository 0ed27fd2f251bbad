#!/usr/bin/env python3
"""Has one host take all the memory that it can, and expects everyone else to be served."""
import time
from functools import partial

from full_host import name_of
from harness import (
    LINE, Client, Server, add_host, begin_get, expect_db_is_served, in_parallel, new_auditor_key,
    single_ids,
)

MEMORY = "256M"
MOST_LINES = {"lines": single_ids(340)}


def propose_bad_maps(web, number):
    web.call(201, "POST", "/hosts/web/namespaces", {"name": f"bad-{number}", "parent": "root"})
    for _ in range(100):
        path = f"/hosts/web/namespaces/bad-{number}/uid_map"
        assert web.call(422, "PUT", path, {"lines": [LINE] * 1_500})["error"] == "too_many_lines"


def grow_tree(host, client, number):
    name = name_of(number)
    client.call(201, "POST", f"/hosts/{host}/namespaces", {"name": name, "parent": "root"})

    # These make the document too large for a socket's buffers.
    if number < 500:
        client.call(200, "PUT", f"/hosts/{host}/namespaces/{name}/uid_map", MOST_LINES)


def propose_long_maps(status, web, number):
    web.call(201, "POST", "/hosts/web/namespaces", {"name": f"long-{number}", "parent": "root"})
    for kind in ["uid_map", "gid_map"]:
        web.call(status, "PUT", f"/hosts/web/namespaces/long-{number}/{kind}", MOST_LINES)


def main():
    with Server(STET_MEMORY=MEMORY):
        web_key, db_key = add_host("web"), add_host("db")
        auditor_key = new_auditor_key()
        in_parallel(web_key, range(4_000), partial(grow_tree, "web"))
        in_parallel(db_key, range(20_000), partial(grow_tree, "db"))

        # These downloads would hold over 300 MB.
        downloads = []
        for _ in range(200):
            downloads.append(begin_get(web_key, "/hosts/web/tree"))
            time.sleep(0.02)
        auditor = Client(auditor_key)
        assert len(auditor.call(200, "GET", "/hosts/db/tree")["namespaces"]) == 20_001
        assert len(auditor.call(200, "GET", "/hosts/web/tree")["namespaces"]) == 4_001
        expect_db_is_served(db_key, "during-downloads")
        for download in downloads:
            download.close()

        # These lines would take 230 MB.
        in_parallel(web_key, range(64), propose_bad_maps)
        expect_db_is_served(db_key, "after-rejections")

        # These maps would fill the memory by themselves. The host has room for 1,500 more.
        in_parallel(web_key, range(750), partial(propose_long_maps, 200))
        in_parallel(web_key, range(750, 10_145), partial(propose_long_maps, 409))
        expect_db_is_served(db_key, "after-long-maps")


if __name__ == "__main__":
    main()
