#!/usr/bin/env python3
"""Has one host take all the memory that it can, and expects everyone else to be served."""
from harness import Client, in_parallel, log_in, new_host_key, start, wait_until_ready

MEMORY = "256M"
LINE = {"inside": 0, "outside": 0, "length": 1}


def expect_db_is_served(key, name):
    db, path = Client(key), f"/hosts/db/namespaces/{name}"
    db.call(201, "POST", "/hosts/db/namespaces", {"name": name, "parent": "root"})
    assert db.call(422, "PUT", f"{path}/uid_map", {"lines": [LINE, LINE]})["recorded"]
    db.call(200, "PUT", f"{path}/uid_map", {"lines": [LINE]})


def fill_history(web, number):
    web.call(201, "POST", "/hosts/web/namespaces", {"name": f"bad-{number}", "parent": "root"})
    for _ in range(100):
        path = f"/hosts/web/namespaces/bad-{number}/uid_map"
        assert web.call(422, "PUT", path, {"lines": [LINE] * 1_500})["error"] == "too_many_lines"


def main():
    server = start(STET_MEMORY=MEMORY)
    try:
        wait_until_ready(server)
        operator = log_in()
        web_key, db_key = new_host_key(operator, "web"), new_host_key(operator, "db")

        # These lines would take 230 MB.
        in_parallel(web_key, range(64), fill_history)
        expect_db_is_served(db_key, "after-rejections")
    finally:
        server.kill()


if __name__ == "__main__":
    main()
