"""Starts and calls the built server, for the scripts in test/ and slow/.

A script runs in an empty folder, with the server's path in PROGRAM and a free port in PORT.
"""
import contextlib
import gzip
import http.client
import json
import multiprocessing
import os
import pathlib
import re
import socket
import subprocess
from concurrent.futures import ThreadPoolExecutor

CLIENTS = 32
LOGIN = {"name": "olga", "password": "correct horse battery"}
LINE = {"inside": 0, "outside": 0, "length": 1}


class Server:
    """Runs the server with these settings, for the length of a `with` block."""

    def __init__(self, **settings):
        operator = {"OPERATOR_NAME": LOGIN["name"], "OPERATOR_PASSWORD": LOGIN["password"]}
        self.environment = os.environ | operator | settings

    def __enter__(self):
        self.start()
        return self

    def __exit__(self, *_):
        self.kill()

    def start(self):
        with open("server.log", "a") as log:
            self.process = subprocess.Popen(
                [os.environ["PROGRAM"]], env=self.environment, stdout=subprocess.PIPE, stderr=log
            )
        assert self.process.stdout.readline(), "the server didn't start"

    def kill(self):
        self.process.kill()
        self.process.wait()

    def restart(self):
        self.kill()
        self.start()

    def stop(self):
        self.process.terminate()
        assert self.process.wait(30) == 0, "the server didn't stop cleanly"

    # The most that it has had resident since it started.
    def peak_mb(self):
        return self.status_mb("VmHWM")

    def print_memory(self, when):
        print(f"{when}: {self.status_mb('VmRSS')} MB, and at most {self.peak_mb()}", flush=True)

    def status_mb(self, field):
        status = pathlib.Path(f"/proc/{self.process.pid}/status").read_text()
        return int(re.search(rf"{field}:\s*(\d+) kB", status)[1]) * 1_024 // 1_000_000


class Client:
    def __init__(self, token=None):
        self.connection = http.client.HTTPConnection("127.0.0.1", os.environ["PORT"], timeout=120)
        self.headers = {"content-type": "application/json", "accept-encoding": "gzip"}
        if token:
            self.headers["authorization"] = f"Bearer {token}"

    def call(self, status, method, path, body=None):
        content = None if body is None else json.dumps(body, separators=(",", ":")).encode()
        self.connection.request(method, path, content, self.headers)
        reply = self.connection.getresponse()
        content = reply.read()
        assert reply.status == status, (method, path, reply.status, content[:200])
        if path.endswith("/tree"):
            assert reply.getheader("content-encoding") == "gzip"
            content = gzip.decompress(content)
        return json.loads(content) if content else None


# Sends a GET and reads nothing, on a connection for which the kernel buffers little. Closing the
# reply that's returned closes the connection.
def begin_get(key, path, times=1):
    with socket.socket() as connection:
        connection.settimeout(120)
        connection.setsockopt(socket.SOL_SOCKET, socket.SO_RCVBUF, 4_096)
        connection.setsockopt(socket.IPPROTO_TCP, socket.TCP_MAXSEG, 536)
        connection.connect(("127.0.0.1", int(os.environ["PORT"])))
        headers = f"host: localhost\r\nauthorization: Bearer {key}\r\n"
        connection.sendall(f"GET {path} HTTP/1.1\r\n{headers}\r\n".encode() * times)
        return http.client.HTTPResponse(connection)


# Waits for the headers of a reply from `begin_get`, and leaves its body unread.
def read_status(reply):
    reply.begin()
    return reply.status


# Returns what the pattern's group matches, so that a script tests the advice that users are given.
def from_readme(pattern):
    readme = pathlib.Path(__file__).resolve().parent.parent / "README.md"
    found = re.search(pattern, readme.read_text(encoding="utf-8"))
    assert found, f"README.md has nothing like {pattern}"
    return found[1]


def call_each(key, numbers, action):
    client = Client(key)
    for number in numbers:
        action(client, number)


# The clients are processes, since Python's threads would take turns.
def in_parallel(key, numbers, action):
    with multiprocessing.Pool(CLIENTS) as pool:
        pool.starmap(call_each, [(key, numbers[at::CLIENTS], action) for at in range(CLIENTS)])


# Gives threads for work that goes on until `done` is set, and sets it however the block ends.
@contextlib.contextmanager
def background(count, done):
    try:
        yield ThreadPoolExecutor(count)
    finally:
        done.set()


def log_in():
    return Client(Client().call(200, "POST", "/login", LOGIN)["token"])


def new_key(path):
    return log_in().call(201, "POST", path, {"label": "script"})["key"]


# Adds the host, and returns its key.
def add_host(name):
    log_in().call(201, "POST", "/hosts", {"name": name})
    return new_key(f"/hosts/{name}/keys")


def new_auditor_key():
    return new_key("/auditor-keys")


# Each of these lines maps one id to itself.
def single_ids(count):
    return [{"inside": i, "outside": i, "length": 1} for i in range(count)]


# The host "db" is the bystander, in the scripts where another host takes all that it can.
def expect_db_is_served(key, name):
    db, path = Client(key), f"/hosts/db/namespaces/{name}"
    db.call(201, "POST", "/hosts/db/namespaces", {"name": name, "parent": "root"})
    assert db.call(422, "PUT", f"{path}/uid_map", {"lines": [LINE, LINE]})["recorded"]
    db.call(200, "PUT", f"{path}/uid_map", {"lines": [LINE]})
