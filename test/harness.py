"""Starts and calls the built server, for the scripts beside this file.

The server's path is in PROGRAM, and its port in PORT.
"""
import gzip
import http.client
import json
import multiprocessing
import os
import pathlib
import re
import socket
import subprocess

CLIENTS = 32
LOGIN = {"name": "olga", "password": "correct horse battery"}


class Client:
    def __init__(self, token=None):
        self.connection = http.client.HTTPConnection("127.0.0.1", os.environ["PORT"], timeout=120)
        self.headers = {"content-type": "application/json", "accept-encoding": "gzip"}
        if token:
            self.headers["authorization"] = f"Bearer {token}"

    def call(self, status, method, path, body=None):
        content = None if body is None else json.dumps(body, separators=(",", ":")).encode()
        self.connection.request(method, path, content, self.headers)
        reply = self.connection.getresponse()
        content = reply.read()
        assert reply.status == status, (method, path, reply.status, content[:200])
        if path.endswith("/tree"):
            assert reply.getheader("content-encoding") == "gzip"
            content = gzip.decompress(content)
        return json.loads(content) if content else None


# Sends a GET and reads nothing, on a connection for which the kernel buffers little.
def begin_get(key, path, times=1):
    connection = socket.socket()
    connection.settimeout(120)
    connection.setsockopt(socket.SOL_SOCKET, socket.SO_RCVBUF, 4_096)
    connection.setsockopt(socket.IPPROTO_TCP, socket.TCP_MAXSEG, 536)
    connection.connect(("127.0.0.1", int(os.environ["PORT"])))
    headers = f"host: localhost\r\nauthorization: Bearer {key}\r\n"
    connection.sendall(f"GET {path} HTTP/1.1\r\n{headers}\r\n".encode() * times)
    return connection


def read_status(connection):
    with connection.makefile("rb", buffering=0) as reply:
        return int(reply.readline().split()[1])


# Returns what the pattern's group matches, so that a script tests the advice that users are given.
def from_readme(pattern):
    readme = pathlib.Path(__file__).resolve().parent.parent / "README.md"
    found = re.search(pattern, readme.read_text(encoding="utf-8"))
    assert found, f"README.md has nothing like {pattern}"
    return found[1]


def start(**settings):
    settings = {"OPERATOR_NAME": LOGIN["name"], "OPERATOR_PASSWORD": LOGIN["password"]} | settings
    with open("server.log", "a") as log:
        return subprocess.Popen(
            [os.environ["PROGRAM"]], env=os.environ | settings, stdout=subprocess.PIPE, stderr=log
        )


def wait_until_ready(server):
    assert server.stdout.readline(), "the server didn't start"


def call_each(key, numbers, action):
    client = Client(key)
    for number in numbers:
        action(client, number)


# The clients are processes, since Python's threads would take turns.
def in_parallel(key, numbers, action):
    with multiprocessing.Pool(CLIENTS) as pool:
        pool.starmap(call_each, [(key, numbers[at::CLIENTS], action) for at in range(CLIENTS)])


def log_in():
    return Client(Client().call(200, "POST", "/login", LOGIN)["token"])


def new_host_key(operator, host):
    operator.call(201, "POST", "/hosts", {"name": host})
    return operator.call(201, "POST", f"/hosts/{host}/keys", {"label": "host"})["key"]


def new_auditor_key(operator):
    return operator.call(201, "POST", "/auditor-keys", {"label": "audit"})["key"]
