#!/usr/bin/env python3
"""Deploys the server as README.md advises, and logs in while a stranger guesses the password."""
import json
import threading

from harness import LOGIN, Client, Server, background, from_readme

SETTINGS = dict(pair.split("=") for pair in from_readme(r"(HOSTS=.*) tmp/main").split())
GUESSERS = 8

was_limited, done = threading.Event(), threading.Event()


def forwarded_for(address):
    client = Client()
    client.headers |= {"host": SETTINGS["HOSTS"], "x-forwarded-for": address}
    return client


def guess():
    stranger, body = forwarded_for("203.0.113.9"), json.dumps(LOGIN | {"password": "a wrong guess"})
    while not done.is_set():
        stranger.connection.request("POST", "/login", body, stranger.headers)
        reply = stranger.connection.getresponse()
        reply.read()
        if reply.status == 429:
            was_limited.set()
        done.wait(0.01)


def main():
    with Server(**SETTINGS), background(GUESSERS, done) as threads:
        guessers = [threads.submit(guess) for _ in range(GUESSERS)]
        assert was_limited.wait(60), "the stranger never got 429"
        for _ in range(10):
            forwarded_for("198.51.100.7").call(200, "POST", "/login", LOGIN)
        assert all(guesser.running() for guesser in guessers)


if __name__ == "__main__":
    main()
