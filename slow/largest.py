#!/usr/bin/env python3
"""Fills the built server up to its quotas, and times the costliest requests.

Usage: slow/largest.py PROGRAM
"""
import http.client
import json
import socket
import subprocess
import sys
import tempfile
import time
from concurrent.futures import ThreadPoolExecutor

SHOWS, EPISODES_PER_SHOW, ANNOTATED, WRITERS = 20, 10_000, 20_000, 12


class Member:
    def __init__(self, port, name):
        self.port, self.headers = port, {"content-type": "application/json"}
        login = {"name": name, "password": "a long password"}
        self.headers["authorization"] = "Bearer " + self.call("POST", "/join", login)["token"]

    def connect(self):
        return http.client.HTTPConnection("127.0.0.1", self.port, timeout=90)

    def call(self, method, path, body=None, error=None, connection=None):
        connection = connection or self.connect()
        connection.request(method, path, None if body is None else json.dumps(body), self.headers)
        reply = json.loads(connection.getresponse().read() or "{}")
        assert reply.get("error") == error, (method, path, str(reply)[:300])
        return reply

    def call_all(self, calls):
        def send(share):
            connection = self.connect()
            return [self.call(*call, connection=connection) for call in calls[share::WRITERS]]

        with ThreadPoolExecutor(WRITERS) as pool:
            return [reply for replies in pool.map(send, range(WRITERS)) for reply in replies]

    def playlist(self, sources, steps=(), mix="in_order"):
        recipe = {"name": "Large", "sources": sources, "steps": steps, "mix": mix}
        return self.call("POST", "/playlists", recipe)["id"]

    def timed(self, label, path, error=None):
        began = time.monotonic()
        reply = self.call("GET", path, error=error)
        print(f"{time.monotonic() - began:6.2f} s  {label}", flush=True)
        return reply


def episode(number):
    return {
        "number": number,
        "title": "É" * 190 + str(number * 7919 % 10_000),
        "length_seconds": 600 + number * 37 % 3000,
        "published_at": "2020-01-01T00:00:00Z",
        "audio_url": "https://audio.example/" + "a" * 1900,
    }


def publish(pat, title, serial):
    """Returns a full show's episodes, with number 0 first."""
    show = pat.call("POST", "/shows", {"title": title, "serial": serial})["id"]
    path = f"/shows/{show}/episodes"
    added = pat.call_all([("POST", path, episode(n)) for n in range(EPISODES_PER_SHOW)])
    pat.call("POST", path, episode(EPISODES_PER_SHOW), error="conflict")
    return added


def fill(pat, ann):
    episodes = []
    for at in range(SHOWS):
        added = publish(pat, f"Show {at}", serial=at % 2 == 0)
        episodes += [reply["id"] for reply in added]
        ann.call("PUT", f"/me/following/{added[0]['show']}", {})

    fields = {"fields": {f"{n:040}": "É" * 100 for n in range(20)}}
    ann.call_all([("PUT", f"/me/fields/{id}", fields) for id in episodes[:ANNOTATED]])
    ann.call_all([("PUT", f"/me/progress/{id}", {"position_seconds": 9}) for id in episodes])
    return episodes


def measure(pat, ann, episodes):
    commute = ann.playlist(["following"], ["rotate_shows", {"cap": {"seconds": 2400}}])
    assert 0 < ann.timed("a commute", f"/playlists/{commute}/queue")["total_seconds"] <= 2400
    ann.timed("an explanation", f"/playlists/{commute}/explain/{episodes[-1]}")

    whole = ann.playlist(["following"] * 49, mix="take_turns")
    reply = ann.timed("the longest queue", f"/playlists/{whole}/queue?episodes=10000")
    assert len({item["id"] for item in reply["items"]}) == 10_000

    # Each source changes show at every episode, and every show has had a turn.
    firsts = episodes[::EPISODES_PER_SHOW]
    ann.call_all([("PUT", f"/me/progress/{id}", {"finished": True}) for id in firsts])
    rotation = ann.playlist(["following"], ["rotate_shows"])
    turns = ann.playlist([{"playlist": rotation}] * 47, mix="take_turns")
    ann.timed("47 rotations that take turns", f"/playlists/{turns}/queue")

    # Every cap tries a part of every episode, and finds each too short.
    picky = {"cap": {"seconds": 100, "min_part_seconds": 101}}
    tries = ann.playlist([{"playlist": ann.playlist(["following"], [picky])} for _ in range(24)])
    assert not ann.timed("24 caps that cut nothing", f"/playlists/{tries}/queue")["items"]

    # Each of 99 playlists adds a part to the last one's, and they then join the largest mix.
    chain, show = [], ann.call("GET", f"/episodes/{firsts[1]}")["show"]
    for at in range(99):
        number = {"field": "number", "op": "at_most", "value": at + 1}
        cap = {"cap": {"seconds": at + 1, "min_part_seconds": 1}}
        steps = [{"filter": {"all_of": [number]}}] + [cap] * 19
        chain = [{"playlist": ann.playlist(chain + [{"show": show}], steps)}]
    parts = ann.playlist(chain * 56 + ["following"] * 29, mix="take_turns")
    reply = ann.timed("99 parts in a large mix", f"/playlists/{parts}/queue")
    assert sum(item["play_seconds"] == 1 for item in reply["items"]) == 99
    path = f"/playlists/{parts}/explain/{reply['items'][0]['id']}"
    assert ann.timed("an explanation of a part", path)["cut_at"]["step_index"] == 1

    sorts = [{"sort": {"by": "title"}}, {"sort": {"by": "length_seconds"}}] * 10
    twice = ann.playlist([{"playlist": ann.playlist(["following"], sorts)}], sorts)
    ann.timed("40 sorts", f"/playlists/{twice}/queue")

    # The pick brings in the largest show there can be, on top of the 200,000 episodes.
    pick = publish(pat, "Unfollowed", serial=True)[0]["id"]
    path = f"/playlists/{twice}/queue?first={pick}&episodes=10000"
    reply = ann.timed("40 sorts and a pick", path)
    assert reply["items"][0]["id"] == pick and len(reply["items"]) == 10_000
    path = f"/playlists/{turns}/explain/{pick}?first={pick}"
    assert ann.timed("an explanation of a pick in 47 rotations", path)["index"] == 0

    absent = {"field": "title", "op": "contains", "value": "É" * 90 + "x"}
    searches = ann.playlist(["following"], [{"filter": {"none_of": [absent] * 20}}] * 2)
    ann.timed("40 searches", f"/playlists/{searches}/queue")

    # Every episode is tried against all the conditions at the mix, and only once.
    steps = ["rotate_shows"] * 3 + [{"filter": {"none_of": [absent] * 20}}, {"cap": {"seconds": 2400}}]
    sifted = ann.playlist(["following"] * 25, steps, mix="take_turns")
    ann.timed("25 sources and 3 rotations before 20 searches", f"/playlists/{sifted}/queue")

    caps = [{"cap": {"seconds": 600 - at, "min_part_seconds": 1}} for at in range(20)]
    cut = ann.playlist(["following"] * 48, caps, mix="take_turns")
    reply = ann.timed("48 sources before 20 caps that cut", f"/playlists/{cut}/queue")
    assert reply["total_seconds"] == 581

    endless = ann.playlist(["following"] * 100)
    ann.timed("too much work", f"/playlists/{endless}/queue", error="too_large")

    extra = pat.call("POST", "/shows", {"title": "Extra", "serial": False})["id"]
    pat.call("POST", f"/shows/{extra}/episodes", episode(1))
    wider = ann.playlist(["following", {"show": extra}])
    ann.timed("too many episodes", f"/playlists/{wider}/queue", error="too_large")

    pat.call("DELETE", "/me", {"password": "a long password"})
    deadline = time.monotonic() + 120
    while ann.call("GET", "/shows")["items"]:
        assert time.monotonic() < deadline, "the publisher's shows weren't deleted"
        time.sleep(0.5)


def main():
    with socket.socket() as probe:
        probe.bind(("127.0.0.1", 0))
        port = probe.getsockname()[1]

    with tempfile.TemporaryDirectory() as folder:
        settings = {"PORT": str(port), "DATA": folder + "/data"}
        server = subprocess.Popen(
            [sys.argv[1]], env=settings, stdout=subprocess.PIPE, stderr=subprocess.DEVNULL
        )
        try:
            server.stdout.readline()  # It prints a line once it's listening.
            pat, ann = Member(port, "pat"), Member(port, "ann")
            measure(pat, ann, fill(pat, ann))
        finally:
            server.kill()
            server.wait()


main()
