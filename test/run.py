#!/usr/bin/env python3
"""Runs the built server on real sockets and files, with the largest reader that the limits allow.

It starts in an empty folder, with the program's path in PROGRAM and a free port in PORT.
"""
import datetime
import http.client
import json
import os
import subprocess
import time
from concurrent.futures import ThreadPoolExecutor

LOGIN = {"name": "admin", "password": "a long password"}


def start():
    settings = dict(os.environ, ADMIN_NAME=LOGIN["name"], ADMIN_PASSWORD=LOGIN["password"])
    log = open("server.log", "a")
    server = subprocess.Popen(
        [os.environ["PROGRAM"]], env=settings, stdout=subprocess.PIPE, stderr=log
    )
    assert server.stdout.readline(), "the server didn't start"
    return server


def send(token, method, path, body=None):
    headers = {"content-type": "application/json"}
    if token:
        headers["authorization"] = f"Bearer {token}"
    connection = http.client.HTTPConnection("127.0.0.1", int(os.environ["PORT"]), timeout=60)
    connection.request(method, path, None if body is None else json.dumps(body), headers)
    reply = connection.getresponse()
    text = reply.read()
    connection.close()
    return reply.status, text


def call(token, method, path, body=None):
    status, text = send(token, method, path, body)
    assert status < 300, (method, path, status, text[:300])
    return json.loads(text) if text else None


def timed(label, *request):
    began = time.monotonic()
    reply = call(*request)
    print(f"{label}: {(time.monotonic() - began) * 1000:.0f} ms")
    return reply


def together(action, items):
    with ThreadPoolExecutor(16) as pool:
        return list(pool.map(action, items))


def longest_id(word, number):
    return f"{word}-{number}".rjust(64, "x")


def longest_name(number):
    return f"{number:04}" + "Å" * 148


def recordings(count):
    return [
        {"id": longest_id("r", i), "narrator": longest_name(i), "bytes": 1000, "seconds": 36000}
        for i in range(count)
    ]


def fill_catalog(admin, begun, wished, newspapers):
    plain = {"name": "A book", "recordings": recordings(1)}
    together(lambda title: call(admin, "PUT", f"/books/{title}", plain), begun)
    large = {"name": longest_name(0), "recordings": recordings(20)}
    together(lambda title: call(admin, "PUT", f"/books/{title}", large), wished)
    today = datetime.datetime.now(datetime.timezone.utc).date().isoformat()
    for i, newspaper in enumerate(newspapers):
        issue = {"newspaper": newspaper, "date": today}
        call(admin, "PUT", f"/issues/issue-{i}", dict(large, issue=issue))


def give_player(admin, reader):
    return call(admin, "POST", f"{reader}/player", {"serial": "P1"})["key"]


def check_in(player, label, sequence, titles, free_bytes=10**15, **fields):
    download = {"recording": longest_id("r", 0), "position": 60, **fields}
    downloads = [dict(download, title=title) for title in titles]
    report = {"sequence": sequence, "free_bytes": free_bytes, "downloads": downloads}
    return timed(label, player, "POST", "/check-ins", report)


def a_second_hand_player(admin, reader, begun, wished):
    player = give_player(admin, reader)
    for sequence in range(2):
        titles = begun[:1000] + wished
        orders = check_in(player, "second-hand", sequence, titles, position=36000, finished=True)
        assert [bookmark["position"] for bookmark in orders["resume"]] == [60] * 1000
        assert orders["remove"] == []
    assert len(timed("wishes", admin, "GET", f"{reader}/wishes")["wishes"]) == 1000


def a_player_full_of_back_issues(admin, reader, newspaper):
    def add_issues(word, days_ago, recorded):
        date = datetime.datetime.now(datetime.timezone.utc).date() - datetime.timedelta(days_ago)
        issue = {"newspaper": newspaper, "date": date.isoformat()}
        body = {"name": "A paper", "issue": issue, "recordings": recorded}
        titles = [longest_id(word, i) for i in range(2000)]
        together(lambda title: call(admin, "PUT", f"/issues/{title}", body), titles)
        return titles

    issues = add_issues("back", 2, recordings(1))
    add_issues("unrecorded", 1, [])  # These mustn't be searched once for each back issue.

    # They all have to go, to make room for a thousand begun books.
    orders = check_in(give_player(admin, reader), "back issues", 0, issues, position=0)
    assert [bookmark["title"] for bookmark in orders["remove"]] == sorted(issues)


def a_reader_who_skips_every_wish(admin, reader, begun):
    wished = [wish["title"] for wish in call(admin, "GET", f"{reader}/wishes")["wishes"]]
    player = give_player(admin, reader)
    check_in(player, "replacement", 0, [])
    check_in(player, "room for a place", 1, begun[-1:], position=36000, finished=True)
    check_in(player, "every wish", 2, begun[:1000] + wished, position=0)
    check_in(player, "the last is begun", 3, wished[-1:])
    check_in(player, "the rest are skipped", 4, begun[:1000] + wished, position=0)
    books = timed("stalled", player, "GET", f"{reader}/stalled")["books"]
    assert [book["title"] for book in books] == sorted(wished[:-1])


def a_player_full_of_unwanted_books(admin, others):
    """Each wish is an edition of the last volume, and follows all the unwanted ones."""

    def add_volumes(word, numbers, size):
        titles = [longest_id(word, i) for i in range(len(numbers))]
        body = {"name": "A volume", "recordings": [dict(recordings(1)[0], bytes=size)]}
        volumes = [{"series": longest_id("series", 0), "number": number} for number in numbers]
        together(
            lambda each: call(admin, "PUT", f"/books/{each[0]}", dict(body, volume=each[1])),
            zip(titles, volumes),
        )
        return titles

    earlier = add_volumes("earlier", range(1, 999), 2000)
    too_large = add_volumes("large", [999] * 999, len(others) * 1000 + 1)
    fitting = add_volumes("fitting", [999], len(others) * 1000)
    reader = "/readers/" + call(admin, "POST", "/readers", {"name": "Bertil"})["id"]
    for title in too_large + fitting:
        call(admin, "PUT", f"{reader}/wishes/{title}", {})
    player = give_player(admin, reader)
    orders = check_in(player, "unwanted", 0, earlier + others, free_bytes=0, position=0)
    assert [bookmark["title"] for bookmark in orders["remove"]] == sorted(others)
    orders = check_in(player, "room is made", 1, earlier, free_bytes=len(others) * 1000, position=0)
    assert [fetch["title"] for fetch in orders["fetch"]] == fitting and orders["remove"] == []

    # The earlier volumes are the largest, but they stay for the one that has arrived.
    call(admin, "PATCH", f"{reader}/marks/{others[0]}", {"storage": "keep"})
    titles = earlier + fitting + others[1:]
    orders = check_in(player, "volumes are held", 2, titles, free_bytes=0, position=0)
    assert [bookmark["title"] for bookmark in orders["remove"]] == sorted(others[1:])
    titles = earlier + too_large + fitting
    orders = check_in(player, "every edition holds them", 3, titles, free_bytes=0, position=0)
    assert not orders["check_in_again"]
    call(admin, "DELETE", reader)


def a_reader_who_hears_every_wish_twice(admin, titles):
    reader = "/readers/" + call(admin, "POST", "/readers", {"name": "Cecilia"})["id"]
    player = give_player(admin, reader)
    for hearing in range(2):
        together(lambda title: call(admin, "PUT", f"{reader}/wishes/{title}", {}), titles[-1000:])
        check_in(player, "no bookmarks", 2 * hearing, titles, position=0)
        check_in(player, "heard through", 2 * hearing + 1, titles, position=36000, finished=True)
        assert call(admin, "GET", f"{reader}/wishes")["wishes"] == []
    call(admin, "DELETE", reader)


def a_player_gone_wrong(player, reader):
    """Each of these saves over a megabyte, so most have to be refused."""
    began = time.monotonic()
    statuses = together(lambda _: send(player, "DELETE", f"{reader}/wishes/none")[0], range(600))
    allowed = (2000 + time.monotonic() - began) / 11  # for 10,000 places and 1,000 wishes
    assert set(statuses) == {204, 429} and statuses.count(204) <= allowed, statuses.count(204)


def a_night_of_small_readers(admin, title):
    def first_night(number):
        reader = "/readers/" + call(admin, "POST", "/readers", {"name": f"Reader {number}"})["id"]
        call(admin, "PUT", f"{reader}/wishes/{title}", {})
        report = {"sequence": 1, "free_bytes": 1000, "downloads": []}
        orders = call(give_player(admin, reader), "POST", "/check-ins", report)
        assert [fetch["title"] for fetch in orders["fetch"]] == [title]

    together(first_night, range(250))
    listed, cursor = set(), ""
    while cursor is not None:
        page = timed("running low", admin, "GET", f"/running-low?days=365&from={cursor}")
        listed.update(reader["id"] for reader in page["readers"])
        cursor = page.get("next")
    assert len(listed) == 251, len(listed)


server = start()
try:
    admin = call(None, "POST", "/login", LOGIN)["token"]
    begun = [longest_id("begun", i) for i in range(10_000)]
    wished = [longest_id("wished", i) for i in range(1000)]
    newspapers = [longest_id("paper", i) for i in range(20)]
    fill_catalog(admin, begun, wished, newspapers)

    reader = "/readers/" + call(admin, "POST", "/readers", {"name": "Astrid"})["id"]
    preferences = {
        "preferred_narrators": [longest_name(i) for i in range(68, 18, -1)],
        "avoided_narrators": [longest_name(i) for i in range(100, 150)],
        "newspapers": newspapers,
    }
    call(admin, "PUT", f"{reader}/preferences", preferences)
    together(lambda title: call(admin, "PUT", f"{reader}/wishes/{title}", {}), wished)
    player = give_player(admin, reader)
    orders = check_in(player, "empty player", 0, [])
    assert [fetch["recording"] for fetch in orders["fetch"]] == [longest_id("r", 19)] * 23
    assert len(timed("wishes", admin, "GET", f"{reader}/wishes")["wishes"]) == 1000

    for i in range(5):
        orders = check_in(player, "full player", i + 1, begun[i * 2000 : (i + 1) * 2000])
        assert orders["remove"] == []

    # The places are really on the disk.
    server.kill()
    server.wait()
    server = start()
    assert len(timed("reader", admin, "GET", reader)["titles"]) == 10_000
    a_second_hand_player(admin, reader, begun, wished)
    a_player_full_of_back_issues(admin, reader, newspapers[0])
    a_reader_who_skips_every_wish(admin, reader, begun)
    a_player_full_of_unwanted_books(admin, begun[:1002])
    a_reader_who_hears_every_wish_twice(admin, begun[:2000])
    player = give_player(admin, reader)
    orders = check_in(player, "replacement", 0, [])
    assert [fetch["position"] for fetch in orders["fetch"]] == [60] * 1000
    a_player_gone_wrong(player, reader)

    a_night_of_small_readers(admin, begun[0])
    server.terminate()
    assert server.wait(10) == 0, "the server didn't stop cleanly"
finally:
    server.kill()
