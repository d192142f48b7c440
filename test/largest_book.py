#!/usr/bin/env python3
"""Fills the longest allowed book on the built server, and checks each forecast against a plain
model that uses exact fractions."""
import json
import math
import os
import random
import subprocess
import time
import urllib.error
import urllib.request
import uuid
from concurrent.futures import ThreadPoolExecutor
from fractions import Fraction
from itertools import accumulate
from statistics import median

URL = os.environ["URL"].rstrip("/")
ADMIN = {"ADMIN_EMAIL": "admin@example.com", "ADMIN_PASSWORD": "a-long-password"}
CHAPTERS, CHILDREN = 200, 16
SKIPPED = None

browser = urllib.request.build_opener(
    urllib.request.ProxyHandler({}), urllib.request.HTTPCookieProcessor()
)


def call(export, **arguments):
    headers = {"Content-Type": "application/json", "Origin": URL, "Idempotency-Key": uuid.uuid4().hex}
    request = urllib.request.Request(f"{URL}/_calls/{export}", json.dumps(arguments).encode(), headers)
    with browser.open(request, timeout=60) as reply:
        return json.load(reply)


def wait_for_server():
    for _ in range(300):
        try:
            return browser.open(f"{URL}/healthz", timeout=5).close()
        except OSError:
            time.sleep(0.1)
    raise TimeoutError("The server didn't start.")


def add_child(book, label, log):
    child_id = call("children/add", label=label)
    call("climbs/start", child_id=child_id, book_id=book["id"], weekdays=["monday", "friday"])
    for chapter, days in zip(book["chapters"], log):
        seen = {"child_id": child_id, "book_id": book["id"], "chapter_id": chapter["id"]}
        if days is SKIPPED:
            call("reports/skip", seen=seen)
        else:
            call("reports/finish", seen=seen, days=days)
    return child_id


def set_days_so_far(book, child_id, chapter, days):
    ids = {"child_id": child_id, "book_id": book["id"], "chapter_id": book["chapters"][chapter]["id"]}
    call("climbs/set_days_so_far", **ids, change={"was": None, "now": days})


def check_refused(book, child_id, days):
    try:
        set_days_so_far(book, child_id, 0, days)
    except urllib.error.HTTPError as refusal:
        assert refusal.code == 400, f"{days} days so far got {refusal.code}."
    else:
        raise AssertionError(f"{days} days so far were accepted.")


def expected_days_through(own, others, so_far):
    """The study days until each unreported chapter ends."""
    medians = {}
    for chapter in range(CHAPTERS):
        reported = [log[chapter] for log in others if chapter < len(log)]
        finished = [Fraction(days) for days in reported if days is not SKIPPED]
        if finished:
            medians[chapter] = median(finished)

    shared = [chapter for chapter, days in enumerate(own) if days is not SKIPPED and chapter in medians]
    pace = sum(own[it] for it in shared) / sum(medians[it] for it in shared) if shared else 1
    guess = Fraction(math.floor(10 * median(medians.values())), 10)
    left = [max(0, pace * medians.get(it, guess) - so_far.get(it, 0)) for it in range(len(own), CHAPTERS)]
    return [max(1, math.ceil(total)) for total in accumulate(left)]


def compare_with_model(book, ids, logs, so_far):
    for child, child_id in enumerate(ids):
        progress = call("progress/one", child_id=child_id, book_id=book["id"])
        ends = expected_days_through(logs[child], logs[:child] + logs[child + 1:], so_far[child])
        found, expected = progress["days_left"], ends[-1]
        assert found == expected, f"Child {child} needs {expected} days, but was told {found}."
        ahead = progress["stages"][len(logs[child]):]
        assert [it["estimate"]["days_through"] for it in ahead] == ends, f"Child {child}'s chapters end wrongly."


def check_forecasts():
    call("account/sign_in", email=ADMIN["ADMIN_EMAIL"], password=ADMIN["ADMIN_PASSWORD"])
    details = {"title": "é" * 120, "subject": "math", "edition": "é" * 80}
    book_id = call("catalog/add_book", details=details, contents=("é" * 120 + "\n") * CHAPTERS)
    book = call("books/one", id=book_id)

    # The first child hasn't begun, and nobody has reached the last chapters.
    draw = random.Random(1)
    choices = [SKIPPED, SKIPPED, 365, *range(1, 15)]
    logs = [draw.choices(choices, k=12 * child) for child in range(CHILDREN)]
    with ThreadPoolExecutor(8) as pool:
        ids = list(pool.map(lambda child: add_child(book, f"Child {child}", logs[child]), range(CHILDREN)))

    # The most breaks that a family can have, none of which moves a forecast's days.
    years = range(2000, 2100)
    for year in reversed(years):
        call("breaks/add", details={"name": "é" * 40, "first_day": f"{year}-06-01", "last_day": f"{year}-08-31"})
    assert [it["details"]["first_day"] for it in call("breaks/list")] == [f"{year}-06-01" for year in years]

    compare_with_model(book, ids, logs, [{}] * CHILDREN)
    for days in [0, 366, 1.5]:
        check_refused(book, ids[0], days)

    # The first child has run over in every chapter, and the others have begun a few.
    so_far = [dict.fromkeys(range(CHAPTERS), 365)] + [
        {it: draw.randint(1, 20) for it in draw.sample(range(len(log), CHAPTERS), 15)} for log in logs[1:]
    ]
    for child_id, begun in zip(ids, so_far):
        for chapter, days in begun.items():
            set_days_so_far(book, child_id, chapter, days)
    compare_with_model(book, ids, logs, so_far)


server = subprocess.Popen([os.environ["PROGRAM"]], env=os.environ | ADMIN, stderr=subprocess.DEVNULL)
try:
    wait_for_server()
    check_forecasts()
finally:
    server.terminate()
    server.wait()
