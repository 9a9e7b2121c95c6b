#!/usr/bin/env python3
"""Runs the built server with 1,000 cages of the largest size, and checks the depot's totals.
They're at 500 beaches of the longest name, each spelled two ways.
One cage then has as many stocktakes as it may."""
import datetime
import http.cookiejar
import json
import os
import re
import subprocess
import tempfile
import time
import urllib.error
import urllib.request

URL = os.environ["URL"]
PASSWORD = "a-password"
FARMERS, CAGES_EACH, FISH = 5, 200, 1_000_000
STOCKTAKES = 2_000


class Person:
    def __init__(self):
        cookies = urllib.request.HTTPCookieProcessor(http.cookiejar.CookieJar())
        self.opener = urllib.request.build_opener(cookies, urllib.request.ProxyHandler({}))

    def call(self, export, **arguments):
        headers = {"content-type": "application/json", "origin": URL}
        request = urllib.request.Request(f"{URL}/_calls/{export}", json.dumps(arguments).encode(), headers)
        with self.opener.open(request, timeout=60) as reply:
            return json.loads(reply.read() or "null")


def wait_for(log, pattern, count=1):
    """Returns the `count`th match in the server's log, which is also where its mail goes."""
    for _ in range(600):
        with open(log) as file:
            found = re.findall(pattern, file.read(), re.MULTILINE)
        if len(found) >= count:
            return found[count - 1]
        time.sleep(0.1)
    raise TimeoutError(f"the server never logged {pattern}")


def join(log, number):
    farmer = Person()
    details = {"name": f"Farmer {number}", "email": f"f{number}@example.com", "password": PASSWORD}
    farmer.call("account/join", code=None, **details)
    farmer.call("account/join", code=wait_for(log, r"mail: +(\w{4}-\w{4}-\w{4})$", number), **details)
    return farmer


def beach(number):
    return f"Ufuo wa M\u00e9ri {number}".ljust(40, "x")


def timed(staff, export, **arguments):
    start = time.monotonic()
    result = staff.call(export, **arguments)
    print(f"{export}: {(time.monotonic() - start) * 1000:.0f} ms")
    return result


def count_feed(farmer, cage_id):
    """Returns the refusal, if there is one. A form that's open at midnight is opened again."""
    entries = [{"pellet": size, "kg": "100000.0"} for size in ["1.0", "2.0", "3.0", "4.0", "4.5"]]
    today = farmer.call("feed/today")
    try:
        farmer.call("stocktakes/record", id=cage_id, opened_on=today, entries=entries)
    except urllib.error.HTTPError as refusal:
        return refusal.read().decode() if farmer.call("feed/today") == today else count_feed(farmer, cage_id)


def check(log):
    wait_for(log, "^ready")

    # A Monday that's over a week away, so that the date can change while this runs.
    today = datetime.date.today()
    monday = (today + datetime.timedelta(days=14 - today.weekday())).isoformat()
    for number in range(1, FARMERS + 1):
        farmer = join(log, number)
        for cage in range(CAGES_EACH):
            place, is_second = divmod((number - 1) * CAGES_EACH + cage, 2)
            typed = beach(place) if is_second else beach(place).lower()
            order = {"name": f"Cage {cage}", "beach": typed, "stocked_on": monday, "fish": FISH}
            cage_id = farmer.call("orders/place", order=order)

    staff = Person()
    staff.call("account/sign_in", email="admin@example.com", password=PASSWORD)
    cages = FARMERS * CAGES_EACH
    beaches = [beach(place) for place in range(cages // 2)]
    boat, listed = timed(staff, "boats/boat", day=monday), timed(staff, "depot/all_cages")
    assert len(boat["lines"]) == cages and len(listed) == cages
    assert {it["beach"] for it in boat["lines"]} == {it["beach"] for it in listed} == set(beaches)
    assert [it["beach"] for it in boat["by_beach"]] == beaches
    assert timed(staff, "orders/suggested_beaches") == beaches
    assert timed(farmer, "orders/suggested_beaches") == beaches[-CAGES_EACH // 2 :]

    # In its first week, a cage eats 7 days of 0.3 g for each fish, which is 84 sacks.
    first_boat = next(boat for boat in timed(staff, "depot/forecast")["boats"] if boat["cages"])
    assert [total["sacks"] for total in first_boat["sacks"]] == [84 * cages], first_boat
    assert all([total["sacks"] for total in it["sacks"]] == [84 * 2] for it in boat["by_beach"])

    # A new feed table makes the store's rules look at every cage. Sacks of 50 kg halve the count.
    table = staff.call("feed/to_edit")
    timed(staff, "feed/save", change={"was": table, "now": table | {"sack_kg": 50}})
    first_boat = next(boat for boat in staff.call("depot/forecast")["boats"] if boat["cages"])
    assert [total["sacks"] for total in first_boat["sacks"]] == [42 * cages], first_boat

    # Each finds the most that it may of every size, so that cage needs no sacks at first.
    for _ in range(STOCKTAKES):
        assert count_feed(farmer, cage_id) is None
    assert "any more stocktakes" in count_feed(farmer, cage_id)
    assert len(timed(staff, "stocktakes/of_cage", id=cage_id)) == STOCKTAKES
    assert len(timed(farmer, "cages/mine")) == CAGES_EACH
    assert len(timed(staff, "boats/boat", day=monday)["lines"]) == cages - 1


with tempfile.TemporaryDirectory() as folder:
    log = f"{folder}/log"
    settings = {
        "DATA": f"{folder}/data",
        "SMTP": "log",
        "ADMIN_EMAIL": "admin@example.com",
        "ADMIN_PASSWORD": PASSWORD,
    }
    with open(log, "w") as file:
        server = subprocess.Popen(
            [os.environ["PROGRAM"]], env=os.environ | settings, stdout=file, stderr=file
        )
    try:
        check(log)
    finally:
        server.terminate()
        server.wait()
