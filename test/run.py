#!/usr/bin/env python3
# Fills one landlord's quota on the built server with a made-up queue whose pace is known, kills the
# server, and compares its answers with plain ones that are worked out here.
import http.client
import json
import multiprocessing
import os
import random
import socket
import subprocess
import time
from collections import defaultdict
from datetime import date, timedelta
from urllib.parse import urlencode

PORT = int(os.environ["PORT"])
QUOTA = 50_000
PACE = 0.6  # days that the winning date moves in a day
PASSWORD = "a long password"
DISTRICTS = ["Farsta", "Kista", "Södermalm", "Vällingby"] + [f"Suburb {n}" for n in range(16)]


def start():
    settings = {**os.environ, "ADMIN_NAME": "boss", "ADMIN_PASSWORD": PASSWORD}
    server = subprocess.Popen([os.environ["PROGRAM"]], env=settings, stderr=open("server.log", "a"))
    while server.poll() is None:
        try:
            socket.create_connection(("127.0.0.1", PORT)).close()
            return server
        except ConnectionRefusedError:
            time.sleep(0.05)
    raise AssertionError("the server didn't start")


class Client:
    def __init__(self, token=None):
        self.connection = http.client.HTTPConnection("127.0.0.1", PORT, timeout=60)
        self.headers = {"Content-Type": "application/json"}
        if token:
            self.headers["Authorization"] = f"Bearer {token}"

    def call(self, method, path, body=None, status=200):
        self.connection.request(method, path, body and json.dumps(body, default=str), self.headers)
        response = self.connection.getresponse()
        text = response.read()
        assert response.status == status, (method, path, response.status, text)
        return json.loads(text) if text else None

    def get(self, path):
        began = time.monotonic()
        reply = self.call("GET", path)
        print(f"{1000 * (time.monotonic() - began):5.0f} ms  {path[:70]}")
        return reply


def token_from(path, name):
    return Client().call("POST", path, {"name": name, "password": PASSWORD})["token"]


def days(count):
    return timedelta(days=round(count))


def made_up_rental(rng, today):
    ago = rng.randrange(1_050)
    rooms = rng.choice([1, 1.5, 2, 3, 4])
    return {
        "district": rng.choice(DISTRICTS),
        "rent": rng.randrange(400, 2_000) * 10,
        "rooms": rooms,
        "area": round(rooms * 22) + rng.randrange(15),
        "restrictions": rng.choice([{}] * 8 + [{"students_only": True}, {"min_age": 65}]),
        "rented_on": today - days(ago),
        "winner_joined_on": today - days(4_000 + ago * PACE + rng.gauss(0, 700)),
    }


def post_part(token, numbered, status):
    client = Client(token)
    for number, rental in numbered:
        client.call("PUT", f"/rentals/{number}", rental, status)


# Threads would take twice as long, since they'd wait for each other and not for the server.
def post_numbered(token, numbered, status):
    with multiprocessing.get_context("fork").Pool(32) as pool:
        pool.starmap(post_part, [(token, numbered[part::32], status) for part in range(32)])


def post_rentals(token, rentals, status):
    post_numbered(token, list(enumerate(rentals)), status)


def check_answers(client, rentals, today, joined):
    ordinary = [home for home in rentals if not home["restrictions"]]
    waits = sorted((home["rented_on"] - home["winner_joined_on"]).days for home in ordinary)
    summary = client.get("/waits")
    assert summary["rentals"] == len(waits), summary
    assert summary["rentals_restricted"] == len(rentals) - len(ordinary), summary
    assert summary["waits"]["median"]["days"] == waits[(len(waits) - 1) // 2], summary

    pace = client.get("/pace")["days_per_year"]
    assert pace["slowest"] <= PACE * 365 <= pace["fastest"], pace

    won = [home for home in ordinary if joined < home["winner_joined_on"]]
    assert client.get("/me/homes?limit=200")["could_have_won"] == len(won)

    remaining = client.get("/me/forecast")["remaining"]
    truth = (joined - (today - days(4_000))).days / PACE
    assert remaining["at_least"]["days"] <= truth <= remaining["at_most"]["days"], remaining

    rents = sorted(home["rent"] for home in won if home["rent"] > 5_000)
    offer = client.get("/me/compromise?max_rent=5000")["smallest"]
    assert offer["change"] == {"max_rent": rents[0]}, offer
    assert offer["more_homes"] == rents.count(rents[0]), offer

    # A long list of districts is no harder than a short one.
    elsewhere = "&".join(f"district={number}" for number in range(500))
    assert client.get(f"/me/compromise?{elsewhere}")["smallest"]["price"] == 1_000


# A forecast is worked out again for each age limit that the applicant would pass.
def check_many_age_limits(landlord, client, rentals, today):
    client.call("PUT", "/me/details", {"joined_on": today, "born_on": today}, 204)
    before = client.get("/me/forecast")
    limits = range(before["remaining"]["at_least"]["days"] // 366)
    spare = [number for number, home in enumerate(rentals) if home["restrictions"]]
    for age, number in zip(limits, spare):
        youth_home = {**rentals[number], "restrictions": {"max_age": age}}
        landlord.call("PUT", f"/rentals/{number}", youth_home)

    assert len(limits) >= 10, before
    assert client.get("/me/forecast") == {**before, "rentals_outgrown": len(limits)}

    # The furthest ready_on takes them past all of these, which mustn't cost a forecast each.
    for age, number in zip(range(99), spare):
        youth_home = {**rentals[number], "restrictions": {"max_age": age}}
        landlord.call("PUT", f"/rentals/{number}", youth_home)

    ready_on = str(today + days(36_500))
    late = get_within_a_second(client, f"/me/forecast?ready_on={ready_on}")
    assert late["remaining"]["earliest"] == late["remaining"]["latest"] == ready_on, late
    assert {**late, "remaining": None} == {**before, "remaining": None, "rentals_outgrown": 99}


# The most work that a forecast can take: every age limit is tried, and none gives a range.
def check_standstill_with_every_age_limit(landlord, client, rentals, today):
    latest = [n for n, home in enumerate(rentals) if (today - home["rented_on"]).days < 91]
    changed = {n: {**rentals[n], "winner_joined_on": today - days(6_000)} for n in latest}
    for age, number in zip(range(151), latest):
        changed[number]["restrictions"] = {"max_age": age}

    post_numbered(landlord, list(changed.items()), 200)
    details = {"joined_on": today, "born_on": today, "is_student": True}
    client.call("PUT", "/me/details", details, 204)
    homes = [changed.get(number, home) for number, home in enumerate(rentals)]
    open_today = sum("min_age" not in home["restrictions"] for home in homes)
    forecast = client.get("/me/forecast")
    assert forecast["standing"] == "not_catching_up", forecast
    assert (forecast["rentals"], forecast["rentals_outgrown"]) == (open_today, 0), forecast


# The quickest of three calls counts, since the machine may be busy with something else.
def get_within_a_second(client, path):
    for _ in range(3):
        began = time.monotonic()
        reply = client.get(path)
        if time.monotonic() - began < 1:
            return reply
    raise AssertionError(f"{path} took over a second")


def check_options(client, rentals, today, joined, has_ranges, ready_on=""):
    details = {"joined_on": joined, "born_on": today - days(25 * 365), "is_student": True}
    client.call("PUT", "/me/details", details, 204)
    queues = defaultdict(list)
    for home in rentals:
        if "min_age" not in home["restrictions"]:
            kind = "student" if home["restrictions"] else "ordinary"
            queues[home["district"].lower(), kind].append(home)

    reply = get_within_a_second(client, f"/me/options?limit=200&ready_on={ready_on}")
    rows = reply["options"]
    assert reply["queues"] == len(queues) and len(rows) == min(len(queues), 200)
    for row in rows:
        query = urlencode({"district": row["district"], "kind": row["kind"], "ready_on": ready_on})
        assert row["forecast"] == client.call("GET", f"/me/forecast?{query}"), row
        homes = queues[row["district"], row["kind"]]
        recent = [home for home in homes if (today - home["rented_on"]).days < 365]
        won = [home for home in recent if joined < home["winner_joined_on"]]
        assert row["last_year"] == {"rentals": len(recent), "could_have_won": len(won)}, row

    ranged = [{**row, "days_saved": None} for row in rows if row["forecast"]["remaining"]]
    assert all(row["forecast"]["remaining"]["earliest"] >= str(ready_on) for row in ranged)
    path = f"/me/options?district=nowhere&ready_on={ready_on}"
    elsewhere = get_within_a_second(client, path)["elsewhere"]
    assert elsewhere == ranged[:3] and len(elsewhere) == (3 if has_ranges else 0), elsewhere


def check_empty_authorization():
    client = Client()
    client.headers["Authorization"] = ""
    for path in ["/waits", "/pace"]:
        client.call("GET", path, status=401)


server = start()
try:
    check_empty_authorization()
    landlord, applicant = token_from("/join", "ann"), token_from("/join", "bo")
    Client(token_from("/login", "boss")).call("PUT", "/landlords/ann", status=204)
    today = date.fromisoformat(Client().call("GET", "/waits")["to"])
    joined = today - days(3_000)
    details = {"joined_on": joined, "born_on": today - days(40 * 365)}
    Client(applicant).call("PUT", "/me/details", details, 204)

    rng = random.Random(1)
    rentals = [made_up_rental(rng, today) for _ in range(QUOTA)]
    post_rentals(landlord, rentals, 201)
    Client(landlord).call("PUT", "/rentals/one-too-many", rentals[0], 409)

    server.kill()
    server.wait()
    server = start()
    check_answers(Client(applicant), rentals, today, joined)
    check_options(Client(applicant), rentals, today, joined, has_ranges=True)
    ready_on = today + days(2_000)
    check_options(Client(applicant), rentals, today, joined, has_ranges=True, ready_on=ready_on)
    check_many_age_limits(Client(landlord), Client(applicant), rentals, today)

    spread_out = [{**home, "district": f"Block {n}"} for n, home in enumerate(rentals)]
    post_rentals(landlord, spread_out, 200)
    check_options(Client(applicant), spread_out, today, joined, has_ranges=False)
    check_standstill_with_every_age_limit(landlord, Client(applicant), spread_out, today)

    server.terminate()
    assert server.wait(30) == 0
finally:
    server.kill()
