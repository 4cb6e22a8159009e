#!/usr/bin/env python3
"""Fills the built server with a large office, and checks its ranking, order and menus against those worked out here."""
import http.client
import json
import os
import random
import re
import subprocess
import time
from concurrent.futures import ThreadPoolExecutor

PEOPLE, PLACES, DISHES, RATINGS_PER_PLACE = 20, 40, 80, 3
PORT = int(os.environ["PORT"])
PASSWORD = "a-password"


class Client:
    def __init__(self):
        self.cookie = ""

    def call(self, export, **arguments):
        connection = http.client.HTTPConnection("127.0.0.1", PORT, timeout=60)
        headers = {"content-type": "application/json", "cookie": self.cookie, "origin": f"http://127.0.0.1:{PORT}"}
        connection.request("POST", f"/_calls/{export}", json.dumps(arguments), headers)
        reply = connection.getresponse()
        body = reply.read()
        connection.close()
        assert reply.status == 200, (export, reply.status, body)
        if cookies := reply.headers.get_all("set-cookie"):
            self.cookie = "; ".join(cookie.split(";")[0] for cookie in cookies)
        return json.loads(body)


def signed_in(name):
    client = Client()
    client.call("account/sign_in", email=f"{name}@example.com", password=PASSWORD)
    return client


def wait_for_log(pattern, count):
    for _ in range(600):
        with open("server.log") as log:
            found = re.findall(pattern, log.read())
        if len(found) >= count:
            return found
        time.sleep(0.1)
    raise TimeoutError(pattern)


def invite_everyone(admin):
    names = [f"person{i:02}" for i in range(PEOPLE)]
    for name in names:
        admin.call("people/invite", name=name, email=f"{name}@example.com", role="coworker")
    for code in wait_for_log(r"/reset#([\w.-]+)", PEOPLE):
        Client().call("reset/set_password", code=code, password=PASSWORD)
    return {name: signed_in(name) for name in names}


def add_place(admin, name, menu_text):
    place_id = admin.call("restaurants/add", details={"name": name, "walk_minutes": 5})
    admin.call("pasted_menu/add", restaurant_id=place_id, text=menu_text)
    return [row["dish"]["id"] for row in admin.call("guide/menu", restaurant_id=place_id)]


def rate_everywhere(name, client, menus):
    draw = random.Random(name)
    stars = {dish: draw.randint(1, 5) for menu in menus.values() for dish in draw.sample(menu, RATINGS_PER_PLACE)}
    for dish, given in stars.items():
        client.call("ratings/rate", dish_id=dish, stars=given)
    return stars


def check_order(admin, people, place_id, menu):
    decision = admin.call("lunches/plans")["decision"]
    admin.call("lunches/choose", seen=decision, restaurant_id=place_id)
    picks = random.Random("picks").sample(menu, PEOPLE)
    with ThreadPoolExecutor(8) as pool:
        list(pool.map(lambda client, dish: client.call("picks/set", day=decision["day"], dish_id=dish), people, picks))

    order = admin.call("orders/today")["open"]["order"]
    assert [line["dish"]["id"] for line in order["lines"]] == picks
    admin.call("orders/place", seen=order)
    assert admin.call("lunches/plans")["today"]["placed"]["order"] == order
    assert [[asked["dish_id"] for asked in client.call("questions/mine")] for client in people] == [[dish] for dish in picks]


def check_whole_menus(admin, place_id, served_count):
    """Pastes two menus of one-letter names, which is the most dishes that a paste can have."""
    for first_letter in [0x4E00, 0x4E00 + 10_000]:
        names = [chr(first_letter + i) for i in range(10_000)]
        paste = {"restaurant_id": place_id, "text": "".join(f"{name}\n" for name in names)}
        started = time.monotonic()
        counts = admin.call("whole_menu/save", **paste, seen=admin.call("whole_menu/preview", **paste))
        print(f"Replacing {served_count} dishes took {1000 * (time.monotonic() - started):.0f} ms.")
        assert counts == {"added": len(names), "repriced": 0, "put_back": 0, "removed": served_count}

        menu = admin.call("guide/menu", restaurant_id=place_id)
        assert sorted(row["dish"]["details"]["name"] for row in menu if row["dish"]["is_served"]) == names
        assert [row["was_ordered"] for row in menu if not row["dish"]["is_served"]] == [True] * PEOPLE
        served_count = len(names)


def check_longest_lines(admin):
    """Pastes lines of 20,000 characters, with all but a few of them between a name and its price."""
    for i, leader in enumerate([" .", "--", " \u200e"]):
        place_id = admin.call("restaurants/add", details={"name": f"Long line {i}", "walk_minutes": 5})
        admin.call("pasted_menu/add", restaurant_id=place_id, text=f"Wrap{leader * 9996}14 €")
        [details] = [row["dish"]["details"] for row in admin.call("guide/menu", restaurant_id=place_id)]
        assert (details["name"], details["price"]) == ("Wrap", 14)


def check():
    admin = signed_in("admin")
    people = invite_everyone(admin)
    menu_text = "\n".join(f"Dish {i} 9.50" for i in range(DISHES))
    menus = {f"Place {i:02}": add_place(admin, f"Place {i:02}", menu_text) for i in range(PLACES)}
    longest_paste = "".join(f"{i:04}\n" for i in range(4000))
    longest_menu = add_place(admin, "Untried", longest_paste)
    assert len(longest_menu) == 4000

    with ThreadPoolExecutor(8) as pool:
        ratings = list(pool.map(lambda name: rate_everywhere(name, people[name], menus), people))
    for menu in menus.values():
        for _ in range(DISHES // 4):
            admin.call("dishes/set_served", id=menu.pop(), is_served=False)

    roster = admin.call("group/roster")
    others = [coworker["id"] for coworker in roster["coworkers"] if not coworker["is_me"]]
    admin.call("group/set_coming", day=roster["day"], person_ids=others, is_coming=True)
    started = time.monotonic()
    today = admin.call("suggestions/today")
    print(f"The ranking took {1000 * (time.monotonic() - started):.0f} ms.")

    favorites = {place: [max(stars.get(dish, 0) for dish in menu) for stars in ratings] for place, menu in menus.items()}
    expected = [(place, stars) for place, stars in favorites.items() if min(stars) > 0]
    expected.sort(key=lambda entry: sorted(entry[1]), reverse=True)
    ranked = [(row["place"]["details"]["name"], [plate["stars"] for plate in row["plates"]]) for row in today["ranked"]]
    assert 0 < len(expected) < PLACES and ranked == expected
    assert len(today["unranked"]) == PLACES + 1 - len(expected)

    untried = next(row["place"]["id"] for row in today["unranked"] if row["place"]["details"]["name"] == "Untried")
    check_order(admin, list(people.values()), untried, longest_menu)
    check_whole_menus(admin, untried, len(longest_menu))
    check_longest_lines(admin)


settings = {"ADMIN_EMAIL": "admin@example.com", "ADMIN_PASSWORD": PASSWORD, "SMTP": "log"}
with open("server.log", "w") as log:
    server = subprocess.Popen([os.environ["PROGRAM"]], env=os.environ | settings, stdout=log, stderr=log)
try:
    wait_for_log(r"ready \d+", 1)
    check()
finally:
    server.terminate()
    server.wait()
