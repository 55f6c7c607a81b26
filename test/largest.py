#!/usr/bin/env python3
"""Runs the built server on the largest requests that its limits allow.

The largest orders take minutes to build, so they're only sent with --order, by slow/largest_order.sh.
"""
import concurrent.futures
import datetime
import http.client
import json
import os
import subprocess
import sys
import time

ADMIN = "the-admin-token-for-this-script"
TODAY = datetime.datetime.now(datetime.timezone.utc).date()
MOST_CENTS = 100_000_000
MOST_SIZE = 1_000_000_000
MOST_DAYS_LEFT = 365


def call(token, method, path, body=None, status=None):
    connection = http.client.HTTPConnection("127.0.0.1", int(os.environ["PORT"]), timeout=60)
    headers = {"authorization": f"Bearer {token}", "content-type": "application/json"}
    began = time.monotonic()
    connection.request(method, path, None if body is None else json.dumps(body), headers)
    reply = connection.getresponse()
    text = reply.read()
    connection.close()
    seconds = time.monotonic() - began
    if seconds > 0.1:
        print(f"{method} {path}: {seconds:.2f} s")
    allowed = status if isinstance(status, tuple) else [status] if status else range(300)
    assert reply.status in allowed, (path, reply.status, text)
    return json.loads(text) if text else None


def wait_until_up():
    for _ in range(600):
        try:
            return call(ADMIN, "GET", "/products")
        except ConnectionError:
            time.sleep(0.1)
    raise AssertionError("the server didn't start")


def add_user(role):
    account = call(ADMIN, "POST", "/accounts", {"name": role, "role": role})
    return call(ADMIN, "POST", f"/accounts/{account['id']}/token")["token"]


def days_ago(days):
    return str(TODAY - datetime.timedelta(days))


def add_product(staff, category, size):
    return call(staff, "POST", "/products", {
        "name": "n" * 200, "category": category, "size": size, "unit": "g",
        "price_cents": MOST_CENTS, "longest_shelf_life_days": 36_500,
        "first_made_on": days_ago(200),
    })["id"]


def add_period(staff, product, first, last, ingredients, status=None):
    call(staff, "POST", f"/products/{product}/periods", {
        "made_from": first, "made_through": last, "shelf_life_days": 36_500,
        "ingredients": ingredients,
    }, status)


def order_and_miss(shopper, picker, products):
    items = [{"product_id": product, "quantity": 1_000} for product in products]
    order = call(shopper, "POST", "/orders", {"items": items, "min_days_left": MOST_DAYS_LEFT})
    for item in order["items"]:
        call(picker, "PUT", f"/items/{item['id']}/missing", {"quantity": 1_000})
    return order


def longest_histories(staff, shopper, picker, harmless, avoided):
    """Ten products have the most periods, and every other period is ruled out."""
    products = [add_product(staff, "long", 1) for _ in range(11)]
    for product in products[1:]:
        for at in range(100):
            last = days_ago(199 - 2 * at) if at < 99 else None
            recipe = harmless if at % 2 else harmless[1:] + avoided[:1]
            add_period(staff, product, days_ago(200 - 2 * at), last, recipe)
    add_period(staff, products[1], days_ago(1), None, harmless, status=409)
    assert len(call(staff, "GET", f"/products/{products[1]}/periods")["items"]) == 100
    assert len(call(staff, "GET", f"/products/{products[1]}/versions")["versions"]) == 100

    item = order_and_miss(shopper, picker, products[:1])["items"][0]["id"]
    offers = call(picker, "GET", f"/items/{item}/offers")["offers"]
    assert len(offers) == 10
    assert all(offer["needs_date_check"] and len(offer["safe_dates"]) == 50 for offer in offers)
    return offers


def most_substitutes_with_long_histories(staff, shopper, picker, offers):
    """An order has the most substitutions, and each is of a product with the most periods."""
    order = order_and_miss(shopper, picker, [add_product(staff, "long", 1) for _ in range(20)])
    for item, offer in zip(order["items"], offers * 2):
        for dates in offer["safe_dates"] * 2:
            choice = {"product_id": offer["product_id"], "quantity": 1, "printed_date": dates["from"]}
            call(picker, "POST", f"/items/{item['id']}/substitutions", choice)
    finished = call(picker, "POST", f"/orders/{order['id']}/finish")
    assert finished["total_cents"] == 2_000 * MOST_CENTS


def largest_order(staff, shopper, picker, harmless):
    """Every package of the largest order is replaced, from a category of 1,000 products."""
    products = [add_product(staff, "wide", size) for size in range(1, 1_001)]
    for product in products:
        add_period(staff, product, days_ago(200), None, harmless[:40])
    order = order_and_miss(shopper, picker, products[:500])

    offers = call(picker, "GET", f"/items/{order['items'][0]['id']}/offers")["offers"]
    # The item is short by 1,000 g, so two packages come nearer than one up to 666 g.
    takes = [(2 if size <= 666 else 1, size) for size in range(501, 1_001)]
    takes.sort(key=lambda take: (abs(take[0] * take[1] - 1_000), take[0]))
    assert [(offer["quantity"], offer["product_id"]) for offer in offers] == [
        (quantity, products[size - 1]) for quantity, size in takes
    ]
    for item, product in zip(order["items"], products[500:]):
        path = f"/items/{item['id']}/substitutions"
        choice = {"product_id": product, "quantity": 250}
        for _ in range(4):
            call(picker, "POST", path, choice)
    assert call(picker, "POST", path, choice, status=409)["code"] == "too_many_substitutions"

    # This date is safe, and is a day short.
    call(staff, "POST", f"/products/{products[-1]}/periods", {
        "made_from": days_ago(200), "shelf_life_days": MOST_DAYS_LEFT, "ingredients": ["oats"],
    })
    short_dated = dict(choice, printed_date=days_ago(1 - MOST_DAYS_LEFT))
    assert call(picker, "POST", path, short_dated, status=409)["code"] == "too_soon"

    call(staff, "PATCH", f"/products/{products[-1]}", {"is_for_sale": False})
    assert call(picker, "POST", f"/orders/{order['id']}/finish", status=409)["code"] == "not_for_sale"
    call(staff, "PATCH", f"/products/{products[-1]}", {"is_for_sale": True})
    finished = call(picker, "POST", f"/orders/{order['id']}/finish")
    assert finished["total_cents"] == 500 * 1_000 * MOST_CENTS


def most_substitutes_for_one_item(staff, shopper, picker, substitutions):
    """The largest item is made up of quarter packages, which are offered from a wide category."""
    original = add_product(staff, "quarters", MOST_SIZE)
    products = [add_product(staff, "quarters", MOST_SIZE // 4) for _ in range(substitutions // 2)]
    for product in products:
        add_period(staff, product, days_ago(200), None, ["oats"])
    order = order_and_miss(shopper, picker, [original])
    path = f"/items/{order['items'][0]['id']}"

    reply = call(picker, "GET", f"{path}/offers")
    assert reply["short"] == 1_000 * MOST_SIZE
    assert {offer["quantity"] for offer in reply["offers"]} == {1_000}
    each = 4_000 // substitutions
    for product in (products * 2)[1:]:
        call(picker, "POST", f"{path}/substitutions", {"product_id": product, "quantity": each})
    assert {offer["quantity"] for offer in call(picker, "GET", f"{path}/offers")["offers"]} == {each}

    choice = {"product_id": products[0], "quantity": each + 1}
    assert call(picker, "POST", f"{path}/substitutions", choice, status=409)["code"] == "too_much"
    call(picker, "POST", f"{path}/substitutions", dict(choice, quantity=each))
    assert call(picker, "PUT", f"{path}/missing", {"quantity": 999}, status=409)["code"] == "too_much"
    finished = call(picker, "POST", f"/orders/{order['id']}/finish")
    assert finished["total_cents"] == 1_000 * MOST_CENTS


def pickers_at_once(staff, shopper, picker):
    """Sixteen requests each add a quarter package, and one package is missing."""
    original, quarter = add_product(staff, "race", 1_000), add_product(staff, "race", 250)
    add_period(staff, quarter, days_ago(200), None, ["oats"])
    order = call(shopper, "POST", "/orders", {"items": [{"product_id": original, "quantity": 1}]})
    path = f"/items/{order['items'][0]['id']}"
    call(picker, "PUT", f"{path}/missing", {"quantity": 1})

    def add_one(_):
        choice = {"product_id": quarter, "quantity": 1}
        return call(picker, "POST", f"{path}/substitutions", choice, status=(201, 409)).get("code")

    with concurrent.futures.ThreadPoolExecutor(16) as pool:
        codes = list(pool.map(add_one, range(16)))
    assert (codes.count(None), codes.count("too_much")) == (4, 12), codes
    assert len(call(shopper, "GET", f"/orders/{order['id']}")["items"][0]["substitutions"]) == 4


def most_declines(staff, shopper, picker, substitutions):
    """Every substitution of the largest item is declined, and each is of another product."""
    original = add_product(staff, "declined", 2)
    products = [add_product(staff, "declined", 1) for _ in range(substitutions + 1)]
    for product in products:
        add_period(staff, product, days_ago(200), None, ["oats"])
    order = order_and_miss(shopper, picker, [original])
    path, finish = f"/items/{order['items'][0]['id']}", f"/orders/{order['id']}/finish"
    taken = [
        call(picker, "POST", f"{path}/substitutions", {"product_id": product, "quantity": 1})["id"]
        for product in products[1:]
    ]
    for id in taken:
        call(shopper, "DELETE", f"/substitutions/{id}")

    listed = call(picker, "GET", f"/orders/{order['id']}")["items"][0]["to_take_out"]
    assert [declined["id"] for declined in listed] == taken
    offers = call(picker, "GET", f"{path}/offers")["offers"]
    assert [offer["product_id"] for offer in offers] == products[:1]
    assert call(picker, "POST", finish, status=409)["code"] == "declined"
    for id in taken:
        call(picker, "DELETE", f"/substitutions/{id}")
    assert call(picker, "POST", finish)["total_cents"] == 0


def longest_corrections(staff, harmless, avoided):
    """Every name of the longest lists is replaced."""
    ingredient = call(staff, "POST", "/ingredients", {"name": "mix", "contains": harmless})
    product = add_product(staff, "corrected", 1)
    add_period(staff, product, days_ago(200), None, harmless)
    period = call(staff, "GET", f"/products/{product}/periods")["items"][0]
    for method, path, body in [
        ("PUT", f"/ingredients/{ingredient['id']}", {"contains": avoided}),
        ("PATCH", f"/periods/{period['id']}", {"ingredients": avoided}),
        ("DELETE", f"/periods/{period['id']}", None),
    ]:
        assert call(staff, method, path, body, status=409)["code"] == "rewrites_history"
        call(staff, method, f"{path}?correction=true", body)


def changes_during_a_finish(staff, picker, offers, harmless):
    """A slow finish is raced by a new restriction, and by a new link to an old one."""
    call(staff, "POST", "/ingredients", {"name": "soy", "contains": []})
    in_recipes = call(staff, "GET", f"/ingredients?search={harmless[-1]}")["items"][0]
    link = f"/ingredients/{in_recipes['id']}"
    shopper = add_user("shopper")
    for change in [
        (shopper, "PUT", "/restrictions", {"avoids": harmless[-1:]}),
        (staff, "PUT", link, {"contains": ["soy"]}),
    ]:
        call(shopper, "PUT", "/restrictions", {"avoids": ["soy"]})
        order = order_and_miss(shopper, picker, [add_product(staff, "long", 1)])
        for offer in offers:
            choice = {"product_id": offer["product_id"], "quantity": 1}
            call(picker, "POST", f"/items/{order['items'][0]['id']}/substitutions", choice)

        path = f"/orders/{order['id']}"
        with concurrent.futures.ThreadPoolExecutor(1) as pool:
            finish = pool.submit(call, picker, "POST", f"{path}/finish", status=(200, 409))
            time.sleep(0.03)
            call(*change)
            outcome = call(shopper, "GET", path)["status"], finish.result().get("code")
        assert outcome in [("open", "no_longer_suitable"), ("finished", None)], outcome
    call(staff, "PUT", f"{link}?correction=true", {"contains": []})


def most_orders(staff, avoided):
    shopper = add_user("shopper")
    order = {"items": [{"product_id": add_product(staff, "other", 1), "quantity": 1}]}
    for _ in range(100):
        call(shopper, "POST", "/orders", order)
    call(shopper, "POST", "/orders", order, status=409)
    call(shopper, "PUT", "/restrictions", {"avoids": avoided})


def run():
    wait_until_up()
    staff, shopper, picker = add_user("catalog"), add_user("shopper"), add_user("picker")
    names = [f"{at:04}".ljust(100, "x") for at in range(1_000)]
    for name in names + ["oats"]:
        call(staff, "POST", "/ingredients", {"name": name, "contains": []})
    harmless, avoided = names[:500], names[500:]
    call(staff, "POST", "/ingredients", {"name": "everything", "contains": avoided})
    call(shopper, "PUT", "/restrictions", {"avoids": avoided})

    offers = longest_histories(staff, shopper, picker, harmless, avoided)
    if "--order" in sys.argv:
        most_substitutes_with_long_histories(staff, shopper, picker, offers)
        largest_order(staff, shopper, picker, harmless)
    most_substitutes_for_one_item(staff, shopper, picker, 2_000 if "--order" in sys.argv else 20)
    pickers_at_once(staff, shopper, picker)
    most_declines(staff, shopper, picker, 2_000 if "--order" in sys.argv else 20)
    longest_corrections(staff, harmless, avoided)
    changes_during_a_finish(staff, picker, offers, harmless)
    most_orders(staff, avoided)


settings = dict(os.environ, ADMIN_TOKEN=ADMIN, STORE_TIME_ZONE="Nowhere/At_All")
refused = subprocess.run([os.environ["PROGRAM"]], env=settings, capture_output=True, timeout=30)
assert refused.returncode == 2 and b"STORE_TIME_ZONE" in refused.stderr, refused

with open("server.log", "w") as log:
    server = subprocess.Popen(
        [os.environ["PROGRAM"]], env=dict(settings, STORE_TIME_ZONE="UTC"), stderr=log
    )
    try:
        run()
    finally:
        server.terminate()
        server.wait()
