#!/usr/bin/env python3
"""Takes the largest month that the limits allow through the built server, and then kills it."""
import http.client
import json
import os
import re
import subprocess
import time
from decimal import Decimal

MOST = 100_000_000
MONTH = "/months/2025-04"
FAR_MONTH = "/months/9998-01"
RUN = "/pay-runs/" + "r" * 64
products = [f"product-{i}".ljust(64, "x") for i in range(200)]
people = [f"seller-{i}" for i in range(1_000)]
territories = [f"territory-{i}".ljust(64, "x") for i in range(100)]
slowest = {}


def start(manager, leaver=""):
    settings = {
        "MANAGER_NAME": manager,
        "MANAGER_PASSWORD": "a long password",
        "LOCK_OUT_MANAGER": leaver,
    }
    process = subprocess.Popen(
        [os.environ["PROGRAM"]],
        env=os.environ | settings,
        stdout=subprocess.PIPE,
        stderr=open("server.log", "a"),
    )
    if not process.stdout.readline():
        raise SystemExit("the server didn't start:\n" + open("server.log").read()[-2_000:])
    return process


def encode(body):
    """Writes a Decimal as a number, with all of its digits."""
    return re.sub(r'"<([\d.]+)>"', r"\1", json.dumps(body, default=lambda exact: f"<{exact}>"))


def call(label, token, method, path, body=None, status=200):
    headers = {"content-type": "application/json"}
    if token:
        headers["authorization"] = f"Bearer {token}"
    began = time.monotonic()
    connection = http.client.HTTPConnection("127.0.0.1", int(os.environ["PORT"]), timeout=60)
    connection.request(method, path, None if body is None else encode(body), headers)
    response = connection.getresponse()
    text = response.read()
    connection.close()
    slowest[label] = max(slowest.get(label, 0), time.monotonic() - began)
    assert response.status == status, (label, response.status, text[:500])
    return json.loads(text, parse_float=Decimal) if text else None


def log_in(name):
    login = {"name": name, "password": "a long password"}
    return call("login", None, "POST", "/login", login)["token"]


def publish_plan(meg):
    """Returns the first salesperson's token, and an unused code. Their territory has 901 people."""
    codes = [call("invite", meg, "POST", "/people", {"name": name}, 201)["code"] for name in people]
    call("join", None, "POST", "/join", {"code": codes[0], "password": "a long password"}, 204)
    teams = [people[:901]] + [[name] for name in people[901:]]
    plan = {
        "seal_by": "9999-01-01T00:00:00Z",
        "products": {name: {"over": 999.98, "target": 999.99, "short": 1_000} for name in products},
        "territories": {
            name: {"salespeople": team, "goals": dict.fromkeys(products, MOST)}
            for name, team in zip(territories, teams)
        },
    }
    call("plan", meg, "PUT", MONTH, plan)

    # In another month, 900 of them are added once the first has sealed.
    seller = log_in(people[0])
    del teams[0][1:]
    call("plan", meg, "PUT", FAR_MONTH, plan)
    choice = {"revision": 1, "targets": dict.fromkeys(products, MOST)}
    call("seal", seller, "PUT", f"{FAR_MONTH}/people/{people[0]}/targets", choice, 201)
    teams[0] += people[1:901]
    assert call("add people", meg, "PUT", FAR_MONTH, plan)["revision"] == 2
    call("close", meg, "POST", f"{FAR_MONTH}/close", status=409)

    call("invite", meg, "POST", "/people", {"name": "one-too-many"}, 201)
    teams[0].append("one-too-many")
    call("plan", meg, "PUT", MONTH, plan, 400)
    refusal = call("add people", meg, "PUT", FAR_MONTH, plan, 400)
    assert refusal["field"] == f"territories.{territories[0]}.salespeople[901]"
    return seller, codes[-1]


def sale_id(person, product):
    return f"{person}/{product}".ljust(100, "0")


def sell_everything(meg):
    for product in products:
        sale = {"product": product, "date": "2025-04-30", "units": MOST}
        sales = [sale | {"id": sale_id(name, product), "salesperson": name} for name in people]
        assert call("sales", meg, "POST", "/sales", {"sales": sales})["recorded"] == 1_000

    # The last product's sales all come back, and are made again.
    returns = [{"id": each["id"], "sale": each["id"], "units": MOST} for each in sales]
    assert call("returns", meg, "POST", "/returns", {"returns": returns})["recorded"] == 1_000
    again = [each | {"id": each["id"][:-1] + "1"} for each in sales]
    assert call("sales", meg, "POST", "/sales", {"sales": again})["recorded"] == 1_000


server = start("meg")
try:
    meg = log_in("meg")
    old_token, unused_code = publish_plan(meg)
    change = {"old_password": "a long password", "password": "p" * 4_095 + "q"}
    seller = call("password", old_token, "POST", "/password", change)["token"]
    own = f"{MONTH}/people/{people[0]}"
    call("show plan", meg, "GET", MONTH)
    many = "&".join(f"sales={n}" for n in range(500))
    call("preview", seller, "GET", f"{MONTH}/preview/{products[0]}?target={MOST}&{many}")
    choice = {"revision": 1, "targets": dict.fromkeys(products, MOST // 2)}
    call("seal", seller, "PUT", f"{own}/targets", choice, 201)
    call("close", meg, "POST", f"{MONTH}/close", status=204)
    sell_everything(meg)

    totals = call("totals", meg, "GET", f"{MONTH}/territories")["territories"]
    assert totals[territories[0]][products[0]]["shortfall"] == MOST // 2
    report = call("territory", meg, "GET", f"{MONTH}/territories/{territories[0]}")["products"]
    assert sum(part["share"] for part in report[products[0]]["people"].values()) == MOST // 2
    assert len(call("shares", seller, "GET", f"{own}/shares")["products"]) == 200

    call("settle", meg, "POST", f"{MONTH}/settle", status=204)
    approval = {"total": call("next run", meg, "GET", "/next-pay-run")["total"]}
    first_run = call("record run", meg, "PUT", RUN, approval, 201)
    for day in range(1, 31):
        path = f"/shortages/{territories[0]}/{products[0]}/2025-04-{day:02}"
        call("shortage", meg, "PUT", path, status=204)
    ids = [sale_id(name, products[0]) for name in people]
    returns = {"returns": [{"id": each, "sale": each, "units": 1} for each in ids]}
    assert call("returns", meg, "POST", "/returns", returns)["recorded"] == 1_000

    server.kill()
    server.wait()
    began = time.monotonic()
    server = start("mo", leaver="meg")
    slowest["restart"] = time.monotonic() - began

    call("payroll", meg, "GET", f"{MONTH}/payroll", status=401)
    call("show plan", old_token, "GET", MONTH, status=401)
    call("join", None, "POST", "/join", {"code": unused_code, "password": "a long password"}, 403)
    mo = log_in("mo")
    assert call("returns", mo, "POST", "/returns", returns)["repeated"] == 1_000
    on_time = 200 * 1_000 * MOST * Decimal("999.98") + 200 * (MOST // 2) * Decimal("0.01")
    late = -1_000 * Decimal("999.98")
    total = call("payroll", mo, "GET", f"{MONTH}/payroll")["total"]
    assert total == {"on_time": on_time, "adjustments": late, "bonus": on_time + late}, total
    lines = call("statement", seller, "GET", f"{own}/statement")["products"]
    assert len(lines) == 200 and lines[products[-1]]["sold"] == 2 * MOST
    assert len(call("adjustments", seller, "GET", f"{own}/adjustments")["adjustments"]) == 31
    junk = "A" * 8_000
    call("adjustments", seller, "GET", f"{own}/adjustments?limit=1000&from={junk}", status=400)
    call("what if", seller, "GET", f"{own}/what-if/{products[0]}")
    history = call("history", mo, "GET", f"/people/{people[0]}/history/{products[0]}")
    assert [each["month"] for each in history["months"]] == ["2025-04", "9998-01"]
    assert history["total"]["best_bonus"] == (MOST - 1) * Decimal("999.99")

    assert first_run["total"] == on_time and len(first_run["people"]) == 1_000
    assert call("record run", mo, "PUT", RUN, approval) == first_run
    second_run = call("record run", mo, "PUT", "/pay-runs/r2", {"total": 0}, 201)
    assert sum(slip["owes"] for slip in second_run["people"].values()) == -late
    assert call("show run", mo, "GET", RUN) == first_run
    assert len(call("runs", mo, "GET", "/pay-runs")["runs"]) == 2
    assert call("pay", seller, "GET", f"/people/{people[0]}/pay")["balance"] == late / 1_000

    server.terminate()
    assert server.wait(30) == 0
    print(", ".join(f"{label} {seconds:.2f}s" for label, seconds in slowest.items()))
finally:
    server.kill()
