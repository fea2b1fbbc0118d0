#!/usr/bin/env python3
"""Fills pools through two copies of the built server at once, and carries out their plans and runs.

It also pages through a long list of accounts.

It confirms the first 50 movements of the largest run, or as many as its argument says.
"""
import csv
import io
import json
import random
import sys
import time

from servers import (
    ADMIN_TOKEN, add_account, add_pool, all_pages, at_once, call, new_token, set_retired, two_copies
)

MAX_PARTIES = 1000
MAX_PALLETS = 1_000_000_000
STEPS_TO_CONFIRM = int(sys.argv[1]) if len(sys.argv) > 1 else 50
LONG_AGO = "2020-01-01T00:00:00Z"


def settle(token, amounts):
    """Has each party hand the next its amount, checks the plan, and returns the pool and plan."""
    size = len(amounts)
    balances = [amounts[i] - amounts[i - 1] for i in range(size)]
    pool = add_pool(token, "North")

    def add_depot(i):  # It has the longest name, and no pallet to spare.
        name = f"{i:03}-" + "\N{DELIVERY TRUCK}" * 96
        body = {"name": name, "kind": "depot", "stock": max(-balances[i], 0)}
        return call(token, f"{pool}/parties", body, copy=i)["id"]

    ids = at_once(add_depot, size)
    assert [call(token, f"{pool}/plan", copy=i)["movements"] for i in range(2)] == [[], []]

    def transfer(i):
        sides = {"from_id": ids[i], "to_id": ids[(i + 1) % size]}
        body = {**sides, "pallets": amounts[i], "exchanged_at": LONG_AGO}
        call(token, f"{pool}/transfers", body, copy=i)

    at_once(transfer, size)
    depots = {depot["id"]: depot for depot in call(token, f"{pool}/parties")["items"]}
    assert [depots[depot_id]["balance"] for depot_id in ids] == balances

    began = time.monotonic()
    plan = call(token, f"{pool}/plan")
    movements = plan["movements"]
    print(f"{size} parties: {len(movements)} movements in {time.monotonic() - began:.3f} s")
    assert plan == call(token, f"{pool}/plan", copy=1)
    assert len(movements) < sum(balance != 0 for balance in balances)

    for movement in movements:
        for side, gain in ("from_id", -movement["pallets"]), ("to_id", movement["pallets"]):
            depot = depots[movement[side]]
            depot["stock"] += gain
            depot["balance"] -= gain
            assert depot["stock"] >= 0
    assert all(depot["balance"] == 0 for depot in depots.values())

    rows = list(csv.DictReader(io.StringIO(call(token, f"{pool}/plan.csv"))))
    # These names have digits.
    marks = {"step": "", "from": "'", "to": "'", "pallets": "", "from_id": "", "to_id": ""}
    assert rows == [
        {column: f"{mark}{movement[column]}" for column, mark in marks.items()}
        for movement in movements
    ]
    return pool, plan


def open_the_plan(token, pool, plan):
    plan_csv = call(token, f"{pool}/plan.csv")
    run = call(token, f"{pool}/runs", {"revision": plan["revision"]})
    path = f"{pool}/runs/{run['id']}"
    assert run["movements"] == plan["movements"] and run["carried"] == []
    assert call(token, f"{pool}/plan", copy=1) == {**plan, "open_run": run["id"]}
    assert call(token, f"{path}/sheet.csv") == plan_csv
    assert call(token, f"{pool}/plan.csv", copy=1, status=409)["code"] == "run_open"
    assert call(token, f"{path}/close", {}, status=200) == {**run, "status": "closed"}


def make_short_run(token, pool):
    """Halves the stocks of 100 depots that owe, and then opens a run and confirms movements."""
    owing = [depot for depot in call(token, f"{pool}/parties")["items"] if depot["balance"] < 0]

    def count(i):
        path = f"{pool}/parties/{owing[i]['id']}/stock"
        call(token, path, {"stock": owing[i]["stock"] // 2}, copy=i, status=200, method="PUT")

    at_once(count, 100)
    began = time.monotonic()
    run = call(token, f"{pool}/runs", {}, key="month-end")
    movements, path = run["movements"], f"{pool}/runs/{run['id']}"
    print(f"a run of {len(movements)} movements opened in {time.monotonic() - began:.3f} s")

    # This is more than the server would keep as a reply.
    assert len(json.dumps(run, ensure_ascii=False, separators=(",", ":")).encode()) > 1 << 20
    assert call(token, f"{pool}/runs", {}, copy=1, key="month-end") == run
    assert len(call(token, f"{path}/sheet.csv").splitlines()) == 1 + len(movements)

    def confirm(i):  # Each is sent to both copies at once.
        return call(token, f"{path}/movements/{1 + i // 2}/confirm", {}, copy=i, status=(201, 409))

    done = min(STEPS_TO_CONFIRM, len(movements))
    earlier = len(all_pages(token, f"{pool}/transfers"))
    refusals = [reply["code"] for reply in at_once(confirm, 2 * done) if "code" in reply]
    assert refusals == ["already_confirmed"] * done

    made = call(token, path)
    assert made["status"] == ("closed" if done == len(movements) else "open")
    assert made["movements"][done:] == movements[done:] and made["carried"] == run["carried"]
    recorded = {each["id"]: each for each in all_pages(token, f"{pool}/transfers")[earlier:]}
    for planned, shown in zip(movements, made["movements"][:done]):
        transfer = recorded.pop(shown["transfer_id"])
        assert shown == {**planned, "delivered": planned["pallets"], "transfer_id": transfer["id"]}
        assert all(transfer[field] == planned[field] for field in ("from_id", "to_id", "pallets"))
    assert not recorded

    balances = {depot["id"]: depot["balance"] for depot in call(token, f"{pool}/parties")["items"]}
    for movement in movements[done:]:
        balances[movement["from_id"]] += movement["pallets"]
        balances[movement["to_id"]] -= movement["pallets"]
    unsettled = [(depot_id, balance) for depot_id, balance in balances.items() if balance != 0]
    assert [(depot["id"], depot["balance"]) for depot in run["carried"]] == unsettled

    for copy in range(2):
        closed = call(token, f"{path}/close", {}, copy=copy, status=200, key="the-end")
        assert closed == {**made, "status": "closed"}


def retire_the_settled(token, pool):
    """Retires each party of a full pool that's settled, and then opens a run without them."""
    depots = call(token, f"{pool}/parties")["items"]
    owing = [depot for depot in depots if depot["balance"] < 0]
    owed = [depot for depot in depots if depot["balance"] > 0]

    def settle_one_of_a_pair(i):  # A run that's partly made may have settled nobody.
        sides = {"from_id": owing[i]["id"], "to_id": owed[i]["id"]}
        pallets = min(-owing[i]["balance"], owed[i]["balance"])
        call(token, f"{pool}/transfers", {**sides, "pallets": pallets, "exchanged_at": LONG_AGO})

    at_once(settle_one_of_a_pair, 20)
    before = call(token, f"{pool}/parties")["items"]
    settled = [depot["id"] for depot in before if depot["balance"] == 0]
    unsettled = [depot for depot in before if depot["balance"] != 0]
    assert len(settled) >= 20 and unsettled

    began = time.monotonic()
    at_once(lambda i: set_retired(token, pool, settled[i], True, copy=i), len(settled))
    print(f"{len(settled)} parties retired in {time.monotonic() - began:.3f} s")
    assert set_retired(token, pool, unsettled[0]["id"], True, status=409)["code"] == "not_settled"
    assert call(token, f"{pool}/parties")["items"] == unsettled
    everyone = call(token, f"{pool}/parties?all=true")["items"]
    assert everyone == [{**depot, "retired": depot["id"] in settled} for depot in before]
    refusal = call(token, f"{pool}/parties", {"name": "Swift", "kind": "carrier"}, status=409)
    assert refusal["code"] == "pool_full"

    # Some short depots find their pallets, so that there's something to move.
    for depot in [depot for depot in unsettled if depot["stock"] < -depot["balance"]][:5]:
        path = f"{pool}/parties/{depot['id']}/stock"
        call(token, path, {"stock": -depot["balance"]}, status=200, method="PUT")

    run = call(token, f"{pool}/runs", {})
    named = {movement[side] for movement in run["movements"] for side in ("from_id", "to_id")}
    assert (named | {depot["id"] for depot in run["carried"]}).isdisjoint(settled)

    # Settling a party by a transfer doesn't call off its truck.
    giver = run["movements"][-1]["from_id"]
    owes = -next(depot["balance"] for depot in unsettled if depot["id"] == giver)
    other = max(unsettled, key=lambda depot: depot["balance"])["id"]
    body = {"from_id": giver, "to_id": other, "pallets": owes, "exchanged_at": LONG_AGO}
    call(token, f"{pool}/transfers", body)
    assert set_retired(token, pool, giver, True, status=409)["code"] == "in_open_run"


def list_accounts(count):
    """Adds accounts with the longest name at once, and expects to find each on the pages."""
    before = call(ADMIN_TOKEN, "/accounts")["items"]

    def add(i):
        account = {"name": f"{i:04}" + "\N{DELIVERY TRUCK}" * 96, "role": "manager"}
        return {**account, **call(ADMIN_TOKEN, "/accounts", account, copy=i)}

    added = sorted(at_once(add, count), key=lambda account: account["id"])
    assert all_pages(ADMIN_TOKEN, "/accounts") == before + added
    assert len(call(ADMIN_TOKEN, "/accounts")["items"]) == 100


def check():
    token = new_token(add_account("ann", "manager"))
    list_accounts(1000)
    rng = random.Random(1)

    # Large amounts leave few groups that sum to zero, so each search runs for as long as it may.
    pool, plan = settle(token, [rng.randint(1, MAX_PALLETS) for _ in range(20)])
    assert plan["is_shortest"]
    open_the_plan(token, pool, plan)

    _, plan = settle(token, [rng.randint(1, MAX_PALLETS) for _ in range(21)])
    assert not plan["is_shortest"]

    pool, plan = settle(token, [rng.randint(1, MAX_PALLETS) for _ in range(MAX_PARTIES)])
    assert not plan["is_shortest"]
    refusal = call(token, f"{pool}/parties", {"name": "Swift", "kind": "carrier"}, status=409)
    assert refusal["code"] == "pool_full"
    open_the_plan(token, pool, plan)
    make_short_run(token, pool)
    retire_the_settled(token, pool)

    # With everyday amounts, the limited search saves many of the 59 movements.
    _, plan = settle(token, [rng.randint(1, 300) for _ in range(60)])
    assert len(plan["movements"]) <= 45


with two_copies():
    check()
