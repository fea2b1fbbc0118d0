#!/usr/bin/env python3
"""Races transfers with yard counts, retirements and each other, on two copies of the built server.

A real clock and real locks can put those out of order, which the simulated scenes can't show.
"""
from concurrent.futures import ThreadPoolExecutor
from datetime import datetime

from servers import (
    add_account, add_pool, all_pages, at_once, call, new_token, set_retired, two_copies
)


def race_retirements(token, rounds):
    pool = add_pool(token, "West")
    swift = call(token, f"{pool}/parties", {"name": "Swift", "kind": "carrier"})["id"]
    for number in range(rounds):
        body = {"name": f"Depot {number}", "kind": "depot", "stock": 30}
        depot = call(token, f"{pool}/parties", body)["id"]
        stock = f"{pool}/parties/{depot}/stock"
        sides = {"from_id": depot, "to_id": swift, "pallets": 5}
        requests = [
            lambda: set_retired(token, pool, depot, True, status=(200, 409)),
            lambda: call(token, f"{pool}/transfers", sides, copy=1, status=(201, 409)),
            lambda: call(token, stock, {"stock": 10}, copy=1, status=(200, 409), method="PUT"),
        ]
        retirement, transfer, count = at_once(lambda i: requests[i](), 3)
        shown = call(token, f"{pool}/parties?all=true")["items"][-1]
        if shown["retired"]:
            assert shown == retirement and transfer["code"] == "party_retired"
            assert ("code" in count) == (shown["stock"] == 30)
        else:
            assert retirement["code"] == "not_settled" and shown["balance"] == 5


def race_counts_with_transfers(token, rounds):
    pool = add_pool(token, "South")
    leeds = call(token, f"{pool}/parties", {"name": "Leeds", "kind": "depot", "stock": 1000})["id"]
    swift = call(token, f"{pool}/parties", {"name": "Swift", "kind": "carrier"})["id"]

    def count_or_transfer(i):
        if i == 0:
            path = f"{pool}/parties/{leeds}/stock"
            return call(token, path, {"stock": 1000}, status=200, method="PUT")["counted_at"]
        body = {"from_id": leeds, "to_id": swift, "pallets": 1}
        return call(token, f"{pool}/transfers", body, copy=i)["exchanged_at"]

    wrong = 0
    with ThreadPoolExecutor(5) as threads:
        for _ in range(rounds):
            times = threads.map(count_or_transfer, range(5))
            counted_at, *exchanges = map(datetime.fromisoformat, times)
            stock = call(token, f"{pool}/parties")["items"][0]["stock"]
            wrong += stock != 1000 - sum(at >= counted_at for at in exchanges)
    assert wrong == 0, f"the stock was wrong in {wrong} of {rounds} rounds"


def race_transfers(token, count):
    pool = add_pool(token, "East")
    swift = call(token, f"{pool}/parties", {"name": "Swift", "kind": "carrier"})["id"]
    rapid = call(token, f"{pool}/parties", {"name": "Rapid", "kind": "carrier"})["id"]
    body = {"from_id": swift, "to_id": rapid, "pallets": 1}
    recorded = at_once(lambda i: call(token, f"{pool}/transfers", body, copy=i), count)
    recorded.sort(key=lambda transfer: datetime.fromisoformat(transfer["exchanged_at"]))

    listed = all_pages(token, f"{pool}/transfers")
    misplaced = sum(one != other for one, other in zip(listed, recorded, strict=True))
    assert misplaced == 0, f"{misplaced} of {count} transfers were listed out of order"


def check():
    token = new_token(add_account("ann", "manager"))
    race_counts_with_transfers(token, 300)
    race_transfers(token, 400)
    race_retirements(token, 100)


with two_copies():
    check()
