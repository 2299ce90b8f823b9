"""Runs the built server with 1,000 cartons, and compares what it recommends with a plain model."""

import random
import time

from built_server import ADMIN, LIMITS, PALLETS, serve

CARTONS = 1_000


def cartons_held(rows, carton, pallet):
    """Stacks a layer at a time. A pattern that overhangs holds nothing."""
    length, width = carton["length"], carton["width"]
    sides = {"lengthwise": (length, width), "crosswise": (width, length)}
    if any(row["count"] * sides[row["lay"]][0] > pallet["length"] for row in rows):
        return 0
    if sum(sides[row["lay"]][1] for row in rows) > pallet["width"]:
        return 0

    per_layer = sum(row["count"] for row in rows)
    held, height, weight = 0, pallet["height"], pallet["weight"]
    while True:
        height += carton["height"]
        weight += per_layer * carton["weight"]
        if height > LIMITS["max_height"] or weight > LIMITS["max_weight"]:
            return held
        held += per_layer


def add_carton(client, code, rng):
    """Adds a carton, and returns the most that each kind holds of it."""
    carton = {side: rng.randint(150, 400) for side in ("length", "width", "height")}
    carton["weight"] = rng.randint(1, 40)
    details = {"code": code, "name": f"Carton {code}", "measurements": carton}
    carton_id = client.call("cartons/add", details=details)
    kinds = enumerate(PALLETS.values())
    return [add_patterns(client, carton_id, carton, *kind, rng) for kind in kinds]


def add_patterns(client, carton_id, carton, kind_id, pallet, rng):
    """Tries to approve three patterns on one kind, and returns the most that one holds."""
    most = 0
    for name in "ABC":
        rows = [
            {"id": i, "lay": rng.choice(["lengthwise", "crosswise"]), "count": rng.randint(2, 5)}
            for i in range(rng.randint(1, 3))
        ]
        pattern = {"name": name, "kind_id": kind_id, "rows": rows}
        pattern_id = client.call("patterns/add", carton_id=carton_id, details=pattern)
        seen = client.call("sheets/get", id=pattern_id)["versions"]
        status, body = client.post("approvals/approve", seen=seen)
        held = cartons_held(rows, carton, pallet)
        assert (status == 200) == (held > 0), (carton, rows, status, body)
        most = max(most, held)
    return most


def check(client):
    client.call("account/sign_in", **ADMIN)
    client.call("limits/set", change={"was": None, "now": LIMITS})
    for name, pallet in PALLETS.items():
        client.call("kinds/add", details={"name": name, "measurements": pallet})
    rng = random.Random(1)
    expected = {str(number): add_carton(client, str(number), rng) for number in range(CARTONS)}

    assert counts(client, None) == {code: max(held) for code, held in expected.items()}
    for kind_id in range(len(PALLETS)):
        on_kind = {code: held[kind_id] for code, held in expected.items()}
        assert counts(client, kind_id) == on_kind
        effects = client.call("effects/of_retiring", id=kind_id)["effects"]
        losses = {effect["code"]: effect["was"]["cartons"] for effect in effects}
        assert losses == {code: held for code, held in on_kind.items() if held}

    # A wider Euro makes all of its approvals lapse, though each of those patterns still fits.
    was = client.call("kinds/get", id=0)["details"]
    wider = {"name": "Euro", "measurements": PALLETS["Euro"] | {"width": 801}}
    client.call("kinds/correct", id=0, change={"was": was, "now": wider})
    assert not any(counts(client, 0).values())
    approve_all_again(client)
    assert counts(client, 0) == {code: held[0] for code, held in expected.items()}


def approve_all_again(client):
    """Sends what the button on Approvals would, until the queue shows no lapsed pattern."""
    times = []
    while lapsed := [it for it in client.call("sheets/queue") if "lapsed" in it["status"]]:
        seen = [it["versions"] for it in lapsed]
        start = time.monotonic()
        assert client.call("approvals/approve_again", seen=seen) == ["approved"] * len(seen)
        times.append(time.monotonic() - start)
    print(f"Approving again took {len(times)} presses, and the slowest took {max(times):.3f} s.")


def counts(client, kind_id):
    start = time.monotonic()
    listed = client.call("cartons/list", kind_id=kind_id)
    print(f"Listing {len(listed)} cartons took {time.monotonic() - start:.3f} s.")
    found = {}
    for line in listed:
        fit = (line.get("recommended") or {}).get("fit")
        found[line["carton"]["details"]["code"]] = fit["layers"] * fit["per_layer"] if fit else 0
    return found


serve(check)
