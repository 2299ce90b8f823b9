"""Checks where the page draws what people have typed, and the words and numbers around it."""

from browser import open_tab
from large_book import ADMIN, PALLETS, TOWER, serve

TEA = {"length": 400, "width": 300, "height": 250, "weight": 10}
BLOCK = [{"id": i, "lay": "crosswise", "count": 4} for i in range(2)]


def add_pattern(client, carton_id, name, is_approved=False, **details):
    details = {"name": name, "rows": BLOCK} | details
    pattern_id = client.call("patterns/add", carton_id=carton_id, details=details)
    if is_approved:
        client.call("approvals/approve", seen=client.call("sheets/get", id=pattern_id)["versions"])
    return pattern_id


def correct(client, things, id, **typed):
    was = client.call(f"{things}/get", id=id)["details"]
    client.call(f"{things}/correct", id=id, change={"was": was, "now": was | typed})


def expect_drawn(tab, selector, expected):
    """One of the paragraphs has these characters, from left to right, if spaces are left out."""
    paragraphs = tab.paragraphs(selector)
    drawn = ["".join(g.char for g in sorted(it, key=lambda g: g.left)) for it in paragraphs]
    assert expected.replace(" ", "") in drawn, (expected, drawn)


def check_arabic_and_hebrew(client):
    client.call("account/sign_in", **ADMIN)
    client.call("limits/set", change={"was": None, "now": TOWER})
    client.call("kinds/add", details={"name": "Euro", "measurements": PALLETS["Euro"]})
    tea, euro, first, second = "شاي", "אירו", "תה", "קפה"
    details = {"code": f"{tea}-12", "name": tea, "measurements": TEA}
    carton_id = client.call("cartons/add", details=details)
    add_pattern(client, carton_id, "Block", is_approved=True)
    add_pattern(client, carton_id, "Spare")

    with open_tab(client) as tab:
        tab.sign_in(**ADMIN)
        facts = f"12-{tea[::-1]} · 400 × 300 × 250 mm · 10 kg"
        tab.visit(f"/cartons/{carton_id}", ".plan")
        for is_printing in [True, False]:
            tab.set_printing(is_printing)
            expect_drawn(tab, "hgroup", facts)
        tab.visit("/approvals", ".queue li")
        expect_drawn(tab, "hgroup", facts)
        tab.visit("/history", ".history li")
        expect_drawn(tab, ".history p", f"Admin recorded {tea[::-1]}: 400 × 300 × 250 mm, 10 kg")

        correct(client, "kinds", 0, name=euro)
        correct(client, "cartons", carton_id, name=first)
        correct(client, "cartons", carton_id, name=second)
        tab.visit(f"/cartons/{carton_id}", ".plan")
        expect_drawn(tab, ".kind", f"On {euro[::-1]}, 1,200 × 800 × 144 mm")
        expect_drawn(tab, "[role=tab]", f"{euro[::-1]}: 48 cartons")
        tab.visit("/history", ".history li")
        for was, now in [(tea[::-1], first[::-1]), (first[::-1], second[::-1])]:
            expect_drawn(tab, ".history p", f"Admin corrected {now}: name {was} → {now}")


serve(check_arabic_and_hebrew)
