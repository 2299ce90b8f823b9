"""Checks where the page draws what people have typed, and the words and numbers around it."""

import itertools
import json
import re

from browser import open_tab
from built_server import ADMIN, LIMITS, PALLETS, serve

TEA = {"length": 400, "width": 300, "height": 250, "weight": 10}
BLOCK = [{"id": i, "lay": "crosswise", "count": 4} for i in range(2)]


def add_pattern(client, carton_id, name, is_approved=False, **details):
    details = {"name": name, "rows": BLOCK} | details
    pattern_id = client.call("patterns/add", carton_id=carton_id, details=details)
    if is_approved:
        client.call("approvals/approve", seen=client.call("sheets/get", id=pattern_id)["versions"])
    return pattern_id


def correct(client, things, id, **typed):
    was = client.call(f"{things}/get", id=id)["details"]
    client.call(f"{things}/correct", id=id, change={"was": was, "now": was | typed})


def expect_drawn(tab, expected):
    """One of the paragraphs has these characters, from left to right, if spaces are left out."""
    drawn = [it for _, it in tab.paragraphs()]
    assert expected.replace(" ", "") in drawn, (expected, drawn)


def check_arabic_and_hebrew(client):
    client.call("account/sign_in", **ADMIN)
    client.call("limits/set", change={"was": None, "now": LIMITS})
    client.call("kinds/add", details={"name": "Euro", "measurements": PALLETS["Euro"]})
    tea, euro, first, second = "شاي", "אירו", "תה", "קפה"
    details = {"code": f"{tea}-12", "name": tea, "measurements": TEA}
    carton_id = client.call("cartons/add", details=details)
    add_pattern(client, carton_id, "Block", is_approved=True)
    add_pattern(client, carton_id, "Spare")

    with open_tab(client) as tab:
        tab.sign_in(**ADMIN)
        facts = f"12-{tea[::-1]} · 400 × 300 × 250 mm · 10 kg"
        tab.visit(f"/cartons/{carton_id}", ".plan")
        for is_printing in [True, False]:
            tab.set_printing(is_printing)
            expect_drawn(tab, facts)
        tab.visit("/approvals", ".queue li")
        expect_drawn(tab, facts)
        tab.visit("/history", ".history li")
        expect_drawn(tab, f"Admin recorded {tea[::-1]}: 400 × 300 × 250 mm, 10 kg")

        correct(client, "kinds", 0, name=euro)
        correct(client, "cartons", carton_id, name=first)
        correct(client, "cartons", carton_id, name=second)
        tab.visit(f"/cartons/{carton_id}", ".plan")
        expect_drawn(tab, f"On {euro[::-1]}, 1,200 × 800 × 144 mm")
        expect_drawn(tab, f"{euro[::-1]}: 48 cartons")
        tab.visit("/history", ".history li")
        for was, now in [(tea[::-1], first[::-1]), (first[::-1], second[::-1])]:
            expect_drawn(tab, f"Admin corrected {now}: name {was} → {now}")


# ## Every screen

# Each is what someone types, and how that's drawn when it's alone. The first shows up any place
# that doesn't set it apart, since its "!" then goes to the wrong end.
HEBREW = ("שלום {}!", "!{}םולש")
OTHERS = [
    ("شاي-{}", "{}-ياش"),
    ("Tea {} שלום", "Tea{}םולש"),
    ("\U0001E900\U0001E901 {}!", "!{}\U0001E901\U0001E900"),  # Adlam
    ("{} ٣ ٤", "{}٤٣"),  # no letters, but Arabic digits
    ("{}x\u202eab", "{}xba"),  # an override that's never ended
    ("{}x\u2069\u202eab", "{}xba"),  # the same, after the end of an isolate that never began
    ("{}x\u2067של!", "{}x!לש"),  # an isolate that's never ended
    ("של\u2029ום {}!", "!{}םולש"),  # a paragraph separator
]

# The title, a select's options and a refusal have no place to measure, so they're given one.
DRAW_APART = """texts => {
  const options = [...document.querySelectorAll("option")].map(it => it.textContent)
  for (const textContent of [document.title, ...options, ...texts]) {
    document.body.append(Object.assign(document.createElement("p"), {textContent}))
  }
}"""

FIELDS = """() => [...document.querySelectorAll("input, textarea")].map(it => {
  const {direction, unicodeBidi} = getComputedStyle(it)
  return [it.value, direction == "rtl" || unicodeBidi == "plaintext"]
})"""


class Typist:
    """Makes up a different text for each thing, and knows how each should be drawn."""

    def __init__(self):
        self.drawn, self.numbers, self.faults = {}, itertools.count(100), set()

    def __call__(self, sample=HEBREW):
        number = next(self.numbers)
        typed, drawn = (it.format(number) for it in sample)
        self.drawn[re.sub("[ \u2029-\u202e\u2066-\u2069]", "", typed)] = drawn
        return typed

    def check(self, tab, refusals=()):
        """All is drawn from left to right, but each typed text just as it would be alone."""
        tab.run(DRAW_APART, refusals)
        typed = re.compile("|".join(map(re.escape, self.drawn)))
        paragraphs = tab.paragraphs()
        assert any(typed.search(text) for text, _ in paragraphs), paragraphs
        for text, drawn in paragraphs:
            if drawn != typed.sub(lambda it: self.drawn[it[0]], text):
                self.faults.add(text)
        for value, is_right_to_left in tab.run(FIELDS):
            if value.startswith("שלום") and not is_right_to_left:
                self.faults.add(f"the field with {value}")


def refusal(client, export, **arguments):
    status, body = client.post(export, **arguments)
    assert 400 <= status < 500, (export, status, body)
    return json.loads(body)["message"]


def check_every_screen(admin):
    text = Typist()
    admin.call("account/sign_in", **ADMIN)
    sue = admin.add_member(text(), "sue@example.com", "supervisor")
    sue.invite(text(), "dee@example.com", "packer")
    sue.call("limits/set", change={"was": None, "now": LIMITS})
    kinds = [{"name": text(), "measurements": PALLETS["Euro"]} for _ in range(3)]
    for kind in kinds:
        sue.call("kinds/add", details=kind)
    carton = {"code": text(), "name": text(), "measurements": TEA}
    tea = sue.call("cartons/add", details=carton)

    def sheet(pattern_id):
        return sue.call("sheets/get", id=pattern_id)

    def add(kind_id, is_approved, rows=BLOCK):
        return add_pattern(sue, tea, text(), is_approved, kind_id=kind_id, rows=rows, note=text())

    approved, waiting, sent_back, reworked, deleted = (add(0, i == 0) for i in range(5))
    overhanging, lapsed, retired = add(1, True), add(1, True, BLOCK[:1]), add(2, False)
    for it in [sent_back, reworked]:
        sue.call("approvals/send_back", seen=sheet(it)["versions"], reason=text())
    was = sheet(reworked)["details"]
    sue.call("patterns/update", id=reworked, change={"was": was, "now": was | {"name": text()}})
    sue.call("patterns/delete", seen=sheet(deleted)["versions"])
    gone = sue.call("cartons/add", details=carton | {"code": text(), "name": text()})
    correct(sue, "cartons", gone, code=text(), name=text(), measurements=TEA | {"height": 260})
    sue.call("cartons/delete", seen=sue.call("cartons/get", id=gone))
    correct(sue, "kinds", 1, name=text(), measurements=PALLETS["Euro"] | {"width": 799})
    for export in ["retire", "bring_back", "retire"]:
        sue.call(f"kinds/{export}", seen=sue.call("kinds/get", id=2))

    with open_tab(admin) as tab:
        tab.sign_in("sue@example.com", ADMIN["password"])

        def look(address, selector, click=(), type=None):
            """Checks a screen once it shows the selector, after any presses or typing."""
            tab.visit(address, "main h1")
            for target in click:
                tab.click(target)
            if type:
                tab.type(*type)
            tab.wait_for(selector)
            text.check(tab)

        look("/", "tbody svg", type=("[type=search]", carton["code"]))
        look("/?kind=2", "tbody .badge")
        look(f"/cartons/{tea}?kind=1", ".history li")
        look(f"/cartons/{tea}", "dialog[open]", click=["[aria-label='Delete carton']"])
        look(f"/cartons/{tea}/correct", ".effects li")
        look(f"/cartons/{tea}/new-pattern", ".kind")
        for it in [approved, waiting, sent_back, reworked, lapsed, retired]:
            look(f"/patterns/{it}", "dialog[open]", click=["[aria-label='Delete pattern']"])
        look(f"/patterns/{reworked}/edit", ".kind")
        look("/approvals", "dialog[open]", ["[aria-label^='Send back']"], ("textarea", text()))
        look("/approvals", ".report li", click=["main > header button", "dialog .primary"])
        look(f"/patterns/{waiting}", "[data-kind=success]", click=["article .primary"])
        look("/tower", ".effects li", type=("form input", "1000"))
        look("/tower", "aside .danger", type=("form input", "100"))
        look("/tower/kinds/0/correct", ".effects li", type=("[inputmode=numeric]", "1201"))
        look("/tower/kinds/0/retire", ".effects li")
        look("/history", ".history li")
        look("/people", ".list li", type=("[name=name]", text()))

        # Stet's own words for a clash between two edits, and for a draft whose form has gone.
        look(f"/cartons/{tea}/correct", "form", type=("form input", text()))
        carton["code"] = text()
        correct(sue, "cartons", tea, code=carton["code"])
        tab.click("form .primary")
        tab.wait_for(".field-error")
        text.check(tab)
        look(f"/patterns/{sent_back}/edit", "form", type=("textarea", text()))
        sue.call("patterns/delete", seen=sheet(sent_back)["versions"])
        tab.wait_for(".draft dd")
        text.check(tab)

        tab.set_printing(True)
        look(f"/cartons/{tea}", ".plan")
        tab.set_printing(False)

        sue.call("kinds/retire", seen=sue.call("kinds/get", id=1))
        [outcome] = sue.call("approvals/approve_again", seen=[sheet(overhanging)["versions"]])
        text.check(tab, [
            outcome["changed"],
            refusal(sue, "approvals/approve", seen=sheet(retired)["versions"]),
            refusal(sue, "cartons/add", details=carton),
            refusal(sue, "kinds/add", details=kinds[0]),
            refusal(sue, "kinds/retire", seen=sue.call("kinds/get", id=0)),
            refusal(sue, "limits/set", change={"was": LIMITS, "now": LIMITS | {"max_height": 1}}),
            refusal(sue, "patterns/add", carton_id=tea, details=sheet(approved)["details"]),
            refusal(sue, "patterns/add", carton_id=tea, details=sheet(retired)["details"]),
        ])

        for sample in OTHERS:
            correct(sue, "cartons", tea, name=text(sample))
            pattern_id = add_pattern(sue, tea, text(sample))
            sue.call("approvals/send_back", seen=sheet(pattern_id)["versions"], reason=text(sample))
            look(f"/patterns/{pattern_id}", ".plan")
        look("/history", ".history li")

    assert not text.faults, "\n".join([f"{len(text.faults)} are out of order:", *text.faults])


serve(check_every_screen)
serve(check_arabic_and_hebrew)
