"""Opens two data folders of the last release that knew only one pallet (saved/0002-*).

Today's server couldn't save these books, so don't make them afresh. HISTORY is what that release
showed for the first. The second has one carton, and nothing else.
"""

from built_server import ADMIN, serve

STANDARD = {
    "name": "Standard",
    "measurements": {"length": 1200, "width": 800, "height": 144, "weight": 25},
}

HISTORY = [
    "Admin corrected Beans: height 200 mm → 210 mm",
    "Admin edited Brick, for Beans",
    "Admin sent back Brick, for Beans: “Leans”",
    "Admin added Brick, for Beans",
    "Admin approved Pairs, for Beans",
    "Admin added Pairs, for Beans",
    "Admin recorded Beans: 400 × 300 × 200 mm, 8 kg",
    "Admin set the tower's limits to 1,800 mm and 1,000 kg, on a pallet of 1,200 × 800 × 144 mm and 25 kg",
    "Admin approved Block, for Tea",
    "Admin added Block, for Tea",
    "Admin recorded Tea: 400 × 300 × 250 mm, 10 kg",
    "Admin set the tower's limits to 1,800 mm and 1,000 kg, on a pallet of 1,200 × 1,000 × 162 mm and 35 kg",
]


def history(client):
    return [line["text"] for line in client.call("history/page", size=50)["lines"]]


def recommendations(client):
    found = [line.get("recommended") for line in client.call("cartons/list")]
    return [it and (it["name"], it["fit"]["layers"] * it["fit"]["per_layer"]) for it in found]


def queue(client):
    return [(it["details"]["name"], *it["status"]) for it in client.call("sheets/queue")]


def opens_as_it_was(client):
    client.call("account/sign_in", **ADMIN)
    assert [kind["details"] for kind in client.call("kinds/list")] == [STANDARD]
    assert client.call("limits/current") == {"max_height": 1800, "max_weight": 1000}
    assert recommendations(client) == [("Block", 48), None]
    assert queue(client) == [("Pairs", "lapsed"), ("Brick", "reworked")]
    by, _, reason = client.call("sheets/queue")[1]["status"]["reworked"]
    assert (by, reason) == ("Admin", "Leans")
    assert history(client) == HISTORY


def correct_width(client, width):
    [kind] = client.call("kinds/list")
    typed = STANDARD | {"measurements": STANDARD["measurements"] | {"width": width}}
    client.call("kinds/correct", id=kind["id"], change={"was": kind["details"], "now": typed})


def lapses_on_a_wider_pallet(client):
    opens_as_it_was(client)
    correct_width(client, 810)
    assert recommendations(client) == [None, None]


def comes_back_after_a_restart(client):
    client.call("account/sign_in", **ADMIN)
    assert recommendations(client) == [None, None]
    assert queue(client)[0] == ("Block", "lapsed")
    correct_width(client, 800)
    assert recommendations(client) == [("Block", 48), None]
    assert history(client)[2:] == HISTORY


def opens_with_no_limits(client):
    client.call("account/sign_in", **ADMIN)
    assert client.call("limits/current") is None
    assert client.call("kinds/list") == []
    assert history(client) == ["Admin recorded Tea: 400 × 300 × 250 mm, 10 kg"]


serve(
    opens_as_it_was,
    lapses_on_a_wider_pallet,
    comes_back_after_a_restart,
    saved="book_before_kinds.tar.gz",
)
serve(opens_with_no_limits, saved="book_before_kinds_no_limits.tar.gz")
