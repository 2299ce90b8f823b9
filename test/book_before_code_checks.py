"""Opens the data folder of a release that let a code have a hidden character (saved/0001-*).

Today's server couldn't save this book, so don't make it afresh. It has two cartons:
- TEA-12, with Block, which is approved, and Brick, which was sent back with "Leans".
- TEA-12 followed by a zero-width space, with Pairs, which is approved.
"""

from built_server import ADMIN, serve

TWIN = "TEA-12\u200b"


def recommendation(line):
    best = line["recommended"]
    count = best["fit"]["layers"] * best["fit"]["per_layer"]
    return line["carton"]["details"]["code"], best["name"], count


def check_twin(client, carton_id):
    def correct(**typed):
        was = client.call("cartons/get", id=carton_id)["details"]
        return client.post("cartons/correct", id=carton_id, change={"was": was, "now": was | typed})

    taller = {"length": 400, "width": 300, "height": 260, "weight": 10}
    assert correct(measurements=taller)[0] == 200
    assert correct(code=f"{TWIN}\t")[0] == 200
    assert b"hidden character" in correct(code="TEA-13\u200b")[1]
    assert correct(code="TEA-13")[0] == 200
    assert b"hidden character" in correct(code=TWIN)[1]

    saved = client.call("cartons/get", id=carton_id)["details"]
    assert (saved["code"], saved["measurements"]["height"]) == ("TEA-13", 260)


def check_reason(client, carton_id):
    _, brick = client.call("sheets/for_carton", carton_id=carton_id)
    change = {"was": brick["details"], "now": brick["details"] | {"note": "Labels out."}}
    client.call("patterns/update", id=brick["id"], change=change)
    [queued] = client.call("sheets/queue")
    by, _, reason = queued["status"]["reworked"]
    assert (by, reason) == ("Admin", "Leans")


def check(client):
    client.call("account/sign_in", **ADMIN)
    tea, twin = client.call("cartons/list")
    assert recommendation(tea) == ("TEA-12", "Block", 48)
    assert recommendation(twin) == (TWIN, "Pairs", 36)
    check_reason(client, tea["carton"]["id"])
    check_twin(client, twin["carton"]["id"])


serve(check, saved="book_before_code_checks.tar.gz")
