"""Opens the data folder of a release that didn't save who sent an invitation (saved/0003-*).

Today's server couldn't save this book, so don't make it afresh. Bob is an admin, and has invited
Dee and Eve.
"""

from built_server import ADMIN, serve


def invitations(client):
    everyone = client.call("people/list")
    return {it["name"]: it.get("invited_by") for it in everyone if it["is_invited"]}


def check(client):
    client.call("account/sign_in", email="bob@example.com", password=ADMIN["password"])
    assert invitations(client) == {"Dee": None, "Eve": None}
    client.invite("Eve", "eve@example.com", "packer")
    assert invitations(client) == {"Dee": None, "Eve": "Bob"}

    client.call("account/sign_in", **ADMIN)
    [bob] = [it for it in client.call("people/list") if it["name"] == "Bob"]
    client.call("people/set_disabled", id=bob["id"], is_disabled=True)
    assert invitations(client) == {"Dee": None}


serve(check, saved="book_before_senders.tar.gz")
