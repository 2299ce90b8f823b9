"""Starts the built server and calls its exports, for the scripts in this folder."""

import http.client
import json
import os
import pathlib
import re
import shutil
import socket
import subprocess
import sys
import tempfile
import time

PALLETS = {
    "Euro": {"length": 1200, "width": 800, "height": 144, "weight": 25},
    "Industrial": {"length": 1200, "width": 1000, "height": 162, "weight": 35},
}
LIMITS = {"max_height": 1800, "max_weight": 1000}
ADMIN = {"email": "admin@example.com", "password": "a-long-password"}


class Client:
    def __init__(self, port, log):
        self.port, self.log = port, log
        self.connection = http.client.HTTPConnection("127.0.0.1", port, timeout=60)
        self.headers = {"content-type": "application/json", "origin": f"http://127.0.0.1:{port}"}

    def post(self, export, **arguments):
        self.connection.request("POST", f"/_calls/{export}", json.dumps(arguments), self.headers)
        reply = self.connection.getresponse()
        if cookie := reply.getheader("set-cookie"):
            self.headers["cookie"] = cookie.split(";")[0]
        return reply.status, reply.read()

    def call(self, export, **arguments):
        status, body = self.post(export, **arguments)
        assert status in (200, 204), (export, status, body)
        return json.loads(body) if body else None

    def invite(self, name, email, role):
        """Returns the code in the invitation's link, which the server prints in place of mail."""
        printed = len(self.log.read_bytes())
        self.call("people/invite", name=name, email=email, role=role)
        for _ in range(300):
            if link := re.search(rb"/reset#([\w-]+)", self.log.read_bytes()[printed:]):
                return link[1].decode()
            time.sleep(0.1)
        sys.exit("No invitation was printed.")

    def add_member(self, name, email, role):
        """Returns a client for someone who has accepted an invitation from this one."""
        member, password = Client(self.port, self.log), ADMIN["password"]
        member.call("reset/set_password", code=self.invite(name, email, role), password=password)
        member.call("account/sign_in", email=email, password=password)
        return member


def free_port():
    with socket.socket() as probe:
        probe.bind(("127.0.0.1", 0))
        return probe.getsockname()[1]


def wait_for(port):
    for _ in range(300):
        try:
            return socket.create_connection(("127.0.0.1", port)).close()
        except ConnectionRefusedError:
            time.sleep(0.1)
    sys.exit("The server didn't start.")


def serve(*checks, saved=None):
    """Starts the built server afresh for each check, on one data folder.

    That begins as the archive `saved`, if there is one.
    """
    with tempfile.TemporaryDirectory() as folder:
        if saved:
            shutil.unpack_archive(saved, folder)
        for check in checks:
            serve_from(folder, check)


def serve_from(folder, check):
    port = free_port()
    settings = {
        "PORT": str(port),
        "DATA": f"{folder}/data",
        "ADMIN_EMAIL": ADMIN["email"],
        "ADMIN_PASSWORD": ADMIN["password"],
        "SMTP": "log",
    }
    log = pathlib.Path(folder, "log")
    with log.open("w") as output:
        server = subprocess.Popen(sys.argv[1], env=os.environ | settings, stderr=output)
    try:
        wait_for(port)
        check(Client(port, log))
    finally:
        server.terminate()
        server.wait()
