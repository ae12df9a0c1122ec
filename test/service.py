"""Starts and calls the built server, whose path is in PROGRAM, on the port in PORT."""
import http.client
import json
import os
import socket
import subprocess
import time

PORT = int(os.environ["PORT"])
STAFF = {"name": "exchange", "password": "a long password"}


def start():
    """Starts the server, and waits until it's listening."""
    settings = {**os.environ, "STAFF_NAME": STAFF["name"], "STAFF_PASSWORD": STAFF["password"]}
    with open("server.log", "a") as log:
        server = subprocess.Popen([os.environ["PROGRAM"]], env=settings, stdout=log, stderr=log)
    while server.poll() is None:
        try:
            socket.create_connection(("127.0.0.1", PORT)).close()
            return server
        except ConnectionRefusedError:
            time.sleep(0.05)
    raise AssertionError("the server didn't start")


def cpu_seconds(server):
    """The time that the server has computed for. Unlike the clock's, other scripts add little to it."""
    fields = open(f"/proc/{server.pid}/stat").read().rpartition(")")[2].split()
    return (int(fields[11]) + int(fields[12])) / os.sysconf("SC_CLK_TCK")


class Refusal(Exception):
    """A call that had to succeed didn't. Its `args` are the path, the status and the reply."""


class Client:
    def __init__(self, token=None):
        self.token = token
        self.connection = http.client.HTTPConnection("127.0.0.1", PORT, timeout=60)

    def call(self, method, path, body=None, status=None):
        """Returns the reply's JSON. Unless another status is expected, the call has to succeed."""
        headers = {"Content-Type": "application/json"}
        if self.token:
            headers["Authorization"] = f"Bearer {self.token}"
        content = None if body is None else json.dumps(body).encode()
        self.connection.request(method, path, content, headers)
        reply = self.connection.getresponse()
        text = reply.read()
        if status:
            assert reply.status == status, (path, reply.status, text)
        elif reply.status >= 300:
            raise Refusal(path, reply.status, text)
        return json.loads(text) if text else None

    def pages(self, path):
        """Follows `next` through a list, and yields each page's items."""
        cursor = ""
        while cursor is not None:
            page = self.call("GET", f"{path}?limit=500&from={cursor}")
            yield page["items"]
            cursor = page["next"]

    def timed(self, label, *arguments):
        began = time.monotonic()
        reply = self.call(*arguments)
        print(f"{time.monotonic() - began:6.2f} s  {label}", flush=True)
        return reply


def log_in_staff():
    return Client(Client().call("POST", "/login", STAFF)["token"])


def add_firm(staff, name, first_month):
    """Returns the new firm's administrator, and its path."""
    account = Client().call("POST", "/join", {"name": name, "password": "another password"})
    details = {"name": name, "first_month": first_month, "admin": account["id"]}
    return Client(account["token"]), "/firms/" + staff.call("POST", "/firms", details)["id"]
