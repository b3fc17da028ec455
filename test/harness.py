"""What the scripts in this folder share: starting the built server, and calling it."""
import http.client
import json
import os
import subprocess
import threading
import time
from contextlib import contextmanager

PASSWORD = "a long password"
MAX_SKIPPERS = 100

_connections = {}  # by thread
_slowest = {}  # in seconds, by the last word of the route


@contextmanager
def running_server(**settings):
    """Starts the server with these environment variables, and kills it afterward."""
    server = subprocess.Popen(
        [os.environ["PROGRAM"]],
        stdout=subprocess.PIPE,
        stderr=subprocess.DEVNULL,
        env={**os.environ, **settings},
    )
    try:
        assert server.stdout.readline(), "the server didn't start"
        yield
    finally:
        server.kill()
        server.wait()
        _connections.clear()


def _connection():
    thread = threading.current_thread()
    if thread not in _connections:
        _connections[thread] = http.client.HTTPConnection("127.0.0.1", int(os.environ["PORT"]))
    return _connections[thread]


def print_slowest():
    print("slowest, in ms:", {route: round(1000 * seconds) for route, seconds in _slowest.items()})


class UnexpectedStatus(Exception):
    def __init__(self, status, path, body):
        super().__init__(status, path, body)
        self.status = status


class Client:
    """Each call returns the reply's JSON. It raises UnexpectedStatus unless the reply has `status`,
    or any success if that isn't given. `address` counts only if the server is behind a proxy.
    """

    def __init__(self, address=None):
        self.headers = {"content-type": "application/json"}
        if address:
            self.headers["x-forwarded-for"] = address

    def get(self, path, status=200):
        return self._call("GET", path, None, status)

    def post(self, path, body=None, status=None):
        return self._call("POST", path, body, status)

    def put(self, path, body, status=200):
        return self._call("PUT", path, body, status)

    def _call(self, method, path, body, status):
        connection, began = _connection(), time.monotonic()
        connection.request(method, path, None if body is None else json.dumps(body), self.headers)
        reply = connection.getresponse()
        text = reply.read()
        route = [part for part in path.split("/") if part.isalpha()][-1]
        _slowest[route] = max(_slowest.get(route, 0), time.monotonic() - began)

        is_expected = reply.status == status if status else reply.status < 300
        if not is_expected:
            raise UnexpectedStatus(reply.status, path, text)
        return json.loads(text) if text else None


def _enter(path, name, address, status):
    member = Client(address)
    token = member.post(path, {"name": name, "password": PASSWORD}, status)["token"]
    member.headers["authorization"] = f"Bearer {token}"
    return member


def sign_up(name, address=None):
    return _enter("/join", name, address, None)


def log_in(name):
    return _enter("/login", name, None, 200)


def sign_up_largest_fleet():
    """Returns a scientist, and as many skippers as a game allows."""
    return sign_up("scientist"), [sign_up(f"skipper{n}") for n in range(MAX_SKIPPERS)]


def list_beds():
    return [bed["bed"] for bed in Client().get("/bay")["beds"]]


def gather(host, skippers, scientist=None, title="Spring", **terms):
    """Makes a game, seats its players and returns its path. The host is one of the players."""
    role = "scientist" if host is scientist else "skipper"
    made = host.post("/games", {"title": title, "role": role, "terms": terms})
    for player in [*skippers, scientist]:
        if player and player is not host:
            code = made["codes"]["scientist" if player is scientist else "skipper"]
            player.post("/seats", {"code": code})
    return f"/games/{made['id']}"


def set_sail(host, skippers, scientist=None, **terms):
    """The same, with year 1 open."""
    game = gather(host, skippers, scientist, **terms)
    host.post(f"{game}/start")
    return game
