"""What the scripts in this folder share, to start the built server and call it."""
import json
import os
import subprocess
import time
import urllib.error
import urllib.request
from contextlib import contextmanager

ADMIN = "the-admin-token-for-this-script"
PORT = int(os.environ["PORT"])
MAX_ITEMS = 10_000


def send(token, method, path, body=None, port=PORT):
    request = urllib.request.Request(
        f"http://127.0.0.1:{port}{path}",
        data=None if body is None else json.dumps(body, ensure_ascii=False).encode(),
        headers={"Authorization": f"Bearer {token}", "Content-Type": "application/json"},
        method=method,
    )
    try:
        reply = urllib.request.urlopen(request, timeout=60)
    except urllib.error.HTTPError as refusal:
        reply = refusal
    return reply.status, json.loads(reply.read() or "null")


def call(token, method, path, body=None):
    started = time.monotonic()
    status, reply = send(token, method, path, body)
    assert status < 300, (method, path, status, reply)
    if (seconds := time.monotonic() - started) > 0.5:
        print(f"{seconds:.1f} s: {method} {path}")
    return reply


def wait_until_up(port):
    for _ in range(300):
        try:
            return urllib.request.urlopen(f"http://127.0.0.1:{port}/healthz", timeout=5)
        except OSError:
            time.sleep(0.1)
    raise SystemExit("the server didn't start")


@contextmanager
def serving(ports):
    servers = [
        subprocess.Popen(os.environ["PROGRAM"], env={**os.environ, "ADMIN_TOKEN": ADMIN, "PORT": str(port)})
        for port in ports
    ]
    try:
        for port in ports:
            wait_until_up(port)
        yield
    finally:
        for server in servers:
            server.terminate()
            server.wait()


def run_sql(statements):
    subprocess.run(["psql", "--no-psqlrc", "--quiet", os.environ["DATABASE_URL"], "--command", statements], check=True)


def add_party(role):
    party_id = call(ADMIN, "POST", "/accounts", {"name": role, "role": role})["id"]
    return party_id, call(ADMIN, "POST", f"/accounts/{party_id}/token")["token"]


def open_move(officer):
    family_id, family = add_party("family")
    move = call(officer, "POST", "/moves", {"family_id": family_id, "allowance_lb": 8000})
    return f"/moves/{move['id']}", family


def book(officer, move, kind):
    mover_id, mover = add_party("mover")
    shipment = call(officer, "POST", f"{move}/shipments", {"kind": kind, "mover_id": mover_id})
    return f"/shipments/{shipment['id']}", mover


def inventory(tags, description="Carton", weight_lb=40):
    return {"items": [{"tag": tag, "description": description, "weight_lb": weight_lb} for tag in tags]}


def signature(tags, signed_on):
    return {"signed_by": "Sam", "signed_on": signed_on, "tags": tags}


def amounts(tags, **cents):
    return {"items": [{"tag": tag, **cents} for tag in tags]}
