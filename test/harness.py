"""Starts the built server for a script, and calls it."""
import contextlib
import datetime
import json
import os
import subprocess
import time
import urllib.error
import urllib.request

ADMIN_TOKEN = "a-token-for-this-script-alone"
# Yesterday has begun in Java, wherever this runs.
START = datetime.date.today() - datetime.timedelta(1)
slowest = {}


class Refused(Exception):
    pass


def day(n):
    return str(START + datetime.timedelta(n))


def call(token, route, id=None, body=None, query=""):
    method, path = route.split()
    request = urllib.request.Request(
        os.environ["URL"] + path.replace(":id", str(id)) + query,
        method=method,
        data=None if body is None else json.dumps(body, ensure_ascii=False).encode(),
        headers={"Authorization": f"Bearer {token}", "Content-Type": "application/json"},
    )
    began = time.monotonic()
    try:
        reply = urllib.request.urlopen(request, timeout=60).read()
    except urllib.error.HTTPError as e:
        raise Refused(f"{route}: {e.code} {e.read()}") from None
    slowest[route] = max(slowest.get(route, 0), time.monotonic() - began)
    return json.loads(reply) if reply else None


def wait_for_server():
    for _ in range(600):
        try:
            return urllib.request.urlopen(os.environ["URL"] + "/healthz", timeout=5)
        except OSError:
            time.sleep(0.1)
    raise AssertionError("the server didn't start")


def join(name):
    id = call(ADMIN_TOKEN, "POST /accounts", body={"name": name})["id"]
    return id, call(ADMIN_TOKEN, "POST /accounts/:id/token", id)["token"]


def sql(statements):
    """Runs these on the server's database, behind its back."""
    command = ["psql", "-X", "-q", "-v", "ON_ERROR_STOP=1", os.environ["DATABASE_URL"]]
    subprocess.run(command, input=statements, text=True, check=True)


@contextlib.contextmanager
def server(plan_cache_mode=None):
    url = os.environ["DATABASE_URL"]
    if plan_cache_mode:
        url += f"{'&' if '?' in url else '?'}options=-c%20plan_cache_mode%3D{plan_cache_mode}"
    env = {**os.environ, "ADMIN_TOKEN": ADMIN_TOKEN, "DATABASE_URL": url}
    process = subprocess.Popen([os.environ["PROGRAM"]], env=env)
    try:
        wait_for_server()
        yield
    finally:
        process.terminate()
        process.wait()
        for route, seconds in slowest.items():
            print(f"{seconds:6.2f} s  {route}")
        slowest.clear()


def run(play):
    with server():
        play()
