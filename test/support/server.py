"""Starts the built server for a script, and calls it as the toolroom lead."""
import http.client
import json
import os
import subprocess
import time
import uuid
from contextlib import contextmanager

PORT = int(os.environ["PORT"])
LEAD = {"email": "lead@example.com", "password": "a-long-password"}


def call(name, cookie="", **arguments):
    connection = http.client.HTTPConnection("127.0.0.1", PORT, timeout=60)
    headers = {
        "Content-Type": "application/json",
        "Origin": f"http://127.0.0.1:{PORT}",
        "Cookie": cookie,
        "Idempotency-Key": str(uuid.uuid4()),
    }
    connection.request("POST", f"/_calls/{name}", json.dumps(arguments), headers)
    reply = connection.getresponse()
    body = reply.read()
    connection.close()
    assert reply.status < 300, f"{name}: {reply.status} {body}"
    if name == "account/sign_in":
        return reply.getheader("Set-Cookie").split(";")[0]
    return json.loads(body) if body else None


@contextmanager
def signed_in_to_server():
    settings = {"ADMIN_EMAIL": LEAD["email"], "ADMIN_PASSWORD": LEAD["password"]}
    with open("server.log", "a") as log:
        server = subprocess.Popen([os.environ["PROGRAM"]], env=os.environ | settings, stderr=log)
    try:
        yield sign_in_once_started()
    finally:
        server.terminate()
        server.wait()


def sign_in_once_started():
    for _ in range(600):
        try:
            return call("account/sign_in", **LEAD)
        except ConnectionError:
            time.sleep(0.1)
    raise TimeoutError("the server didn't start")
