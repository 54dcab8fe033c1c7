"""Starts and calls the built server, for the scripts beside this file."""
import contextlib
import http.cookiejar
import json
import os
import subprocess
import time
import urllib.request

URL = os.environ["URL"].rstrip("/")
opener = urllib.request.build_opener(urllib.request.HTTPCookieProcessor(http.cookiejar.CookieJar()))


class Refused(Exception):
    pass


def call(export, **arguments):
    headers = {"content-type": "application/json", "origin": URL}
    request = urllib.request.Request(f"{URL}/_calls/{export}", json.dumps(arguments).encode(), headers)
    try:
        with opener.open(request, timeout=30) as reply:
            return json.loads(reply.read() or "null")
    except urllib.error.HTTPError as refusal:
        raise Refused(f"{export}: {refusal.code} {refusal.read().decode()}")


def sign_in(email):
    call("account/sign_in", email=email, password="a-password")


def wait_for_server():
    for _ in range(300):
        try:
            return opener.open(f"{URL}/healthz", timeout=5).close()
        except OSError:
            time.sleep(0.1)
    raise SystemExit("the server didn't start")


@contextlib.contextmanager
def running():
    """Runs the server in this folder. It prints its mail to server.log."""
    settings = {
        **os.environ,
        "ADMIN_EMAIL": "admin@example.com",
        "ADMIN_PASSWORD": "a-password",
        "SMTP": "log",
    }
    with open("server.log", "a") as log:
        server = subprocess.Popen([os.environ["PROGRAM"]], env=settings, stdout=log, stderr=log)
        try:
            wait_for_server()
            yield server
        finally:
            server.terminate()
            server.wait()
