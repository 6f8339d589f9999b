"""Starts the built server for the scripts in this folder, and calls it."""
import contextlib
import http.client
import json
import os
import subprocess
import time

ADMIN = {"email": "admin@example.com", "password": "a-long-test-password"}


def post(path, arguments, cookie="", status=200):
    connection = http.client.HTTPConnection("127.0.0.1", os.environ["PORT"], timeout=60)
    with contextlib.closing(connection):
        headers = {"content-type": "application/json", "origin": os.environ["URL"], "cookie": cookie}
        body = json.dumps(arguments, ensure_ascii=False).encode()
        connection.request("POST", f"/_calls/{path}", body, headers)
        response = connection.getresponse()
        text = response.read()
    assert response.status == status, (path, response.status, text)
    return json.loads(text), response.headers


def sign_in():
    for _ in range(300):
        try:
            _, headers = post("account/sign_in", ADMIN)
            return "; ".join(cookie.split(";")[0] for cookie in headers.get_all("set-cookie"))
        except ConnectionRefusedError:
            time.sleep(0.1)
    raise SystemExit("The server didn't start.")


@contextlib.contextmanager
def running_server():
    """Gives a function that calls the server as its admin, and kills the server afterward."""
    settings = {"ADMIN_EMAIL": ADMIN["email"], "ADMIN_PASSWORD": ADMIN["password"]}
    with open("server.log", "a") as log:
        server = subprocess.Popen([os.environ["PROGRAM"]], env=os.environ | settings, stderr=log)
    try:
        cookie = sign_in()
        yield lambda path, status=200, **arguments: post(path, arguments, cookie, status)[0]
    finally:
        server.kill()
        server.wait()
