#!/usr/bin/env python3
"""Runs the built server on real sockets and files.

It starts in an empty folder, with the program's path in PROGRAM and a free port in PORT.
"""
import http.client
import json
import os
import subprocess

LOGIN = {"name": "admin", "password": "a long password"}


def start():
    settings = dict(os.environ, ADMIN_NAME=LOGIN["name"], ADMIN_PASSWORD=LOGIN["password"])
    server = subprocess.Popen([os.environ["PROGRAM"]], env=settings, stdout=subprocess.PIPE)
    assert server.stdout.readline(), "the server didn't start"
    return server


def call(token, method, path, body=None):
    headers = {"content-type": "application/json"}
    if token:
        headers["authorization"] = f"Bearer {token}"
    connection = http.client.HTTPConnection("127.0.0.1", int(os.environ["PORT"]), timeout=60)
    connection.request(method, path, None if body is None else json.dumps(body), headers)
    reply = connection.getresponse()
    text = reply.read()
    connection.close()
    assert reply.status < 300, (method, path, reply.status, text[:300])
    return json.loads(text) if text else None


server = start()
try:
    admin = call(None, "POST", "/login", LOGIN)["token"]
    call(admin, "PUT", "/books/b1", {"name": "Kallocain", "recordings": []})

    server.kill()
    server.wait()
    server = start()
    assert call(admin, "GET", "/titles/b1")["name"] == "Kallocain"

    server.terminate()
    assert server.wait(10) == 0, "the server didn't stop cleanly"
finally:
    server.kill()
