#!/usr/bin/env python3
"""Has 22 people sew the largest quilt on the built server, all at once, and checks its scores.

It's a checkerboard, which is the most work there can be, since every block of it is a pattern.
"""
import json
import os
import re
import subprocess
import time
import urllib.request
import uuid
from concurrent.futures import ThreadPoolExecutor
from pathlib import Path

URL = os.environ["URL"]
SIDE, PEOPLE, PASSWORD = 16, 22, "a-long-password"
LOG = Path("server.log")


class Browser:
    def __init__(self):
        self.cookie = ""

    def call(self, export, **arguments):
        headers = {
            "Content-Type": "application/json",
            "Cookie": self.cookie,
            "Idempotency-Key": str(uuid.uuid4()),
            "Origin": URL,
        }
        body = json.dumps(arguments).encode()
        request = urllib.request.Request(f"{URL}/_calls/{export}", body, headers)
        with urllib.request.urlopen(request, timeout=30) as reply:
            self.cookie = reply.headers.get("Set-Cookie", self.cookie).split(";")[0]
            return json.loads(reply.read() or "null")


def eventually(attempt):
    for _ in range(600):
        try:
            return attempt()
        except (OSError, IndexError):
            time.sleep(0.05)
    return attempt()


def signed_in(email):
    browser = Browser()
    browser.call("account/sign_in", email=email, password=PASSWORD)
    return browser


def invited(admin, number):
    email = f"quilter{number}@example.com"
    admin.call("people/invite", name=f"Quilter {number}", email=email, role="member")
    code = eventually(lambda: re.findall(r"/reset#([\w.-]+)[^\w.-]", LOG.read_text())[number])
    Browser().call("reset/set_password", code=code, password=PASSWORD)
    return signed_in(email)


def sew_share(member, number, quilt_id):
    for index in range(number, SIDE * SIDE, PEOPLE):
        row, column = divmod(index, SIDE)
        fabric = ["linen", "indigo"][(row + column) % 2]
        design = {"cut": "plain", "upper": fabric, "lower": fabric}
        member.call("sewing/sew", id=quilt_id, space={"row": row, "column": column}, design=design)


def check_scores(history):
    patterns = [pattern for entry in history for pattern in entry["patterns"]]
    points = sum(pattern["rate"] * sum(pattern["shares"].values()) for pattern in patterns)

    # A block of an odd size has all six symmetries. An even one has both diagonals and a half turn.
    counts = {size: (SIDE + 1 - size) ** 2 for size in range(2, SIDE + 1)}
    expected = sum(count * size * size * (6 if size % 2 else 3) for size, count in counts.items())
    assert [entry["number"] for entry in history] == list(range(1, SIDE * SIDE + 1))
    assert (len(patterns), points) == (sum(counts.values()), expected), (len(patterns), points)


def play():
    eventually(lambda: urllib.request.urlopen(f"{URL}/healthz", timeout=5).close())
    admin = signed_in("admin@example.com")
    members = [invited(admin, number) for number in range(PEOPLE)]
    plan = dict(rows=SIDE, columns=SIDE, palette=["linen", "indigo"], allowance=12, time_zone="UTC")
    quilt_id = admin.call("curating/start", title="Checkerboard", plan=plan)

    began = time.monotonic()
    with ThreadPoolExecutor(PEOPLE) as pool:
        list(pool.map(lambda number: sew_share(members[number], number, quilt_id), range(PEOPLE)))
    print(f"Sewing {SIDE * SIDE} patches took {time.monotonic() - began:.1f} s.")
    check_scores(admin.call("quilts/one", id=quilt_id)["history"])


settings = dict(os.environ, ADMIN_EMAIL="admin@example.com", ADMIN_PASSWORD=PASSWORD, SMTP="log")
with LOG.open("w") as log:
    server = subprocess.Popen([os.environ["PROGRAM"]], env=settings, stdout=log, stderr=log)
    try:
        play()
    finally:
        server.terminate()
        server.wait()
