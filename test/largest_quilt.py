#!/usr/bin/env python3
"""Has 22 people sew the largest quilt on the built server, all at once, and checks its scores.

It's a checkerboard, which is the most work there can be, since every block of it is a pattern.
Each of them first pins two sketches of it, and those are the largest blocks that there are.
They do it twice: a patch at a time, and then by each sewing the rest of the sketch of all of it.
"""
import json
import os
import re
import subprocess
import time
import urllib.request
import uuid
from concurrent.futures import ThreadPoolExecutor
from pathlib import Path

URL = os.environ["URL"]
SIDE, PEOPLE, PASSWORD = 16, 22, "a-long-password"
LOG = Path("server.log")


def square(side):
    return [(down, across) for down in range(side) for across in range(side)]


BLOCKS = [(*corner, size) for size in range(SIDE, 1, -1) for corner in square(SIDE + 1 - size)]


class Browser:
    def __init__(self):
        self.cookie = ""

    def call(self, export, **arguments):
        headers = {
            "Content-Type": "application/json",
            "Cookie": self.cookie,
            "Idempotency-Key": str(uuid.uuid4()),
            "Origin": URL,
        }
        body = json.dumps(arguments).encode()
        request = urllib.request.Request(f"{URL}/_calls/{export}", body, headers)
        with urllib.request.urlopen(request, timeout=30) as reply:
            self.cookie = reply.headers.get("Set-Cookie", self.cookie).split(";")[0]
            return json.loads(reply.read() or "null")


def eventually(attempt):
    for _ in range(600):
        try:
            return attempt()
        except (OSError, IndexError):
            time.sleep(0.05)
    return attempt()


def signed_in(email):
    browser = Browser()
    browser.call("account/sign_in", email=email, password=PASSWORD)
    return browser


def invited(admin, number):
    email = f"quilter{number}@example.com"
    admin.call("people/invite", name=f"Quilter {number}", email=email, role="member")
    code = eventually(lambda: re.findall(r"/reset#([\w.-]+)[^\w.-]", LOG.read_text())[number])
    Browser().call("reset/set_password", code=code, password=PASSWORD)
    return signed_in(email)


def patch_at(row, column):
    fabric = ["linen", "indigo"][(row + column) % 2]
    return {"row": row, "column": column}, {"cut": "plain", "upper": fabric, "lower": fabric}


def pin_share(member, number, quilt_id):
    for top, left, size in BLOCKS[2 * number : 2 * number + 2]:
        designs = [patch_at(top + down, left + across) for down, across in square(size)]
        drawing = {"block": {"top": top, "left": left, "size": size}, "designs": designs}
        member.call("sketching/pin", id=quilt_id, drawing=drawing)


def sew_share(member, number, quilt_id):
    for index in range(number, SIDE * SIDE, PEOPLE):
        space, design = patch_at(*divmod(index, SIDE))
        member.call("sewing/sew", id=quilt_id, space=space, design=design)


def follow_share(member, _number, quilt_id):
    sketches = member.call("quilts/one", id=quilt_id)["sketches"]
    whole = next(sketch for sketch in sketches if sketch["block"]["size"] == SIDE)
    member.call("sewing/sew_the_rest", id=quilt_id, sketch_id=whole["id"], at_most=12)


def check_sketches(quilt):
    outcomes = [ended["outcome"] for entry in quilt["history"] for ended in entry["sketches"]]
    assert (quilt["sketches"], outcomes) == ([], ["finished"] * 2 * PEOPLE), outcomes


def check_scores(history):
    patterns = [pattern for entry in history for pattern in entry["patterns"]]
    points = sum(pattern["rate"] * sum(pattern["shares"].values()) for pattern in patterns)

    # A block of an odd size has all six symmetries. An even one has both diagonals and a half turn.
    counts = {size: (SIDE + 1 - size) ** 2 for size in range(2, SIDE + 1)}
    expected = sum(count * size * size * (6 if size % 2 else 3) for size, count in counts.items())
    assert [entry["number"] for entry in history] == list(range(1, SIDE * SIDE + 1))
    assert (len(patterns), points) == (sum(counts.values()), expected), (len(patterns), points)


def fill_a_quilt(admin, members, sewing):
    plan = dict(rows=SIDE, columns=SIDE, palette=["linen", "indigo"], allowance=12, time_zone="UTC")
    quilt_id = admin.call("curating/start", title="Checkerboard", plan=plan)

    for work, share in [("Pinning", pin_share), sewing]:
        began = time.monotonic()
        with ThreadPoolExecutor(PEOPLE) as pool:
            list(pool.map(lambda number: share(members[number], number, quilt_id), range(PEOPLE)))
        print(f"{work} took {time.monotonic() - began:.1f} s.")

    quilt = admin.call("quilts/one", id=quilt_id)
    check_scores(quilt["history"])
    check_sketches(quilt)


def play():
    eventually(lambda: urllib.request.urlopen(f"{URL}/healthz", timeout=5).close())
    admin = signed_in("admin@example.com")
    members = [invited(admin, number) for number in range(PEOPLE)]
    for sewing in [("Sewing", sew_share), ("Sewing the rest", follow_share)]:
        fill_a_quilt(admin, members, sewing)


settings = dict(os.environ, ADMIN_EMAIL="admin@example.com", ADMIN_PASSWORD=PASSWORD, SMTP="log")
with LOG.open("w") as log:
    server = subprocess.Popen([os.environ["PROGRAM"]], env=settings, stdout=log, stderr=log)
    try:
        play()
    finally:
        server.terminate()
        server.wait()
