#!/usr/bin/env python3
"""Runs two copies of the built server on one database, and checks them against Python's fractions."""

import json
import os
import random
import subprocess
import threading
import time
import urllib.error
import urllib.request
from concurrent.futures import ThreadPoolExecutor
from contextlib import contextmanager
from fractions import Fraction

PORTS = [int(os.environ["PORT"]) + n for n in range(2)]
PASSWORD = "a password for this script"
MAX_COUNT = 2**32 - 1
FIELDS_FOR_DRIVES = "model version format kp ki kp_raw ki_raw max_error steps published_by published_at".split()


def call(path, token=None, body=None, copy=0):
    request = urllib.request.Request(f"http://127.0.0.1:{PORTS[copy]}{path}")
    if token:
        request.add_header("authorization", f"Bearer {token}")
    if body is not None:
        request.add_header("content-type", "application/json")
        request.data = json.dumps(body).encode()
    try:
        reply = urllib.request.urlopen(request, timeout=60)
    except urllib.error.HTTPError as refusal:
        reply = refusal
    with reply:
        is_json = "json" in reply.headers.get("content-type", "")
        return reply.status, json.load(reply) if is_json else None


def expect(status, *args, **options):
    got, body = call(*args, **options)
    assert got == status, (args, got, body)
    return body


def wait_until_serving(copy):
    for _ in range(600):
        try:
            return expect(200, "/healthz", copy=copy)
        except OSError:
            time.sleep(0.1)
    raise AssertionError("the server didn't start")


def new_drive(token, model, serial):
    drive = expect(201, f"/models/{model}/drives", token, {"serial": serial})["id"]
    return drive, expect(201, f"/drives/{drive}/key", token, {"password": PASSWORD})["key"]


def new_model_and_drive(token, model):
    expect(201, "/models", token, {"name": model})
    return new_drive(token, model, "\U0001f50c" * 100)


@contextmanager
def polling(count, poll):
    """While the block runs, thread n of `count` keeps calling poll(n). It fails if any of those do."""
    done = threading.Event()

    def repeat(n):
        while not done.is_set():
            poll(n)

    with ThreadPoolExecutor(count) as pool:
        pollers = [pool.submit(repeat, n) for n in range(count)]
        try:
            yield
        finally:
            done.set()
    for poller in pollers:
        poller.result()


def as_fetched(shown):
    return {name: shown[name] for name in FIELDS_FOR_DRIVES}


def proposal(word_bits, fraction_bits, kp, ki, max_error, steps):
    format = {"word_bits": word_bits, "fraction_bits": fraction_bits}
    return {"format": format, "kp": kp, "ki": ki, "max_error": max_error, "steps": steps}


def random_proposal(rng):
    """Leans toward the ends of the format's range and the accumulator's limit."""
    word_bits, fraction_bits = rng.randint(1, 64), rng.randint(0, 64)
    edge = 2 ** (word_bits - 1)

    def gain():
        inside = rng.randrange(-edge, edge) >> rng.randrange(word_bits)
        raw = rng.choice([inside] * 12 + [-edge - 1, -edge, edge - 1, edge])
        places = fraction_bits + rng.randint(0, 20)
        units = raw * 10**places // 2**fraction_bits + rng.choice([0] * 12 + [-1, 1])
        digits = str(abs(units)).zfill(places + 1) + "0"
        plain = f"{'-' * (units < 0)}{digits[:-places - 1]}.{digits[-places - 1:]}"
        return raw, rng.choice([plain, f"{units}e-{places}"])

    (_, kp), (ki_raw, ki) = gain(), gain()
    max_error = rng.randint(1, 2 ** rng.randint(1, 32) - 1)
    last_safe = (2**31 - 1) // (max(abs(ki_raw), 1) * max_error)
    steps = rng.choice([max(last_safe, 1), last_safe + 1, rng.randint(1, MAX_COUNT)])
    return proposal(word_bits, fraction_bits, kp, ki, max_error, steps)


def check_upload(token, model, key, sent):
    """Works out the answer from the spec's words, and returns whether the set was accepted."""
    scale, edge = 2 ** sent["format"]["fraction_bits"], 2 ** (sent["format"]["word_bits"] - 1)
    raw = {name: Fraction(sent[name]) * scale for name in ("kp", "ki")}
    misfits = [name for name, n in raw.items() if n.denominator != 1 or not -edge <= n < edge]
    worst_case = abs(raw["ki"]) * sent["max_error"] * sent["steps"]
    problems = [f"{name}_not_representable" for name in misfits]
    if "ki" not in misfits and worst_case >= 2**31:
        problems.append("integrator_overflow")

    reply = expect(422 if problems else 201, f"/models/{model}/gain-sets", token, sent)
    if problems:
        assert [problem["code"] for problem in reply["problems"]] == problems, (sent, reply)
        assert Fraction(reply["worst_case"]) == worst_case, (sent, reply)
        for name, problem in zip(misfits, reply["problems"]):
            below, above = min(raw[name].__floor__(), edge - 1), max(raw[name].__ceil__(), -edge)
            sides = {side: n for side, n in [("below", below), ("above", above)] if -edge <= n < edge}
            got = {side: Fraction(n) * scale for side, n in problem["nearest"].items()}
            assert got == sides, (sent, reply)
        return False

    assert expect(200, "/gains", key, copy=1) == as_fetched(reply)
    for name in raw:
        assert reply[f"{name}_raw"] == raw[name] == Fraction(reply[name]) * scale, (sent, reply)
    for name in ("format", "max_error", "steps"):
        assert reply[name] == sent[name], (sent, reply)
    return True


def check_verdicts(token):
    _, key = new_model_and_drive(token, "random")
    rng = random.Random(1)
    accepted = sum(check_upload(token, "random", key, random_proposal(rng)) for _ in range(1500))
    assert 150 < accepted < 1350, accepted


def check_largest_inputs(token):
    model = "m" * 100
    drive, key = new_model_and_drive(token, model)
    huge, tiny = "9" * 200 + "e999", "-0." + "9" * 199 + "e-999"
    for kp, ki in [(huge, huge), (tiny, tiny), ("-0.5", "-0.5"), ("-0.5", "0")]:
        check_upload(token, model, key, proposal(64, 64, kp, ki, MAX_COUNT, MAX_COUNT))
    expect(400, f"/models/{model}/gain-sets", token, proposal(64, 64, "9" * 65_000, "0", 1, 1))
    expect(413, f"/models/{model}/gain-sets", token, proposal(64, 64, "9" * 66_000, "0", 1, 1))
    expect(400, f"/models/{model}/gain-sets?{'x' * 30_000}", token, proposal(64, 64, "0", "0", 1, 1))

    padded = " " * 32_000 + "x" * 100 + " " * 32_000
    assert expect(201, f"/models/{model}/drives", token, {"serial": padded})["serial"] == "x" * 100
    expect(400, f"/models/{model}/drives", token, {"serial": "x" * 65_000})

    withdraw = f"/models/{model}/gain-sets/1/withdraw"
    expect(400, withdraw, token, {"reason": "x" * 65_000})
    reason = "\U0001f50c" * 500
    assert expect(200, withdraw, token, {"reason": reason})["withdrawn_reason"] == reason
    expect(404, f"/models/{model}/gain-sets/{2**63 - 1}/release", token, {})

    for version in [2**63 - 1, -(2**63), 10**4000, "9" * 65_000]:
        assert expect(400, f"/drives/{drive}/hold", token, {"version": version})["field"] == "version"
    expect(404, f"/drives/{2**63 - 1}/hold", token, {"version": 1})


def check_racing_uploads_and_revocation(token):
    drive, key = new_model_and_drive(token, "raced")

    def upload(n):
        sent = proposal(16, 15, "0.25", "0.5", 1, n + 1)
        return expect(201, "/models/raced/gain-sets", token, sent, copy=n % 2)

    with ThreadPoolExecutor(8) as pool:
        published = sorted(pool.map(upload, range(200)), key=lambda reply: reply["version"])
    assert [reply["version"] for reply in published] == list(range(1, 201))
    assert expect(200, "/gains", key, copy=1) == as_fetched(published[-1])

    expect(200, f"/drives/{drive}/revoke", token, {}, copy=0)
    expect(401, "/gains", key, copy=1)


def check_racing_registrations(token):
    expect(201, "/models", token, {"name": "units"})

    def register(n):
        serial = ["ab-{}", "AB-{}", "Ab-{} ", "aB-{}\n"][n % 4].format(n // 20)
        return call("/models/units/drives", token, {"serial": serial}, copy=n // 2 % 2)[0]

    with ThreadPoolExecutor(20) as pool:
        statuses = list(pool.map(register, range(1000)))
    for first in range(0, 1000, 20):
        assert sorted(statuses[first : first + 20]) == [201] + [409] * 19, statuses


def check_stages_while_drives_poll(token):
    """Each even version is tried and then withdrawn, and each odd one is tried and released."""
    bench, bench_key = new_model_and_drive(token, "polled")
    _, field_key = new_drive(token, "polled", "field")
    sets, sent = "/models/polled/gain-sets", proposal(16, 15, "0.25", "0.5", 1, 1)
    expect(201, sets, token, sent)
    withdrawn, may_be_released = set(), {1}

    def poll(n):
        key = [bench_key, field_key][n % 2]
        gone = withdrawn.copy()
        version = expect(200, "/gains", key, copy=n // 2 % 2)["version"]
        assert version not in gone and (key == bench_key or version in may_be_released)

    with polling(16, poll):
        for version in range(2, 42):
            expect(200, f"/drives/{bench}/bench", token, {"bench": False})
            expect(201, sets, token, {**sent, "trial": True}, copy=1)
            assert expect(409, f"{sets}/{version}/release", token, {})["code"] == "not_tried"
            expect(200, f"/drives/{bench}/bench", token, {"bench": True}, copy=1)
            assert expect(200, "/gains", bench_key)["version"] == version
            listed = expect(200, "/models/polled/drives", token, copy=1)["items"]
            assert listed[0]["fetched_version"] == version, listed
            if version % 2:
                may_be_released.add(version)
                expect(200, f"{sets}/{version}/release", token, {}, copy=1)
            else:
                expect(200, f"{sets}/{version}/withdraw", token, {"reason": "rings"})
                withdrawn.add(version)


def check_holds_while_drives_poll(token):
    """The hold moves up one version at a time, and the newest release stays ahead of it."""
    held, held_key = new_model_and_drive(token, "signed-off")
    _, free_key = new_drive(token, "signed-off", "free")
    sets, sent = "/models/signed-off/gain-sets", proposal(16, 15, "0.25", "0.5", 1, 1)
    for _ in range(3):
        expect(201, sets, token, sent)
    expect(200, f"/drives/{held}/hold", token, {"version": 1})
    asked, answered = 1, 1

    def poll(n):
        at_start = answered
        assert at_start <= expect(200, "/gains", held_key, copy=n % 2)["version"] <= asked
        assert expect(200, "/gains", free_key, copy=n % 2)["version"] >= at_start + 2

    with polling(16, poll):
        for version in range(2, 42):
            expect(201, sets, token, sent)
            asked = version
            expect(200, f"/drives/{held}/hold", token, {"version": version}, copy=version % 2)
            answered = version
            assert expect(200, "/gains", held_key, copy=1 - version % 2)["version"] == version


def check_replies_while_a_drive_polls(token, model):
    """Each change leaves the drive with nothing to fetch, so the list then shows it as at that change."""
    drive, key = new_model_and_drive(token, model)
    sets, sent = f"/models/{model}/gain-sets", {**proposal(16, 15, "0.25", "0.5", 1, 1), "trial": True}
    for _ in range(2):
        expect(201, sets, token, sent)
    expect(200, f"{sets}/1/withdraw", token, {"reason": "rings"})
    changes = [("hold", {"version": 1}), ("bench", {"bench": False})] * 5 + [("revoke", {})]
    revoking = threading.Event()

    def poll(n):
        status = call("/gains", key, copy=n % 2)[0]
        assert status in (200, 404) or (status == 401 and revoking.is_set()), status

    with polling(64, poll):
        for route, body in changes:
            expect(200, f"/drives/{drive}/bench", token, {"bench": True})
            expect(200, f"/drives/{drive}/hold", token, {"version": None}, copy=1)
            expect(200, "/gains", key)
            if route == "revoke":
                revoking.set()
            reply = expect(200, f"/drives/{drive}/{route}", token, body)
            assert [reply] == expect(200, f"/models/{model}/drives", token, copy=1)["items"]


def main():
    settings = {**os.environ, "ADMIN_NAME": "admin", "ADMIN_PASSWORD": PASSWORD}
    servers = [
        subprocess.Popen([os.environ["PROGRAM"]], env={**settings, "PORT": str(port)})
        for port in PORTS
    ]
    try:
        for copy in range(len(PORTS)):
            wait_until_serving(copy)
        token = expect(200, "/login", body={"name": "admin", "password": PASSWORD})["token"]
        check_verdicts(token)
        check_largest_inputs(token)
        check_racing_uploads_and_revocation(token)
        check_racing_registrations(token)
        check_stages_while_drives_poll(token)
        check_holds_while_drives_poll(token)
        for n in range(4):
            check_replies_while_a_drive_polls(token, f"hammered-{n}")
    finally:
        for server in servers:
            server.terminate()
        for server in servers:
            server.wait()


main()
