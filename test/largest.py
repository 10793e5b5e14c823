#!/usr/bin/env python3
"""Takes the built service through one server's life at the largest sizes that it allows."""
import json
import os
import subprocess
import time
import urllib.error
import urllib.request

BOOTS, ARCHIVES, HOLES, RECORDS = 20_000, 16, 20_000, 100_000_000_000
PASSWORD = "a long enough password"
opener = urllib.request.build_opener(urllib.request.ProxyHandler({}))


def start(operator="olga", log=None):
    settings = dict(os.environ, OPERATOR_NAME=operator, OPERATOR_PASSWORD=PASSWORD)
    program = [os.environ["PROGRAM"]]
    service = subprocess.Popen(program, env=settings, stdout=subprocess.PIPE, stderr=log)
    assert service.stdout.readline(), "the service didn't start"
    return service


def call(token, path, body=None, status=200, method=None):
    """The method is GET by default, or POST if there's a body."""
    headers = {"content-type": "application/json"}
    if token:
        headers["authorization"] = "Bearer " + token
    data = None if body is None else json.dumps(body, separators=(",", ":")).encode()
    request = urllib.request.Request(os.environ["URL"] + path, data, headers, method=method)
    began = time.monotonic()
    try:
        reply = opener.open(request)
    except urllib.error.HTTPError as refusal:
        reply = refusal
    text = reply.read()
    print(f"{time.monotonic() - began:5.2f} s {len(data or ''):8} in {len(text):9} out {path}")
    assert reply.status == status, (path, reply.status, text[:300])
    return json.loads(text) if text else None


def log_in(name):
    return call(None, "/login", {"name": name, "password": PASSWORD})["token"]


def hire(operator, name, role):
    invited = call(operator, "/people", {"name": name, "role": role}, 201)
    call(None, "/join", {"code": invited["code"], "password": PASSWORD}, 204)
    return invited["id"], log_in(name)


def attention(token, query=""):
    """Follows `next` to the end, and returns each server's name and reasons."""
    found, cursor = [], ""
    while cursor is not None:
        page = call(token, f"/attention?from={cursor}&{query}")
        found += [(item["name"], item["reasons"]) for item in page["items"]]
        cursor = page["next"]
    return found


def report_incident(administrator, server="db"):
    digest = call(administrator, f"/servers/{server}/findings")["findings_digest"]
    incident = {"text": "x" * 20_000, "findings_digest": digest, "password": PASSWORD}
    return call(administrator, f"/servers/{server}/incidents", incident, 201)


def snooze(auditor, server="db"):
    longest = {"seconds": 7_776_000, "comment": "\x01" * 500}
    assert call(auditor, f"/servers/{server}/snooze", longest, 200, "PUT")["snoozed_until"]


def singles(records):
    return [{"first": record, "last": record} for record in records]


def retire_the_largest_server():
    """Returns the auditor's token and the statement."""
    signed = {"password": PASSWORD}
    olga = log_in("olga")
    ann_id, ann = hire(olga, "ann", "administrator")
    _, urs = hire(olga, "urs", "auditor")
    call(olga, "/servers", {"name": "db", "administrator": ann_id}, 201)
    db = call(ann, "/servers/db/key", signed, 201)["key"]

    # In boot 1, every archive has the most holes. Only the first two have the same records.
    for i in range(ARCHIVES):
        call(olga, "/archives", {"name": f"a{i}"}, 201)
        key = call(olga, f"/archives/a{i}/key", signed, 201)["key"]
        records = singles(32 * n + 2 * max(i, 1) for n in range(HOLES + 1))
        call(key, f"/archives/a{i}/receipts", {"server": "db", "boot": 1, "records": records}, 204)

    # The most ranges that fit in a check-in, all to be resent to every archive.
    held = singles(range(1, 130_000, 2))
    for _ in range(2):
        boots = [{"boot": 1, "produced": RECORDS, "ending": "open", "held": held}]
        orders = call(db, "/servers/db/check-ins", {"boots": boots})["boots"][0]
    assert [order["records"] for order in orders["resend"]] == [held] * ARCHIVES

    # The most boots, each with the most records.
    held = [{"first": 1, "last": RECORDS}]
    boots = [
        {"boot": number, "produced": RECORDS, "ending": "open", "held": held}
        for number in range(1, BOOTS + 1)
    ]
    for _ in range(2):
        orders = call(db, "/servers/db/check-ins", {"boots": boots})["boots"]
    assert len(orders) == BOOTS and len(orders[0]["erase"]) == HOLES + 1
    assert call(urs, "/servers/db/custody")["tally"]["pending"] == BOOTS * RECORDS - HOLES - 1
    assert call(ann, "/servers/db/retirement", {}, 409)["error"] == "records_outstanding"

    assert attention(urs) == [("db", ["open_findings", "overdue"])]
    snooze(urs)
    assert attention(urs) == [("db", ["open_findings", "overdue"])]
    assert attention(urs, "reason=overdue") == []
    call(urs, "/servers/db/snooze", None, 204, "DELETE")

    call(ann, "/servers/db/write-off", {}, 204)
    report_incident(ann)
    assert attention(urs) == [("db", ["open_findings", "awaiting_decision"])]
    assert len(call(urs, "/servers/db/incidents")["items"]) == 1
    call(urs, "/servers/db/incidents/1/approval", signed)
    assert attention(urs) == []

    call(ann, "/servers/db/retirement", {}, 202)
    digest = call(ann, "/servers/db/gaps")["gaps_digest"]
    explanation = {"text": "x" * 20_000, "gaps_digest": digest, **signed}
    call(ann, "/servers/db/explanations", explanation, 201)
    assert len(call(urs, "/servers/db/explanations")["items"]) == 1
    call(urs, "/servers/db/explanations/1/approval", signed)

    statement = call(urs, "/servers/db/statement")
    archived, pending = HOLES + 1, (ARCHIVES - 2) * (HOLES + 1)
    lost = BOOTS * RECORDS - archived - pending
    tally = {"known": BOOTS * RECORDS, "archived": archived, "pending": pending, "lost": lost}
    assert statement["custody"]["tally"] == tally
    assert statement["incidents"] == [1] and attention(urs) == []
    return urs, statement


if __name__ == "__main__":
    service = start()
    try:
        auditor, statement = retire_the_largest_server()
        service.kill()
        service.wait()
        service = start()
        assert call(auditor, "/servers/db/statement") == statement
        service.terminate()
        assert service.wait(30) == 0, "the service didn't stop cleanly"
    finally:
        service.kill()
