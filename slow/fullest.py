#!/usr/bin/env python3
"""Takes the built service through the life of a server whose every boot is in every archive.
All the limits are reached at once, and each request that grows with them has to succeed.

That takes 320,000 receipts, so it's too slow for test/. Run `stet build`, and then this.
"""
import http.client
import json
import os
import pathlib
import sys
import tempfile
from concurrent.futures import ThreadPoolExecutor

PROJECT = pathlib.Path(__file__).resolve().parent.parent
sys.path.insert(0, str(PROJECT / "test"))
from largest import ARCHIVES, BOOTS, PASSWORD, RECORDS
from largest import attention, call, hire, log_in, report_incident, singles, start

PORT, SENDERS = 8190, 32
SIGNED = {"password": PASSWORD}


def send_receipts(archive, key, records):
    """Confirms the same records of every boot."""

    def send(first_boot):
        connection = http.client.HTTPConnection("127.0.0.1", PORT)
        headers = {"content-type": "application/json", "authorization": "Bearer " + key}
        for boot in range(first_boot, BOOTS + 1, SENDERS):
            body = json.dumps({"server": "db", "boot": boot, "records": records})
            connection.request("POST", f"/archives/{archive}/receipts", body, headers)
            reply = connection.getresponse()
            assert (reply.status, reply.read()) == (204, b""), reply.status

    with ThreadPoolExecutor(SENDERS) as pool:
        list(pool.map(send, range(1, SENDERS + 1)))


def retire_the_fullest_server(copies):
    """Each record that's confirmed is in `copies` archives. Returns the auditor's token and the
    statement."""
    olga = log_in("olga")
    ann_id, ann = hire(olga, "ann", "administrator")
    _, urs = hire(olga, "urs", "auditor")
    call(olga, "/servers", {"name": "db", "administrator": ann_id}, 201)
    db = call(ann, "/servers/db/key", SIGNED, 201)["key"]

    # Each archive has one hole in each boot, which is as many as it may have.
    for i in range(ARCHIVES):
        name = f"a{i}".ljust(100, "-")  # A report repeats the name for each boot.
        call(olga, "/archives", {"name": name}, 201)
        key = call(olga, f"/archives/{name}/key", SIGNED, 201)["key"]
        first = RECORDS // 2 + 4 * (i // copies)
        send_receipts(name, key, singles([first, first + 2]))

    held = [{"first": 1, "last": RECORDS}]
    boots = [
        {"boot": number, "produced": RECORDS, "ending": "open", "held": held}
        for number in range(1, BOOTS + 1)
    ]
    for _ in range(2):
        orders = call(db, "/servers/db/check-ins", {"boots": boots})["boots"]
    assert [len(boot["resend"]) for boot in orders] == [ARCHIVES] * BOOTS

    known, confirmed = BOOTS * RECORDS, BOOTS * 2 * ARCHIVES // copies
    archived = confirmed if copies > 1 else 0
    tally = {"known": known, "archived": archived, "pending": known - archived, "lost": 0}
    assert call(urs, "/servers/db/custody")["tally"] == tally

    assert attention(urs) == [("db", ["open_findings", "overdue"])]

    call(ann, "/servers/db/write-off", {}, 204)
    report_incident(ann)
    assert attention(urs) == [("db", ["open_findings", "awaiting_decision"])]
    assert len(call(urs, "/servers/db/incidents")["items"]) == 1
    call(urs, "/servers/db/incidents/1/approval", SIGNED)
    assert attention(urs) == []

    call(ann, "/servers/db/retirement", {}, 202)
    digest = call(ann, "/servers/db/gaps")["gaps_digest"]
    explanation = {"text": "x" * 20_000, "gaps_digest": digest, **SIGNED}
    call(ann, "/servers/db/explanations", explanation, 201)
    call(urs, "/servers/db/explanations/1/rejection", {"comment": "Say more.", **SIGNED})
    call(ann, "/servers/db/explanations", explanation, 201)
    assert call(urs, "/servers/db/explanations")["items"][0]["number"] == 1
    call(urs, "/servers/db/explanations/2/approval", SIGNED)

    statement = call(urs, "/servers/db/statement")
    tally.update(pending=confirmed - archived, lost=known - confirmed)
    assert statement["custody"]["tally"] == tally and not statement["has_changed"]
    assert statement["incidents"] == [1] and attention(urs) == []
    return urs, statement


os.environ.update(PORT=str(PORT), URL=f"http://127.0.0.1:{PORT}")
os.environ.setdefault("PROGRAM", str(PROJECT / "tmp/main"))

# Single copies make the most gaps, and pairs make the most ranges to resend.
for copies in map(int, sys.argv[1:] or [1, 2]):
    with tempfile.TemporaryDirectory() as folder:
        os.environ["DATA"] = folder + "/data"
        service = start()
        try:
            auditor, statement = retire_the_fullest_server(copies)
            service.kill()
            service.wait()
            service = start()
            assert call(auditor, "/servers/db/statement") == statement
        finally:
            service.kill()
            service.wait()
