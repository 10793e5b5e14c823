#!/usr/bin/env python3
"""Has the built service approve the most incidents for one server, each as large as a check-in can
make it. What they close has to be taken from the server's gaps at every request.

That takes minutes, so it's too slow for test/. Run `stet build`, and then this.
"""
import os
import pathlib
import sys
import tempfile

PROJECT = pathlib.Path(__file__).resolve().parent.parent
sys.path.insert(0, str(PROJECT / "test"))
from largest import BOOTS, PASSWORD, attention, call, hire, log_in, report_incident, singles, start

PORT, INCIDENTS, HELD = 8192, 100, 57_000
SIGNED = {"password": PASSWORD}


def most_boots(number):
    """Every boot has lost one more record."""
    return [
        {"boot": boot, "produced": number, "ending": "open", "held": []}
        for boot in range(1, BOOTS + 1)
    ]


def most_ranges(number):
    """Every other new record is lost, and so are the rest of the last check-in's."""
    produced = 2 * HELD * number
    held = singles(range(produced - 2 * HELD + 1, produced, 2))
    return [{"boot": 1, "produced": produced, "ending": "open", "held": held}]


def approve_the_most_incidents(boots_for):
    olga = log_in("olga")
    ann_id, ann = hire(olga, "ann", "administrator")
    _, urs = hire(olga, "urs", "auditor")
    call(olga, "/servers", {"name": "db", "administrator": ann_id}, 201)
    db = call(ann, "/servers/db/key", SIGNED, 201)["key"]

    for number in range(1, INCIDENTS + 1):
        call(db, "/servers/db/check-ins", {"boots": boots_for(number)})
        assert report_incident(ann)["number"] == number
        call(urs, f"/servers/db/incidents/{number}/approval", SIGNED)

    assert call(urs, "/servers/db/findings")["findings"] == [] and attention(urs) == []
    assert call(urs, "/servers/db/incidents?limit=200")["items"][0]["number"] == 1

    call(ann, "/servers/db/write-off", {}, 204)
    call(ann, "/servers/db/retirement", {}, 202)
    digest = call(ann, "/servers/db/gaps")["gaps_digest"]
    call(ann, "/servers/db/explanations", {"text": "x", "gaps_digest": digest, **SIGNED}, 201)
    call(urs, "/servers/db/explanations/1/approval", SIGNED)
    assert call(urs, "/servers/db/statement")["incidents"] == list(range(1, INCIDENTS + 1))


os.environ.update(PORT=str(PORT), URL=f"http://127.0.0.1:{PORT}")
os.environ.setdefault("PROGRAM", str(PROJECT / "tmp/main"))

for boots_for in [most_boots, most_ranges]:
    with tempfile.TemporaryDirectory() as folder:
        os.environ["DATA"] = folder + "/data"
        service = start()
        try:
            approve_the_most_incidents(boots_for)
        finally:
            service.kill()
            service.wait()
