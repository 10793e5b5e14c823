#!/usr/bin/env python3
"""Has the built service approve the most incidents for one server, each as large as a check-in can
make it. What they close has to be taken from the server's gaps at every request.

That takes minutes, so it's too slow for test/. Run `stet build`, and then this.
"""
import pathlib
import sys

sys.path.insert(0, str(pathlib.Path(__file__).resolve().parents[1] / "test"))
from support.bank import BOOTS, attention, entry, open_bank, singles
from support.service import call, run_by_hand, running

PORT, INCIDENTS, HELD = 8192, 100, 57_000


def most_boots(number):
    """Every boot has lost one more record."""
    return [entry(boot, number, "open") for boot in range(1, BOOTS + 1)]


def most_ranges(number):
    """Every other new record is lost, and so are the rest of the last check-in's."""
    produced = 2 * HELD * number
    held = singles(range(produced - 2 * HELD + 1, produced, 2))
    return [entry(1, produced, "open", held)]


def approve_the_most_incidents(bank, boots_for):
    urs = bank.urs
    bank.enroll("db")
    for number in range(1, INCIDENTS + 1):
        bank.check_in("db", boots_for(number))
        assert bank.report_incident("db")["number"] == number
        bank.approve_incident("db", number)

    assert call(urs, "/servers/db/findings")["findings"] == [] and attention(urs) == []
    assert call(urs, "/servers/db/incidents?limit=200")["items"][0]["number"] == 1

    bank.write_off("db")
    bank.retire("db", 202)
    bank.explain("db")
    bank.approve("db", 1)
    assert call(urs, "/servers/db/statement")["incidents"] == list(range(1, INCIDENTS + 1))


for boots_for in [most_boots, most_ranges]:
    with run_by_hand(PORT), running(then_kill=True):
        approve_the_most_incidents(open_bank(), boots_for)
