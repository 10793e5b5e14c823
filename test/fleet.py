#!/usr/bin/env python3
"""Follows the attention list through a fleet that's too large for one page to look at.

`fleet.py SERVERS` tries another size.
"""
import sys
from concurrent.futures import ThreadPoolExecutor

from support.bank import attention, hire, ids_by_name, log_in, open_bank
from support.service import call, running

SERVERS = int(sys.argv[1]) if sys.argv[1:] else 2_500


def check(bank):
    olga, ann, urs = bank.operator, bank.ann, bank.urs
    ann_id, bo_id = ids_by_name(olga)["ann"], hire(olga, "bo", "administrator")
    bo = log_in("bo")

    # Ann has only the last server.
    names = [f"s{number:07}" for number in range(SERVERS)]

    def enroll(name):
        administrator = ann_id if name == names[-1] else bo_id
        call(olga, "/servers", {"name": name, "administrator": administrator}, 201)

    with ThreadPoolExecutor(16) as pool:
        list(pool.map(enroll, names))

    silent = [(name, ["silent"]) for name in names]
    assert attention(olga, "limit=200") == silent
    assert attention(bo, "limit=200") == silent[:-1]
    assert call(ann, "/attention")["next"] is None and attention(ann) == silent[-1:]

    first = call(olga, "/attention?reason=overdue")
    assert first["items"] == [] and first["next"] is not None
    assert attention(olga, "reason=overdue") == []

    with ThreadPoolExecutor(16) as pool:
        list(pool.map(bank.snooze, names[:-1]))
    assert attention(urs) == silent[-1:] and attention(bo) == []


with running(then_kill=True):
    check(open_bank())
