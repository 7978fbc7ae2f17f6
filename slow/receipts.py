#!/usr/bin/env python3
"""Has a loan's two sides receive a figure in turn, until the borrower's quota is used up.

From the project's top, after `stet build`:
  DATA=$(mktemp -d) PROGRAM=tmp/main URL=http://127.0.0.1:8080 PYTHONPATH=test sh kit/bin/with-database slow/receipts.py
"""
from harness import Refused, call, day, join, run


def play():
    (_, company), (borrower_id, puppeteer) = join("company"), join("puppeteer")
    chest = call(company, "POST /sets", body={"name": "Kotak", "figures": ["Arjuna", "Semar", "Bima"]})
    arjuna, semar, _ = (figure["id"] for figure in chest["figures"])
    terms = {"borrower_id": borrower_id, "starts_on": day(0), "due_on": day(60), "travel_days": 2}
    loan = call(company, "POST /sets/:id/loans", chest["id"], {**terms, "figure_ids": [arjuna, semar]})["id"]

    def receive(token, *figure_ids):
        call(token, "POST /loans/:id/handovers", loan, {"action": "received", "figure_ids": figure_ids})

    receive(puppeteer, arjuna, semar)
    show = {"title": "Festival", "date": day(30), "figure_ids": [arjuna], "lends_back": True}
    call(company, "PUT /performances/:id/recall", call(company, "POST /performances", body=show)["id"])
    for _ in range(4999):
        receive(company, arjuna)
        receive(puppeteer, arjuna)

    receive(company, arjuna)
    try:
        receive(puppeteer, arjuna)
        raise AssertionError("a receipt over the quota was accepted")
    except Refused as refusal:
        assert ": 409 " in str(refusal) and "over_quota" in str(refusal), refusal

    assert [f["stage"] for f in call(company, "GET /loans/:id", loan)["figures"]] == ["promised", "borrowed"]
    receive(company, semar)


run(play)
