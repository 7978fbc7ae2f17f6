#!/usr/bin/env python3
"""Brings the largest set up the longest chain for one night, while every lender has other breaks."""
import os

from harness import call, day, join, run

FIGURES, LINKS = 1000, 21
SHOWS_EACH = int(os.environ.get("SHOWS_EACH", 2))  # 50 fills each member's quota.


def play():
    ids, tokens = zip(*(join(f"member {n}") for n in range(LINKS + 1)))
    owner, holder = tokens[0], tokens[-1]
    chest = call(owner, "POST /sets", body={"name": "Kotak", "figures": ["Buta"] * FIGURES})
    figure_ids = [figure["id"] for figure in chest["figures"]]
    receipt = {"action": "received", "figure_ids": figure_ids}

    loans = []
    for n in range(LINKS):
        terms = {"borrower_id": ids[n + 1], "starts_on": day(0), "due_on": day(300 - n), "travel_days": 1}
        terms["conditions"] = {"onward_links": LINKS - 1 - n}
        route, source = ("POST /loans/:id/onward-loans", loans[-1]) if loans else ("POST /sets/:id/loans", chest["id"])
        loans.append(call(tokens[n], route, source, terms)["id"])
        call(tokens[n + 1], "POST /loans/:id/handovers", loans[n], receipt)

    show = {"title": "Bharatayuda", "figure_ids": figure_ids, "lends_back": True}
    for member in reversed(range(LINKS)):
        for n in range(SHOWS_EACH):
            id = call(tokens[member], "POST /performances", body={**show, "date": day(100 + n)})["id"]
            call(tokens[member], "PUT /performances/:id/recall", id)

    plan = call(owner, "GET /performances/:id/plan", id)
    free_on = 100 + SHOWS_EACH
    assert [link["resumes_on"] for link in plan["links"]] == [day(free_on + 1 + n) for n in range(LINKS)]
    assert call(owner, "GET /sets/:id/plan", chest["id"], query=f"?date={day(free_on - 1)}&lends_back=true") == plan

    [owed] = call(holder, "GET /deadlines")["items"]
    assert [gap["figure_ids"] for gap in owed["breaks"]] == [figure_ids] * LINKS * SHOWS_EACH
    call(holder, "POST /performances", body={**show, "date": day(free_on + LINKS)})
    for n in range(LINKS):
        call(tokens[n], "PATCH /loans/:id", loans[n], {"due_on": day(301 - n)})

    for n in reversed(range(LINKS)):
        call(tokens[n], "POST /loans/:id/handovers", loans[n], receipt)
    assert {f["holder_id"] for f in call(owner, "GET /sets/:id", chest["id"])["figures"]} == {ids[0]}
    assert {f["stage"] for f in call(holder, "GET /loans/:id", loans[-1])["figures"]} == {"promised"}

    # The breaks are still months off, so there's time to go out again.
    for n in range(LINKS):
        call(tokens[n], "POST /loans/:id/handovers", loans[n], {**receipt, "action": "sent"})
        call(tokens[n + 1], "POST /loans/:id/handovers", loans[n], receipt)
    assert [link["loan_id"] for link in call(holder, "GET /figures/:id", figure_ids[-1])["chain"]] == loans


run(play)
