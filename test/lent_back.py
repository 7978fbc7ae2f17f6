#!/usr/bin/env python3
"""Brings the largest set up the longest chain for one night, while every lender has other breaks."""
import os

from harness import call, day, run, sql
from longest_chain import LINKS, Chain

# 49 shows of the whole set and 451 others fill each member's quotas.
SHOWS_EACH = int(os.environ.get("SHOWS_EACH", 2))
OTHERS_EACH = int(os.environ.get("OTHERS_EACH", 10))


def recall(token, figure_ids, date):
    show = {"title": "Bharatayuda", "date": day(date), "figure_ids": figure_ids, "lends_back": True}
    id = call(token, "POST /performances", body=show)["id"]
    call(token, "PUT /performances/:id/recall", id)
    return id


def play():
    chain = Chain()
    chain.lend(starts=0, due=300)
    tokens, loans, figure_ids = chain.tokens, chain.loans, chain.figure_ids
    owner, holder = tokens[0], tokens[-1]

    for token in reversed(tokens[:LINKS]):
        [own] = call(token, "POST /sets", body={"name": "Kotak", "figures": ["Petruk"]})["figures"]
        for n in range(OTHERS_EACH):
            recall(token, [own["id"]], 50 + n)
        for n in range(SHOWS_EACH):
            id = recall(token, figure_ids, 100 + n)

    plan = call(owner, "GET /performances/:id/plan", id)
    free_on = 100 + SHOWS_EACH
    assert [link["resumes_on"] for link in plan["links"]] == [day(free_on + 1 + n) for n in range(LINKS)]
    assert call(owner, "GET /sets/:id/plan", chain.set_id, query=f"?date={day(free_on - 1)}&lends_back=true") == plan

    [owed] = call(holder, "GET /deadlines")["items"]
    assert [gap["figure_ids"] for gap in owed["breaks"]] == [figure_ids] * LINKS * SHOWS_EACH
    exam = {"title": "Exam", "date": day(free_on + LINKS), "figure_ids": figure_ids}
    exam_id = call(holder, "POST /performances", body=exam)["id"]
    for n in range(LINKS):
        call(tokens[n], "PATCH /loans/:id", loans[n], {"due_on": day(301 - n)})

    chain.bring_home()
    assert {f["holder_id"] for f in call(owner, "GET /sets/:id", chain.set_id)["figures"]} == {chain.ids[0]}
    assert {f["stage"] for f in call(holder, "GET /loans/:id", loans[-1])["figures"]} == {"promised"}

    # The breaks are still months off, so there's time to go out again.
    for n in range(LINKS):
        chain.record(n, "sent", loans[n])
        chain.record(n + 1, "received", loans[n])
    assert [link["loan_id"] for link in call(holder, "GET /figures/:id", figure_ids[-1])["chain"]] == loans

    # Every recall has now just lapsed, and the receipts are only recorded afterward.
    sql(f"update performance set date = '{day(0)}', needed_on = '{day(0)}', free_on = '{day(1)}' where is_recalling")
    chain.record(LINKS, "sent", loans[-1])
    assert call(holder, "GET /performances/:id", exam_id)["problems"] == []
    chain.bring_home()
    assert {f["stage"] for f in call(holder, "GET /loans/:id", loans[-1])["figures"]} == {"promised"}


run(play)
