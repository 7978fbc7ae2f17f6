#!/usr/bin/env python3
"""Sends the built server the largest set down the longest chain, and brings it home again."""
import os

from harness import call, day, run
from longest_chain import FIGURES, LINKS, Chain

SHOWS_EACH = int(os.environ.get("SHOWS_EACH", 2))  # 50 fills each member's quota.


def play():
    chain = Chain(figure_name="🎭" * 200, note="x" * 2000)
    chain.lend(starts=-1, due=200, instructions=[f"{line:500}" for line in range(50)])
    tokens, loans, figure_ids = chain.tokens, chain.loans, chain.figure_ids
    owner, holder = tokens[0], tokens[-1]
    show = {"title": "Bharatayuda", "figure_ids": figure_ids}

    first_show, last_show = {}, {}
    for token in reversed(tokens[1:]):
        for n in range(SHOWS_EACH):
            id = call(token, "POST /performances", body={**show, "date": day(100 + n)})["id"]
            call(token, "PUT /performances/:id/recall", id)
            first_show.setdefault(token, id)
            last_show[token] = id

    festival = {**show, "date": day(50)}
    id = call(owner, "POST /performances", body=festival)["id"]
    call(owner, "PUT /performances/:id", id, festival)
    plan = call(owner, "GET /performances/:id/plan", id)
    assert plan["is_possible"] and len(plan["affected_performances"]) == LINKS * SHOWS_EACH
    assert [link["deadline"]["back_by"] for link in plan["links"]] == [day(50 - n) for n in range(LINKS)]
    assert [figure["loan_ids"] for figure in plan["figures_away"]] == [loans] * FIGURES
    assert call(owner, "GET /sets/:id/plan", chain.set_id, query=f"?date={day(50)}") == plan

    call(owner, "PATCH /loans/:id", loans[0], {"due_on": day(201)})
    call(owner, "PUT /performances/:id/recall", id)
    [due] = call(holder, "GET /deadlines")["items"][0]["returns"]
    assert due["figure_ids"] == figure_ids and due["deadline"]["leave_by"] == day(50 - LINKS)
    assert len(call(holder, "GET /figures/:id", figure_ids[0])["chain"]) == LINKS
    assert {f["holder_id"] for f in call(owner, "GET /sets/:id", chain.set_id)["figures"]} == {chain.ids[-1]}

    call(holder, "PUT /performances/:id", last_show[holder], {**show, "date": day(5), "travel_days": 6})
    lost = call(tokens[1], "GET /performances/:id/plan", last_show[tokens[1]])
    assert not lost["is_possible"] and [problem["figure_id"] for problem in lost["problems"]] == figure_ids
    assert [figure["earliest_return"] for figure in lost["figures_away"]] == [day(12 + LINKS - 1)] * FIGURES

    at_home = call(holder, "PUT /performances/:id", first_show[holder], {**show, "date": day(8)})["id"]
    touring = call(holder, "GET /performances/:id/plan", at_home)
    assert not touring["is_possible"]
    assert [figure["earliest_return"] for figure in touring["figures_away"]] == [day(12)] * FIGURES

    chain.record(LINKS, "sent", loans[-1])
    sent = call(holder, "GET /performances/:id/plan", at_home)
    assert [problem["reason"] for problem in sent["problems"]] == ["sent_home"] * FIGURES

    chain.bring_home()
    assert call(owner, "GET /loans", query="?is_open=true")["items"] == []


run(play)
