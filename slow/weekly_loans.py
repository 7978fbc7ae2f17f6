#!/usr/bin/env python3
"""Lends a full set for each of 100 weeks, and on again, and keeps asking for the owner's plans.

From the project's top, after `stet build`:
  DATA=$(mktemp -d) PROGRAM=tmp/main URL=http://127.0.0.1:8080 PYTHONPATH=test sh kit/bin/with-database slow/weekly_loans.py
"""
import time

from harness import call, day, join, server, slowest, sql

FIGURES, WEEKS = 1000, 100


def lend_every_week():
    _, company = join("company")
    puppeteers, students = ([join(name) for _ in range(5)] for name in ("puppeteer", "student"))
    chest = call(company, "POST /sets", body={"name": "Kotak", "figures": ["Buta"] * FIGURES})
    show = {"title": "Festival", "date": day(800), "figure_ids": [figure["id"] for figure in chest["figures"]]}
    festival = call(company, "POST /performances", body=show)["id"]
    for n in range(WEEKS):
        (puppeteer_id, puppeteer), (student_id, _) = puppeteers[n % 5], students[n % 5]
        week = {"borrower_id": puppeteer_id, "starts_on": day(7 * n), "due_on": day(7 * n + 6), "travel_days": 1}
        loan = call(company, "POST /sets/:id/loans", chest["id"], {**week, "conditions": {"onward_links": 5}})["id"]
        onward = {**week, "borrower_id": student_id, "due_on": day(7 * n + 5)}
        call(puppeteer, "POST /loans/:id/onward-loans", loan, onward)
    return company, chest["id"], festival


def ask(company, chest, festival):
    slowest.clear()
    plans = [call(company, "GET /performances/:id/plan", festival) for _ in range(8)]
    assert len(plans[0]["links"]) == 2 * WEEKS and plans == [plans[0]] * 8
    assert call(company, "GET /performances/:id/clashes", festival)["items"] == []
    assert len(call(company, "GET /sets/:id/plan", chest, query=f"?date={day(3)}")["links"]) == 2
    assert max(slowest.values()) < 2, slowest


with server():
    season = lend_every_week()
    for _ in range(6):
        ask(*season)
        time.sleep(20)
    sql("analyze loan, loan_figure, figure, performance, performance_figure")
    ask(*season)

with server("force_generic_plan"):
    ask(*season)
