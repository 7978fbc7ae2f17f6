# Reviews

## 2027-01-08, at d27f4ff

**No bug found.** All of this was tried on the running server. Days were made to pass by moving the stored dates back.

- Odd text, ids, dates, unknown fields and damaged page cursors; a stranger; README.md's example; and restarts.
- 44 random histories of 120 steps, with four members, two sets, onward loans, recalls, breaks and passing days. Clashes matched a count of shared nights and figures, given what the plan shows. Making a recall gave borrowers just the new problems that its plan had listed, and deadlines that kept to it. Nothing got a 500.
- Races between a return and an onward receipt, two loans of one set, and repeats of one key. Each had one winner. With 32 unrelated writers at once, all succeeded, and the slowest took 12 s.
- All 5,000 of a borrower's receipts; a performance with figures from 1,000 loans, each with full instructions (2 s); and a set of 500 with 1,000 closed loans (0.2 s for a receipt).

### For the owner to decide
Each of these was seen, and could hurt a user. None is counted as a bug, since the rules allow it or an owner could want it. Unless it says otherwise, a company has lent Arjuna to a puppeteer for days 0 to 60, with 2 travel days.

1. **A receipt that's recorded a day late ends a loan for good.** The company recalls Arjuna for day 10 with `lends_back`, and the puppeteer sends him home. The company records the receipt on day 11, the morning after the play. It gets 201 with no warning, but the loan is closed, an onward promise to a student is canceled, and the student's booking for day 30, which the plan spared, is `not_borrowed`. Should a break outlast its recall until the receipt is recorded?
2. **A borrower's plan can say yes when the figure can't be there.** Each of these has `is_possible: true`. Should they have a problem or a warning?
   - The puppeteer records sending Arjuna home, and then books him for tomorrow. Neither README.md nor NOTES.md mentions this one.
   - With 5 travel days, the company sends him back down on day 11, after a break. The puppeteer books him for that night, though the break gave day 16.
   - The puppeteer's loan starts today, but an earlier borrower has him.
3. **A borrower isn't warned of a lender's booking.** Both book Arjuna for day 30. The company sees the clash, and the puppeteer's list is empty. This is the open question in NOTES.md.
4. **A borrower alone can make the record say that they hold a figure.** They can record a receipt on the night of a break, after the company has him back, which makes its plan impossible. They can also record one 15 days after an uncollected loan was due, and the next borrower's receipt gets `not_with_lender`. Rule 16 asks for this. Should a lender be told?
5. **A borrower can put a recalled figure out of reach on paper.** After a recall for day 10, the puppeteer changes `travel_days` to 30 and gets 200. The plan turns impossible until the company notices, and changes it back.
6. **A plan ignores the planner's own trip.** The company has Arjuna on a tour that has begun and ends on day 11, and books him at home for day 4. That plan is possible, and only the clashes show it. Rule 10 reads as if it covered this.
7. **A sending can leave a borrower stuck.** One who never agreed to the loan can't cancel it once it's sent. One who has used up their receipts can still be sent a figure (201), and can't record it (409). Only the lender can clear either.
8. **`GET /deadlines` is slow near the quotas.** With 1,000 figures, a chain of 21 loans, about 9,500 plain recalls above and 20 loans on the page, it took 7 to 11 s, and once 25 s. A page of one loan mostly took 0.4 s, but now and then 11 to 16 s. With 500 figures, 3 links and 600 recalls, a full page took under 2 s.

### What the proofs allow
In a scratch copy, `stet prove` still passed with all four of these slips, so only tests stand in their way:
- A plan leaves figures that were lent onward out of `figures_away`, so they can't make it impossible.
- A plan works its deadlines back from `free_on`, and not from `needed_on`.
- A performance for today isn't checked for problems.
- `may_have_breaks` gives the opposite answer, so a receipt during a break is final.
