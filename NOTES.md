# Notes

## Open questions
None.

## Rules that must always hold
1. Each of my figures has exactly one holder, and an unbroken chain of loans leads from me to them.
2. An onward loan ends early enough for my figures to travel home by the day that they're due.
3. Nobody down the chain is allowed what I, or any lender after me, ruled out.
4. My loan stays open until every figure in it is back, and only I can say that one is.
5. If everyone keeps the deadlines in my plan, my figures are home in time, and nobody has given them up sooner than they had to.
6. My plan shows every borrower's performance that it would spoil, and no other.
7. Someone who has no part in my loans can't see or change my sets, loans or performances.
8. My lenders see only those of my performances that their plans would spoil, and the day that I'm back from any trip that I've begun with their figure, even one that no plan of theirs lists. My borrowers see none of my performances, only the deadlines and breaks that my recalls set. Nor do they see the loans above theirs, apart from a figure's chain.
9. My plan never says that it's possible while my performance has a problem.
10. A plan never counts on a figure setting out before its holder is back from a trip with it that has begun. That includes my own trips, unless the plan has travel days, when it may be another stop on the same tour.
11. A recall that has lapsed binds nobody until I make it again.
12. Figures are only sent out while every one of them can be back in time, for every break as for any deadline.
13. A plan never promises a figure back to a borrower sooner than it can travel down the chain, or too late for it to come home again.
14. If everyone keeps a break's days, I have my figures for my performance, and every borrower has them for each performance that the break spares.
15. A figure only goes back down the chain under the loans, days and conditions that were agreed.
16. A borrower's receipt is still accepted during a break, or after the loan is due, since it says where a figure really is. So rule 15's days are kept by refusing sendings.
17. Every clash that's listed is real: both performances need each of its figures on its `first_night`.
18. No clash between two of my own performances goes unlisted.
19. No quota keeps a lender from recording that a figure is back.
20. A figure that's back for a break keeps its loan and its onward promises if I record it within a week of the recall's lapsing, while there's time for it to go down again.
21. My plan never counts on a loan of a figure that I've sent home for good.
22. A performance's `lends_back` only changes when I give it a new value.

## Other rules
- Days are Java's (UTC+7), and dates run from 1900 to 2999. A loan may be entered after it has begun, but a performance can't be entered, planned or recalled for a past date. Its figures have to be back from the venue by the end of 2999.
- A play runs through the night, so its figures can leave the venue the next day at the earliest.
- A lender may promise a figure to several borrowers, even while it's away, but no two of those loans may share a day.
- Nobody borrows a figure from someone below them on its chain.
- Any member can lend to any other, without their agreement. Once the lender records a sending, the borrower can't cancel it, and it stays in their `GET /deadlines` until the lender receives it back.
- A promise that's never collected stays open until it's canceled. A receipt says where a figure really is, so even a year after the loan was due, its borrower can record one and become the holder. That holds up the next borrower until the lender records a return.
- Figures may change hands in person, so a loan's length and a borrower's first performance needn't allow for the outward journey. A sending and `earliest_return` do, so a loan that's shorter than both journeys can be received but never sent.
- An onward loan has to repeat earlier instructions word for word. The service doesn't judge what an added one means. Conditions never change once a loan is made.
- A figure in a loan is `promised`, `outbound`, `borrowed`, `homebound`, and then `returned`, or else `canceled`. Recording a sending is optional, and a sender can receive back a figure that wasn't delivered. For a lender, that counts as any other receipt.
- Both sides of a loan may record handovers, but the holder only changes when the receiver records one.
- A figure can't skip links on its way home. If a student carries one straight to the owner, each lender on the chain still records its receipt, in turn. So a lender who stops answering holds up the record, until staff issue a token for that account.
- A lender's receipt makes a figure `promised` again if any of its breaks in that loan resumes by its `leave_by` in `returns`, however far off that break is, or in the week after its recall lapses, as README.md says. Any other is final, and lending the figure again takes a new loan. So where a loan has no break, a plan counts its borrower's later performances as affected too.
- A performance that `lends_back` leaves a loan untouched if that loan, or one between it and the planner, starts once its lender has the figures again. Any other has a break if its borrower would have them again by `due_on` less `travel_days`, and otherwise ends as under a plain recall.
- A break spoils just the performances that need one of its figures on a night of the loan from `leave_by` to the day before `resumes_on`. Its link still `is_cut_short`, since the figures have to be back before `due_on`.
- In the week after a recall lapses, its breaks are worked out from the loans as they are at the receipt. So they also count for a loan that was entered or extended after it lapsed, and for a figure that has been down again since.
- A handover is recorded for all of its figures or for none, and never before the loan starts. Figures can only be sent out while there's time to get there and back, at `travel_days` each way, but a receipt is never too late. Once the loan has started, a refused receipt tells its borrower that the lender doesn't have the figure in hand.
- Returning or canceling a figure cancels it in the onward loans that were only promised it.
- A lender may add days at either end of a loan and correct its travel days, but can only bring its due date forward by a recall. More travel days do make the figures leave sooner, which can rule out a borrower's performance. A borrower may only add travel days.
- A performance's `kinds` are the performer's own word, and it has none unless they're given.
- A performance may only name figures that the performer owns, or has under a loan whose days, conditions and recalls allow it, and hasn't sent home for good. It may name figures that they've lent out, and its plan says how to get those back.
- A `PUT` is refused for `sent_home`, as for any other problem, even if it only changes the title. That problem can tell a borrower that a lapsed recall has been withdrawn, moved or deleted.
- A member may book one figure for two performances at once, as matinees and tours do, and neither shows a problem, though the plan of one at home isn't possible once the other's trip has begun. Each lists the other as a clash, which is only a warning.
- Clashes don't list what rules 7 and 8 hide. So a borrower isn't warned of a lender's booking, nor of another borrower's who isn't below them. Nor is a lender warned of one whose loan of that figure is returned or canceled.
- A clash with a borrower's performance has just the shared figures that this performance's plan would take from it, and its `first_night` needn't be in the loan. Problems in either performance don't matter. Clashes are listed until `free_on`, though the plan is refused once the date has passed.
- A borrower who has lent onward can plan and recall as an owner does, for the links below them.
- A plan covers promised loans too, unless they start after the performance. It shows a lender only the borrowers' performances that it would spoil, and only that lender's figures in them. Unless the loan has a break, that includes one which the loan's own deadline already rules out.
- A plan for today shows a lender every upcoming performance under the loans that it covers, with its title.
- A trip that has begun delays `earliest_return` even if its performance has a problem.
- A recall follows its performance when that changes, and ends for good on its `free_on` day, or when it's deleted. Until then, new loans, extensions, outward sendings and performances have to fit its deadlines, though a loan or an extension may have a break. Of the recalls that end a loan, the earliest wins. Each break is worked out by itself, and is listed even if the figures go back for good before it. Nobody is notified: borrowers look at `GET /deadlines`.
- A repeat of a write to a performance, under the same idempotency key, gets the first reply, with the `is_recalling` and `problems` that it had then.
- A borrower can't see the days, conditions, other figures or notes of the loans above theirs. But anyone on a figure's chain sees each link's parties, travel days, stage and the day that it reached that stage. A deadline or a break names whoever recalled the figure, and a refused onward loan can show that its borrower is a lender above.
- Every lender above a loan sees when a figure in it is `promised` again, and so can tell that someone's recall lends back.
- Ids are counted across all members, so a gap shows that someone has added something.
- Staff manage accounts, and their own tokens show no loans but their own. They can act as any member by replacing that member's token. A token that's issued for the admin's account works beside ADMIN_TOKEN, and outlasts a change to it.
- The borrowers below an owner's loan share its quota of onward figures, so one can use it up for the others, and a refusal shows that it's full. A new loan from the owner starts afresh.
- A receipt counts once toward its quota, however many figures it has. Figures can still be sent to a borrower who has none left, and then stay `outbound` until the lender receives them back.
- Quotas: 1 MiB for a request's body; 1,000 sets for an owner; 1,000 figures in a set or a performance; 21 loans in a chain; 365 days for a journey; 50 instructions of 500 bytes; for a lender, 100 open loans of one set and 100,000 loans in all; below each of an owner's loans, 50,000 figures in all of its onward loans, counting closed ones; 2,000 sendings for each side of a loan, and 5,000 receipts for its borrower; and for a member, 500 upcoming performances with 50,000 figures between them.
