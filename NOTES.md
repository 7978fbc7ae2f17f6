# Notes

README.md explains the terms that are used here.

## Open questions
None.

## Rules that must always hold
1. Each of my figures has exactly one holder, and an unbroken chain of loans leads from me to them.
2. An onward loan ends early enough for my figures to travel home by the day that they're due.
3. Nobody down the chain is allowed what I, or any lender after me, ruled out.
4. My loan stays open until every figure in it is back. Only I can say that one is, and no quota keeps me from saying so.
5. If everyone keeps the deadlines in my plan, my figures are home in time, and nobody has given them up sooner than they had to.
6. My plan shows every borrower's performance that it would spoil, and no other.
7. Someone who has no part in my loans can't see or change my sets, loans or performances.
8. My lenders see only those of my performances that their plans would spoil, and the day that I'm back from any trip that I've begun with their figure, even one that no plan of theirs lists. My borrowers see none of my performances, only the deadlines and breaks that my recalls set. Nor do they see the loans above theirs, apart from a figure's chain.
9. My plan never says that it's possible while my performance has a problem, as it has once I've sent its figure home for good.
10. A plan never counts on a figure setting out before its holder is back from a trip with it that has begun. That includes my own trips, unless the plan has travel days, when it may be another stop on the same tour.
11. A recall that has lapsed binds nobody until I make it again, even if its performance gets a new date.
12. A figure only goes down a chain, at first or after a break, under the loans, days and conditions that were agreed. The days are kept by refusing a sending unless every figure can be back for its deadline and each break. A borrower's receipt is still accepted during a break or after the loan is due, since it says where a figure really is.
13. A break's `resumes_on` leaves time for the figure to travel down the chain, and to come back by the loan's `due_on`. If everyone keeps the break's days, and no other recall or tour takes the figure, I have it for my performance and every borrower has it for those that the break spares.
14. A figure that's back for a break keeps its loan and its onward promises if I record it within a week of the recall's lapsing, while there's time for it to go down again.
15. Every clash that's listed is real: both performances need each of its figures on its `first_night`. No clash between two of my own goes unlisted.
16. A performance's `lends_back` only changes when I give it a new value, so a `PUT` that leaves it out keeps it.

## Other rules

### Loans
- Days are Java's (UTC+7), and dates run from 1900 to 2999, including a performance's `free_on`. A loan may be entered after it has begun.
- Any member can lend to any other without their agreement, except to a lender above them. A figure may be promised to several borrowers, even while it's away, but no two of one lender's loans of it may share a day.
- Conditions never change. An onward loan has to repeat earlier instructions word for word, and the service doesn't judge what an added one means.
- A lender may add days at either end of a loan and correct its travel days. More travel days make the figures leave sooner, which can rule out a borrower's performance.
- Figures may change hands in person, so a loan's length and a borrower's first performance needn't allow for the outward journey. A sending and `earliest_return` do, so a loan that's shorter than both journeys can be received but never sent.

### Handovers
- A handover is recorded for all of its figures or for none, and never before the loan starts. A figure that's named twice counts once.
- A promise stays open until it's canceled, so its borrower can become the holder long after the loan was due, and hold up the next borrower. A borrower can't cancel a figure that has been sent to them.
- A sender can receive back a figure that wasn't delivered. For a lender, that counts as any other receipt.
- A figure can't skip links on its way home, so each lender records its receipt in turn. One who stops answering holds up the record, until staff issue a token for that account.
- Returning or canceling a figure cancels it in the onward loans that were only promised it.

### Performances and plans
- A performance can't be entered, planned or recalled for a past date, though its clashes are listed until `free_on`. Its `kinds` are the performer's own word, and it may name figures that they've lent out.
- A `PUT` is refused for any problem, even if it only changes the title. A refusal only names `sent_home` if no figure has another reason, and that problem is only for performances under the loan that the figure was sent home in.
- A plan covers promised loans too, unless they start after the performance. It shows only the planner's figures in an affected performance. Unless the loan has a break, that may be one which the loan's own deadline already rules out. A link `is_cut_short` if its figures have to be back before `due_on`, even for a break.
- A borrower can plan and recall for the links below them. They aren't told that their lender is still waiting for a figure from someone else, so their plan can be possible then.
- A trip that has begun delays `earliest_return` even if its performance has a problem, but changes no deadline, affected performance or check on a sending. A figure on the planner's own trip is in `figures_away`, with them as its holder and no `loan_ids`.
- Clashes are in order of `date` and then `id`, and problems don't affect them. One with a borrower has just the shared figures that the plan would take, and its `first_night` needn't be in the loan.

### Recalls
- New loans, extensions and performances have to fit a recall's deadlines, though a loan or an extension may have a break. Of the recalls that end a loan, the earliest wins. Each break is listed, even if the figures go back for good before it.
- Any break that's over in time keeps a figure in its loan at a receipt, however far off that break is. A figure that's `promised` again stays so once the recall is over. Borrowers then aren't held to `resumes_on`, and can book a night when it may still be on its way down.
- The week for a late receipt is `free_on` and the six days after. Withdrawing the recall, or moving or deleting its performance, ends it at once. Its breaks are worked out from the loans as they are at the receipt, so they also count for a newer loan, a figure that has been down again, and one that was really sent home for good.

### What others can tell
- Anyone on a figure's chain sees each link's parties, travel days, stage and the day that it reached that stage. A deadline or a break names whoever recalled the figure.
- A plan for today shows a lender every upcoming performance under the loans that it covers, with its title. Every lender above a loan sees when a figure in it is `promised` again, and so can tell that someone's recall lends back.
- A refusal can show that a would-be borrower is a lender above, that a shared quota is full, or, once a loan has started, that its lender doesn't have the figure in hand. `sent_home` can show that a lapsed recall was withdrawn, moved or deleted. Ids are counted across all members, so a gap shows that someone has added something.

### Accounts, repeats and quotas
- Staff manage accounts, and can add more staff. Their own tokens show no loans but their own, but they can act as any member by replacing that member's token. A token that's issued for the admin's account works beside ADMIN_TOKEN, and outlasts a change to it.
- A repeat under an idempotency key shows a set or a loan as it is now, but a performance as it was in the first reply.
- The borrowers below an owner's loan share its quota of onward figures, so one can use it up for the others. A receipt counts once, however many figures it has. Figures can still be sent to a borrower who has no receipts left, and then stay `outbound` until the lender receives them back.
- The quotas are:
  - 1 MiB for a request's body, 2,000 bytes for a handover's `note`, and 50 instructions of 500 bytes for a loan
  - 1,000 sets for an owner, and 1,000 figures in a set or a performance
  - 21 loans in a chain, and 365 days for a journey
  - 100 open loans of one set for a lender, and 100,000 loans in all
  - 50,000 figures in all of the onward loans below one of an owner's, counting closed ones
  - 2,000 sendings for each side of a loan, and 5,000 receipts for its borrower
  - 500 upcoming performances for a member, with 50,000 figures between them
  - 100 items on a page, or 20 loans in `GET /deadlines`
