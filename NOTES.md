# Notes

## Open questions
- **Whose word moves a figure?** The spec has borrowers record handovers. Here both sides of a loan may, but the holder only changes when the receiver records it. Otherwise a borrower could close a loan just by saying that the figures are back.
- **May a figure skip links on its way home?** Here it may not. If a student carries one straight to the owner, each lender on the chain still records its receipt, in turn. So a lender who stops answering holds up the record, until staff issue a token for that account.
- **Does a recalled figure go back to its borrower afterward?** Here a return is final, and lending the figure again takes a new loan. So a plan counts a borrower's later performances under that loan as affected too.

## Rules that must always hold
1. Each of my figures has exactly one holder, and an unbroken chain of loans leads from me to them.
2. An onward loan ends early enough for my figures to travel home by the day that they're due.
3. Nobody down the chain is allowed what I, or any lender after me, ruled out.
4. My loan stays open until every figure in it is back, and only I can say that one is.
5. If everyone keeps the deadlines in my plan, my figures are home in time, and nobody has given them up sooner than they had to.
6. My plan shows every borrower's performance that it would spoil, and no other.
7. Someone who has no part in my loans can't see or change my sets, loans or performances.
