// Who has a figure, and how it changes hands.
import json { Json }
import sql { Row }

// How far one figure has come in one loan.
pub type Stage =
  | promised   // It hasn't left the lender.
  | outbound   // The lender has sent it.
  | borrowed   // The borrower has received it, and may have lent it on.
  | homebound  // The borrower has sent it back.
  | returned   // The lender has received it.
  | canceled   // It never left the lender, and now won't.

pub Stage is Json
pub Stage is Row
