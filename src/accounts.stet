// What a library says about the service's account.
import json { Json }
import time
import ./lending { Loan }

pub data Request {
  id: Text,
  edition: Text,
  collect_by: time.Date? = none,  // This is set once the copy is waiting on the shelf.
}

pub data Account { loans: List<Loan>, requests: List<Request> }
  // A loan that was listed twice would be renewed twice.
  where Set.of(loans.map(loan => loan.id)).size == loans.size, "a loan is listed twice",
    Set.of(requests.map(request => request.id)).size == requests.size, "a request is listed twice"

pub Account is Json

// Something that a library can be asked to do to the account.
pub type Change = renew(loan: Text) | request(edition: Text) | cancel(request: Text)

// A change, and the position of the library that it's for.
pub data Order { library: Size, change: Change }

// After `unanswered`, the change may have been made, or may still be.
pub type Answer = done | refused | unanswered
