// One customer's account in the older meter, legacy/meter.py. old_meter.py answers the port.
import glue
import ./events { Bill, Event, Statement }

pub foreign type OldAccount

pub port OldMeter {
  OldAccount.open() -> OldAccount

  // Returns a copy, whose later events don't touch this account.
  OldAccount.fork(self) -> OldAccount

  // Returns the bill, if the event is a month end.
  OldAccount.apply(edit self, event: Event) -> Bill? fails glue.LibraryError

  OldAccount.statement(self) readonly -> Statement fails glue.LibraryError
}
