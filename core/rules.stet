// The terms that the claims use, with a part for each subject. None of this is built into the
// library, and none of it may be merged with the code that it checks.

part rules/events, rules/position, rules/reports, rules/pauses
part rules/balance, rules/shares, rules/instructions
part proofs/rules

import ./book { Book }
import ./messages {
  Booking, Deal, DealId, Event, Instruction, Leg, Limits, Month, OrderId, Outcome, Price, Side,
  Stage,
}
import ./order { Order }
