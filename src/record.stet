// What's asked for, and what the excise clerk is told afterward.

import ./layout { Liters }

pub data Request {
  transfer: Int,  // The plant program's own number for this transfer.
  from: Int,      // The sending vat.
  to: Int,        // The receiving vat.
  liquid: Int,    // Any number that the plant program chooses for this kind of liquid.
  liters: Int,
}

// The liters in a transfer's two vats.
pub data Measurement { from: Int, to: Int }

// What went wrong, if anything did. The amounts are right whichever it is.
pub type Outcome =
  | pumped            // The pump ran until the plant stopped it. Compare `sent` with the request.
  | too_little        // The sending vat held less than was requested, so no valve was opened.
  | no_room           // The receiving vat would have overflowed, so no valve was opened.
  | valve_fault(Int)  // This valve was the first to leave its place after the opening measurement.
  | canceled          // It was canceled before the pump had stopped, and no valve strayed.

pub data Record {
  request: Request,
  outcome: Outcome,
  opening: Measurement,
  closing: Measurement,
  sent: Int,        // How far the sending vat fell.
  received: Int,    // How far the receiving vat rose.
  difference: Int,  // Sent less received: a shortfall if it's positive, and a surplus if negative.
}

// Inside the library, a stocktake is a request that names its one vat twice and moves nothing, so
// that it shares the transfers' queue and their rules for valves. Plant.request refuses one.
pub fn Request.stocktake(number: Int, vat: Int) -> Request {
  claim result.transfer == number and result.from == vat and result.to == vat

  Request { transfer: number, from: vat, to: vat, liquid: 0, liters: 0 }
}

pub fn Request.is_stocktake(self) -> Bool { @from == @to }

pub fn Measurement.is_in_range(self) -> Bool {
  Liters.of(@from) is not none and Liters.of(@to) is not none
}

pub fn Record.new(
  request: Request,
  outcome: Outcome,
  opening: Measurement,
  closing: Measurement,
) -> Record {
  require opening.is_in_range(), closing.is_in_range()
  claim result.opening == opening and result.closing == closing and result.is_balanced()

  sent = opening.from - closing.from
  received = closing.to - opening.to
  Record { request, outcome, opening, closing, sent, received, difference: sent - received }
}

// Whether liquid went all the way from one vat to the other.
pub fn Record.shows_delivery(self) -> Bool { @sent > 0 and @received > 0 }

pub spec fn Record.is_balanced(self) -> Bool {
  @sent == @received + @difference
    and @opening.from == @closing.from + @sent
    and @closing.to == @opening.to + @received
    // Every liter that was in either vat is still in one, or is stated as the difference.
    and @opening.from + @opening.to == @closing.from + @closing.to + @difference
}
