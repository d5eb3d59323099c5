// Keeps a book for each vat. A balance changes only by an entry, which waits to be fetched.

import ./layout { Liters }
import ./order { Job }
import ./record { Measurement, Request }

pub type EntryKind =
  | first     // The balance was unknown, so the change is the whole amount.
  | checked   // An opening measurement or a stocktake, less the balance, so a loss is negative.
  | sent      // A closing measurement of the sending vat.
  | received  // A closing measurement of the receiving vat.
  | declared  // Liters went in or out some other way than by a transfer.

pub data Entry {
  vat: Int,
  kind: EntryKind,
  change: Int,
  balance: Int,          // The vat's balance after the change.
  number: Int? = none,   // The transfer or stocktake that made it, if one did.
  suspect: Int? = none,  // For a measurement, the suspect valve that the book showed until then.
}

pub data Book {
  balance: Liters? = none,  // It's none while it's unknown.
  suspect: Int? = none,     // The first of the vat's valves to stray since it was last measured.
}

pub type Books {
  pub readonly by_place: List<Book>,  // Only a vat's is ever read.
  unfetched: Deque<Entry> = Deque(),
  // Every entry that has been made, and every one that has been fetched, oldest first.
  pub readonly made: ProofOnly<List<Entry>> = proof_only([]),
  pub readonly fetched: ProofOnly<List<Entry>> = proof_only([]),
}
  // **Adds up.** A vat's entries always add up to its balance, and it has none while that's
  // unknown.
  claim every vat, book in @by_place {
    if book.balance is some(balance) {
      balance == total_change(@made, vat)
    } else {
      total_change(@made, vat) == 0 and every entry in @made { entry.vat != vat }
    }
  }
  // **Fetched once.** The entries that have been made are those that have been fetched, and then
  // those that are waiting.
  claim @made == @fetched + @unfetched.into_list()

pub fn Books.new(place_count: Size) -> Books {
  Books { by_place: List.filled(place_count, Book {}) }
}

// Makes the entry that takes a vat to a balance which the plant program gave without measuring.
pub fn Books.declare(edit self, vat: Size, balance: Liters) {
  proved require vat < @by_place.size

  kind: EntryKind = if @by_place[vat].balance is none { :first } else { :declared }
  @enter(vat, kind, balance, number: none, suspect: none)
}

// Notes that a valve of this place has strayed.
pub fn Books.note_stray(edit self, place: Size, valve: Size) {
  proved require place < @by_place.size

  if @by_place[place].suspect is none { @by_place[place].suspect = valve }
}

// Makes the two entries for a transfer's measurement that counts.
pub fn Books.note_measurement(edit self, request: Request, job: Job, measurement: Measurement) {
  proved require 0 <= request.from < @by_place.size, 0 <= request.to < @by_place.size
  proved require measurement.is_in_range()

  if job is :closing_measurement {
    @measure(request.from, :sent, measurement.from, request.transfer)
    @measure(request.to, :received, measurement.to, request.transfer)
  } else {
    @check(request.from, measurement.from, request.transfer)
    @check(request.to, measurement.to, request.transfer)
  }
}

// Makes the entry that takes a vat to what was found in it.
pub fn Books.check(edit self, vat: Size, liters: Liters, number: Int) {
  proved require vat < @by_place.size

  @measure(vat, if @by_place[vat].balance is none { :first } else { :checked }, liters, number)
}

// A measurement shows what the suspect valve let through, so its entry takes that valve over.
fn Books.measure(edit self, vat: Size, kind: EntryKind, liters: Liters, number: Int) {
  proved require vat < @by_place.size

  suspect = @by_place[vat].suspect.take()
  @enter(vat, kind, liters, number, suspect)
}

fn Books.enter(
  edit self,
  vat: Size,
  kind: EntryKind,
  balance: Liters,
  number: Int?,
  suspect: Int?,
) {
  proved require vat < @by_place.size

  change = balance - (@by_place[vat].balance else 0)
  entry = Entry { vat, kind, change, balance, number, suspect }
  @by_place[vat].balance = balance
  @unfetched.push_back(entry)
  @made = proof_only(@made + [entry])
}

// Returns the oldest entry that hasn't been fetched.
pub fn Books.fetch(edit self) -> Entry? {
  entry = try @unfetched.pop_front()
  @fetched = proof_only(@fetched + [entry])
  entry
}

spec fn total_change(entries: [Entry], vat: Int) -> Int {
  entries.sum(entry => if entry.vat == vat { entry.change } else { 0 })
}

// Says that just these entries have been made, and that each took its vat to the balance that it
// gives. No other vat's book has changed, and nothing has been fetched.
pub spec fn Books.have_gained(self, before: Books, entries: [Entry]) -> Bool {
  @made == before.made + entries
    and @fetched == before.fetched
    and @by_place.size == before.by_place.size
    and (every entry in entries { @by_place.get(entry.vat)?.balance == entry.balance })
    and every vat, book in @by_place {
      book == before.by_place[vat] or any entry in entries { entry.vat == vat }
    }
}
