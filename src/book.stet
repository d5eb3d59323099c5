// Keeps a book for each vat. A balance changes only by an entry, which waits to be fetched.

import ./layout { Liters, Valve, max_liters }
import ./order { Job }
import ./record { Measurement, Request }

pub type EntryKind =
  | first     // The balance was unknown, so the change is the whole amount.
  | checked   // An opening measurement or a stocktake, less the balance, so a loss is negative.
  | sent      // A closing measurement of the sending vat.
  | received  // A closing measurement of the receiving vat.
  | declared  // Liters went in or out some other way than by a transfer.

pub data Entry {
  vat: Int,
  kind: EntryKind,
  change: Int,
  balance: Int,          // The vat's balance after the change.
  number: Int? = none,   // The transfer or stocktake that made it, if one did.
  suspect: Int? = none,  // For a measurement, the suspect valve that the book showed until then.
}

pub data Book {
  balance: Liters? = none,  // It's none while it's unknown.
  suspect: Int? = none,     // The first of the vat's valves to stray since it was last measured.
}

pub type Books {
  pub readonly by_place: List<Book>,  // Only a vat's is ever read.
  unfetched: Deque<Entry> = Deque(),
  // Every entry that has been made, and every one that has been fetched, oldest first.
  pub readonly made: ProofOnly<List<Entry>> = proof_only([]),
  pub readonly fetched: ProofOnly<List<Entry>> = proof_only([]),
}
  // **Adds up.** A vat's entries always add up to its balance, and it has none while that's
  // unknown.
  claim every vat, book in @by_place {
    if book.balance is some(balance) {
      balance == total_change(@made, vat)
    } else {
      total_change(@made, vat) == 0 and every entry in @made { entry.vat != vat }
    }
  }
  // **Fetched once.** The entries that have been made are those that have been fetched, and then
  // those that are waiting.
  claim @made == @fetched + @unfetched.into_list()

pub fn Books.new(place_count: Size) -> Books {
  Books { by_place: List.filled(place_count, Book {}) }
}

// Starts a vat's book with a balance that the plant program gave without measuring.
pub fn Books.bring_forward(edit self, vat: Size, balance: Liters) {
  proved require vat < @by_place.size, @by_place[vat].balance is none

  @enter(vat, :first, balance, number: none, suspect: none)
}

// Makes the entry for liters that went into a vat, or out of it, some other way than by a transfer.
pub fn Books.declare(edit self, vat: Size, change: Int) {
  proved require vat < @by_place.size
  proved require @by_place[vat].balance is some(was) and 0 <= was + change <= max_liters

  balance = @by_place[vat].balance else never
  @enter(vat, :declared, balance + change, number: none, suspect: none)
}

// Notes that the valve between these two places has strayed.
pub fn Books.note_stray(edit self, valve: Size, ends: Valve) {
  proved require ends.is_within(@by_place.size)
  claim @have_suspected(old self, valve, ends)

  if @by_place[ends.a].suspect is none { @by_place[ends.a].suspect = valve }
  if @by_place[ends.b].suspect is none { @by_place[ends.b].suspect = valve }
}

// Makes the two entries for a transfer's measurement that counts.
pub fn Books.note_measurement(edit self, request: Request, job: Job, measurement: Measurement) {
  proved require 0 <= request.from < @by_place.size, 0 <= request.to < @by_place.size
  proved require request.from != request.to, measurement.is_in_range()
  claim @have_measured(old self, request, job, measurement)

  if job is :closing_measurement {
    @measure(request.from, :sent, measurement.from, request.transfer)
    @measure(request.to, :received, measurement.to, request.transfer)
  } else {
    @check(request.from, measurement.from, request.transfer)
    @check(request.to, measurement.to, request.transfer)
  }
}

// Makes the entry that takes a vat to what was found in it.
pub fn Books.check(edit self, vat: Size, liters: Liters, number: Int) {
  proved require vat < @by_place.size
  claim @have_checked(old self, vat, liters, number)

  @measure(vat, if @by_place[vat].balance is none { :first } else { :checked }, liters, number)
}

// A measurement shows what the suspect valve let through, so its entry takes that valve over.
fn Books.measure(edit self, vat: Size, kind: EntryKind, liters: Liters, number: Int) {
  proved require vat < @by_place.size

  suspect = @by_place[vat].suspect.take()
  @enter(vat, kind, liters, number, suspect)
}

fn Books.enter(
  edit self,
  vat: Size,
  kind: EntryKind,
  balance: Liters,
  number: Int?,
  suspect: Int?,
) {
  proved require vat < @by_place.size

  change = balance - (@by_place[vat].balance else 0)
  entry = Entry { vat, kind, change, balance, number, suspect }
  @by_place[vat].balance = balance
  @unfetched.push_back(entry)
  @made = proof_only(@made + [entry])
}

// Returns the oldest entry that hasn't been fetched.
pub fn Books.fetch(edit self) -> Entry? {
  entry = try @unfetched.pop_front()
  @fetched = proof_only(@fetched + [entry])
  entry
}

spec fn total_change(entries: [Entry], vat: Int) -> Int {
  entries.sum(entry => if entry.vat == vat { entry.change } else { 0 })
}

// Says that just these entries have been made, and that each took its vat to the balance that it
// gives. No other vat's book has changed, and nothing has been fetched.
pub spec fn Books.have_gained(self, before: Books, entries: [Entry]) -> Bool {
  @made == before.made + entries
    and @fetched == before.fetched
    and @by_place.size == before.by_place.size
    and (every entry in entries { @by_place.get(entry.vat)?.balance == entry.balance })
    and every vat, book in @by_place {
      book == before.by_place[vat] or any entry in entries { entry.vat == vat }
    }
}

// Says that the transfer has just made an entry for its sending vat, and then one for its receiving
// vat.
pub spec fn Books.have_measured(
  self,
  before: Books,
  request: Request,
  job: Job,
  measurement: Measurement,
) -> Bool {
  sending = @made.get(before.made.size) else return false
  receiving = @made.get(before.made.size + 1) else return false
  @have_gained(before, [sending, receiving])
    and @have_found(before, sending, request.from, measurement.from, request.transfer)
    and @have_found(before, receiving, request.to, measurement.to, request.transfer)
    and if job is :closing_measurement {
      sending.kind is :sent and receiving.kind is :received
    } else {
      is_check(sending, before) and is_check(receiving, before)
    }
}

// Says that a stocktake has just made its one entry.
pub spec fn Books.have_checked(self, before: Books, vat: Int, liters: Int, number: Int) -> Bool {
  entry = @made.get(before.made.size) else return false
  @have_gained(before, [entry])
    and @have_found(before, entry, vat, liters, number)
    and is_check(entry, before)
}

// Says that the entry takes the vat from its earlier balance to these liters, under this number. It
// names any suspect that the vat's book showed, which is now cleared.
spec fn Books.have_found(
  self,
  before: Books,
  entry: Entry,
  vat: Int,
  liters: Int,
  number: Int,
) -> Bool {
  was = before.by_place.get(vat) else return false
  now = @by_place.get(vat) else return false
  entry.vat == vat
    and entry.number == number
    and entry.balance == liters
    and entry.change == liters - (was.balance else 0)
    and entry.suspect == was.suspect
    and now.suspect is none
}

spec fn is_check(entry: Entry, before: Books) -> Bool {
  entry.kind == if before.by_place.get(entry.vat)?.balance is none { :first } else { :checked }
}

// Says that the valve is the suspect of each of its ends that had none, and that nothing else has
// changed.
pub spec fn Books.have_suspected(self, before: Books, valve: Int, ends: Valve) -> Bool {
  @made == before.made
    and @fetched == before.fetched
    and @by_place.size == before.by_place.size
    and every place, book in @by_place {
      was = before.by_place[place]
      is_first = (ends.a == place or ends.b == place) and was.suspect is none
      book.balance == was.balance and book.suspect == if is_first { valve } else { was.suspect }
    }
}
