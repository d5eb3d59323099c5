// Keeps a book for each vat. A balance changes only by an entry, which waits to be fetched.

import ./layout { Liters }

pub type EntryKind =
  | first     // The balance was unknown, so the change is the whole amount.
  | declared  // Liters went in or out some other way than by a transfer.

pub data Entry {
  vat: Int,
  kind: EntryKind,
  change: Int,
  balance: Int,  // The vat's balance after the change.
}

pub data Book {
  balance: Liters? = none,  // It's none while it's unknown.
}

pub type Books {
  pub readonly by_place: List<Book>,  // Only a vat's is ever read.
  unfetched: Deque<Entry> = Deque(),
  // Every entry that has been made, and every one that has been fetched, oldest first.
  pub readonly made: ProofOnly<List<Entry>> = proof_only([]),
  pub readonly fetched: ProofOnly<List<Entry>> = proof_only([]),
}
  // **Adds up.** A vat's entries always add up to its balance, and it has none while that's
  // unknown.
  claim every vat, book in @by_place {
    if book.balance is some(balance) {
      balance == total_change(@made, vat)
    } else {
      total_change(@made, vat) == 0 and every entry in @made { entry.vat != vat }
    }
  }
  // **Fetched once.** The entries that have been made are those that have been fetched, and then
  // those that are waiting.
  claim @made == @fetched + @unfetched.into_list()

pub fn Books.new(place_count: Size) -> Books {
  Books { by_place: List.filled(place_count, Book {}) }
}

// Makes the entry that takes a vat to this balance.
pub fn Books.enter(edit self, vat: Size, kind: EntryKind, balance: Liters) {
  proved require vat < @by_place.size

  entry = Entry { vat, kind, change: balance - (@by_place[vat].balance else 0), balance }
  @by_place[vat].balance = balance
  @unfetched.push_back(entry)
  @made = proof_only(@made + [entry])
}

// Returns the oldest entry that hasn't been fetched.
pub fn Books.fetch(edit self) -> Entry? {
  entry = try @unfetched.pop_front()
  @fetched = proof_only(@fetched + [entry])
  entry
}

spec fn total_change(entries: [Entry], vat: Int) -> Int {
  entries.sum(entry => if entry.vat == vat { entry.change } else { 0 })
}

// Says that just these entries have been made, and that each took its vat to the balance that it
// gives. No other vat's book has changed, and nothing has been fetched.
pub spec fn Books.have_gained(self, before: Books, entries: [Entry]) -> Bool {
  @made == before.made + entries
    and @fetched == before.fetched
    and @by_place.size == before.by_place.size
    and (every entry in entries { @by_place.get(entry.vat)?.balance == entry.balance })
    and every vat, book in @by_place {
      book == before.by_place[vat] or any entry in entries { entry.vat == vat }
    }
}
