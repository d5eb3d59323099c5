// What's entered in each vat's book.

import ../src/book { Book }
import ../src/layout { max_liters }
import ../src/record { Request }
import ./helpers { entries, shut_plant, transfer }

test "a balance is unknown until it's brought forward, which is done only once" {
  var plant = shut_plant()
  expect plant.book(0) == Book { balance: none }
  expect plant.declare(0, 100) fails :balance_unknown
  expect plant.bring_forward(0, each(-1, max_liters + 1)) fails :bad_amount
  plant.bring_forward(0, 9000)
  expect plant.bring_forward(0, 9000) fails :balance_known
  expect plant.book(0) == Book { balance: 9000 } and plant.book(1) == Book { balance: none }
  expect entries(edit plant) == ["(0, first, 9000, 9000)"]
  expect entries(edit plant).is_empty()
}

test "a declaration may take a balance over the vat's capacity, but not out of range" {
  var plant = shut_plant()
  plant.bring_forward(0, 9000)
  bad = each(-9001, 0, max_liters - 8999, Int.min_value(), Int.max_value())
  expect plant.declare(0, bad) fails :bad_amount
  for change in [-2000, 25_000, -32_000, max_liters] { plant.declare(0, change) }
  expect entries(edit plant) == [
    "(0, first, 9000, 9000)",
    "(0, declared, -2000, 7000)",
    "(0, declared, 25000, 32000)",
    "(0, declared, -32000, 0)",
    "(0, declared, {max_liters}, {max_liters})",
  ]
}

test "only a vat has a book" {
  var plant = shut_plant()
  place = each(-1, 3, 4, 5, 6)
  expect plant.book(place) fails :not_a_vat
  expect plant.declare(place, 100) fails :not_a_vat
  expect plant.bring_forward(place, 100) fails :not_a_vat
}

test "nothing is declared or brought forward while a transfer holds the vat" {
  var plant = shut_plant()
  plant.bring_forward(0, 9000)
  plant.request(transfer)
  expect plant.declare(0, 100) fails :vat_held
  expect plant.bring_forward(1, 0) fails :vat_held
  expect plant.book(0) == Book { balance: 9000 }
  _ = plant.cancel(1)
  plant.declare(0, 100)
  plant.bring_forward(1, 0)
}

test "a transfer that's only waiting doesn't hold its vat" {
  var plant = shut_plant()
  plant.request(transfer)
  plant.request(Request { ..transfer, transfer: 2, from: 2 })
  plant.bring_forward(2, 5000)
  plant.declare(2, -1000)
  expect plant.is_waiting(2) and plant.book(2) == Book { balance: 4000 }
}

test "200,001 entries wait, and then come in order" {
  var plant = shut_plant()
  plant.bring_forward(0, 0)
  for _ in 0..200_000 { plant.declare(0, 1) }
  for balance in 0..=200_000 { expect plant.next_entry()?.balance == balance }
  expect plant.next_entry() is none
}
