import ./fixtures { example_dish, roomy }
import ./plan
import ./pricing { Markup }

test "samples try each option, each choice's bounds and each forbidden combination" {
  large = plan.plan([example_dish("Pizza")], Markup { basis_points: 1000 }, roomy).offers[1]
  expect samples(large) == [
    Sample { picks: ["Thin"], price: 1540 },
    Sample { picks: ["Thin", "Olives", "Mushrooms", "Anchovies"], price: 2035 },
    Sample { picks: ["Stuffed", "Olives", "Mushrooms", "Anchovies"], price: 2255 },
    Sample { picks: [], price: none },
    Sample { picks: ["Thin", "Stuffed"], price: none },
    Sample { picks: ["Small", "Stuffed"], price: none },
  ]
}

test "samples try each paused option by itself, and price the rest" {
  offer = plan.plan([example_dish("Pizza")], Markup {}, roomy).offers[1]
  pause = Pause { options: ["Thin", "Olives"] }
  refusals: List<Sample> = [
    Sample { picks: ["Thin"], price: none, is_sold_out: true },
    Sample { picks: ["Stuffed", "Olives"], price: none, is_sold_out: true },
  ]
  expect samples_under(Item { offer, pause }, pause)
    == refusals + [
      Sample { picks: ["Stuffed"], price: 1600 },
      Sample { picks: ["Stuffed", "Mushrooms", "Anchovies"], price: 1950 },
      Sample { picks: [], price: none },
      Sample { picks: ["Small", "Stuffed"], price: none },
    ]
  expect samples_under(Item { offer, pause }, Pause { listing: true }) == refusals
}

test "each kind of wrong answer is put into words" {
  jam = Sample { picks: ["Jam"], price: 250 }
  expect jam.mistake_in(250, "$") is none
  expect jam.mistake_in(251, "$") == "an order with Jam cost $2.51 and not $2.50"
  expect jam.mistake_in(none, "$") == "an order with Jam was refused"
  expect Sample { picks: [], price: none }.mistake_in(0, "$")
    == "an order with no picks was accepted, which the kitchen forbids"
  expect Sample { picks: ["Jam"], price: none, is_sold_out: true }.mistake_in(250, "$")
    == "an order with Jam was accepted, which is sold out"
}
