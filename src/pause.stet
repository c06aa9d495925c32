// What a service refuses of one listing for the time being. Changing it takes no review.
import json { Json }
import ./menu { Order }

pub data Pause is Json { listing: Bool = false, options: List<Text> = [] }

pub spec fn Pause.refuses(self, order: Order) -> Bool {
  @listing or any name in @options { order.has(name) }
}

pub fn Pause.is_empty(self) -> Bool { not @listing and @options.is_empty() }

// Whether it refuses all that `other` does.
pub fn Pause.covers(self, other: Pause) -> Bool {
  claim if result {
    every order: Order {
      if other.refuses(order) { @refuses(order) }
    }
  }

  @listing or (not other.listing and other.options.all(name => @options.has(name)))
}

test "a pause covers another if it stops as much, in whatever order" {
  ham = Pause { options: ["Ham"] }
  both = Pause { options: ["Egg", "Ham"] }
  expect both.covers(ham) and not ham.covers(both) and ham.covers(Pause {})
  expect both.covers(Pause { options: ["Ham", "Egg"] })
  expect Pause { listing: true }.covers(both) and not both.covers(Pause { listing: true })
}
