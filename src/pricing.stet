// A service's markup, and what an order costs with it.
import ./menu { Cents, Dish, Order }
import ./rules

// Hundredths of a percent.
pub type BasisPoints = Int where 0 <= it <= 100_000

// What the percentage is taken of, before it's rounded to a cent.
pub type Rounding = total | each_price

pub data Markup { basis_points: BasisPoints = 0, per_dish: Cents = 0, rounding: Rounding = :total }

pub fn Markup.raise(self, price: Cents) -> Cents {
  claim result == rules.raised(self, price)

  // The result is never below the menu's price, nor more than half a cent from the exact one.
  claim result >= price and -5_000 < result * 10_000 - price * (10_000 + @basis_points) <= 5_000

  price + (price * @basis_points + 5_000) / 10_000
}

// A service adds up the prices of the options that were picked. So under `total`, an option can
// have a price of its own only if its markup is a whole number of cents. Otherwise the roundings
// of two options could add up to a cent too many.
pub fn Markup.adds_up(self, price: Cents) -> Bool {
  @rounding is :each_price or price * @basis_points % 10_000 == 0
}

pub fn Markup.charge(self, dish: Dish, order: Order) -> Cents {
  claim result == rules.right_price(dish, self, order)

  @per_dish + match @rounding {
    :total => @raise(dish.price_of(order))
    :each_price => @raise(dish.price) + dish.choices.sum(choice => {
      choice.options.sum(option => if order.has(option.name) { @raise(option.price) } else { 0 })
    })
  }
}
