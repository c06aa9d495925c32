// The owner's list of places to publish to. It's read with `settings.read_json`, since it says
// which hosts the program may call.
import json { Json }
import settings
import system
import ./limits { Limits }
import ./menu_file { Line, Mistake, Price, repeated }
import ./pricing { Markup, Rounding }

pub data Places is Json { services: List<Service> = [] }

pub data Service { name: Line, url: system.Setting, markup: StatedMarkup, limits: Limits }

type Hundredths = Decimal(2)
pub type Percent = Hundredths where 0 <= it <= 1_000
pub data StatedMarkup { percent: Percent = 0, per_dish: Price = 0, rounding: Rounding = :total }

pub fn StatedMarkup.markup(self) -> Markup {
  Markup { basis_points: @percent.units, per_dish: @per_dish.units, rounding: @rounding }
}

pub fn Places.validate(self) {
  if repeated(@services.map(service => service.name)) is some(name) {
    fail Mistake { message: "two places are called {name}" }
  }

  for service in @services {
    if settings.parse_url(service.url) is none {
      fail Mistake { message: "the url of {service.name} isn't an http or https address" }
    }
  }
}
