// The owner's list of places to publish to. It's read with `settings.read_json`, since it says
// which hosts the program may call.
import json { Json }
import settings
import system
import url
import web
import ./limits { Limits }
import ./menu { Menu }
import ./owners_input { Line, Mistake, Price, repeated }
import ./plan
import ./pricing { Markup, Rounding }
import ./translate { Translation, accounts_for }

pub data Places is Json { website: Website?, services: List<Service> = [] }

pub const website_name = "website"

pub data Website { url: system.Setting }

pub data Service { name: Line, url: system.Setting, markup: StatedMarkup, limits: Limits }

type Hundredths = Decimal(2)
pub type Percent = Hundredths where 0 <= it <= 1_000
pub data StatedMarkup { percent: Percent = 0, per_dish: Price = 0, rounding: Rounding = :total }

// Whether this is the owner's menu, at the markup and within the limits that are stated for it.
pub spec fn Service.is_plan(self, planned: Translation, master: Menu) -> Bool {
  every offer in planned.offers {
    master.dishes.has(offer.dish.value)
      and offer.markup.basis_points == @markup.percent.units
      and offer.markup.per_dish == @markup.per_dish.units
      and offer.markup.rounding == @markup.rounding
      and offer.limits == @limits
  } and every dish in master.dishes { accounts_for(planned.offers, planned.left_out, dish) }
}

pub fn Service.plan(self, master: Menu) -> Translation {
  claim @is_plan(result, master)

  markup = Markup {
    basis_points: @markup.percent.units,
    per_dish: @markup.per_dish.units,
    rounding: @markup.rounding,
  }

  plan.plan(master.dishes, markup, @limits)
}

pub fn Places.validate(self) {
  // A place's name picks its token, so no two can share one.
  if repeated(@services.map(service => service.name) + [website_name]) is some(name) {
    fail Mistake { message: "two places are called {name}" }
  }

  if @website is some(site) { _ = read_address(website_name, site.url) }
  var addresses = Set<Address>()
  for service in @services {
    // Each would take down the other's listings, and put up its own at another markup.
    if not addresses.add(read_address(service.name, service.url)) {
      fail Mistake { message: "{service.name} has the same url as another service" }
    }

    if service.limits.days and not service.limits.hours {
      fail Mistake { message: "{service.name} has the limit `days`, which needs `hours` too" }
    }
  }
}

// Where a url leads, however it's spelled.
data Address { scheme: Text?, host: Text?, port: u16, path: List<u8>, query: Text? }

fn read_address(place: Str, written: system.Setting) -> Address {
  malformed = Mistake { message: "the url of {place} isn't an http or https address" }
  base = settings.parse_url(written) else fail malformed
  _ = web.site(base) catch e {
    fail Mistake { message: "the url of {place} can't be called: {e.operator_message()}" }
  }

  parts = url.parse(base) else fail malformed
  scheme = parts.normalized_scheme()
  Address {
    scheme,
    host: parts.normalized_host(),
    port: parts.port else (if scheme == "https" { 443 } else { 80 }),
    path: parts.path.trim_suffix("/").bytes.percent_decode() else fail malformed,
    query: parts.query,
  }
}
