// What the preview shows of dishes whose names would be too long.
import server/scenarios { Peers }
import ../fake_services { Services }
import ../fixtures { roomy }
import ../limits { Limits }
import ./setup { Place, preview_of, ten_percent }

with scenarios
with Peers = Services {}

fn quattro_formaggi(forbidden: Str = "[]") -> Text {
  dish = `
    {"name": "Quattro formaggi pizza", "price": 12, "allergy_note": "Contains milk.", "choices": [
      {"name": "Size", "options": [{"name": "Small"}, {"name": "Large", "price": 4}]},
      {"name": "Extras", "min": 0, "max": 2,
       "options": [{"name": "Olives", "price": 1}, {"name": "Ham", "price": 2}]}],
     "forbidden": FORBIDDEN}
    `
  dish.replace("FORBIDDEN", forbidden)
}

const family_deal = `
  {"name": "Margherita", "price": 10, "allergy_note": "Contains milk."},
  {"name": "Garlic bread", "price": 4, "allergy_note": "Contains wheat."},
  {"name": "Green salad", "price": 5},
  {"name": "Family deal", "price": 16, "choices": [
    {"name": "Includes", "min": 3, "max": 3, "options": [
      {"name": "Margherita", "serves": {"dish": "Margherita"}},
      {"name": "Garlic bread", "serves": {"dish": "Garlic bread"}},
      {"name": "Green salad", "serves": {"dish": "Green salad"}}]}]}
  `

test "extras give way to a dish whose sizes wouldn't fit in its name" {
  service = Place {
    name: "Dashly",
    limits: Limits { ..roomy, max_choices: 1, max_name_length: 25 },
  }

  expect preview_of(quattro_formaggi(), [service]) == """
    Dashly: 1 listing
      Quattro formaggi pizza  $12.00
        Contains milk.
        Size, pick 1: Small, Large +$4.00
      left out: Quattro formaggi pizza (Olives): its name is too long
      left out: Quattro formaggi pizza (Ham): its name is too long

    """
}

test "just the extra that's forbidden with a size gives way" {
  service = Place { name: "Dashly", limits: Limits { ..roomy, max_name_length: 25 } }
  expect preview_of(quattro_formaggi(`[["Small", "Ham"]]`), [service]) == """
    Dashly: 1 listing
      Quattro formaggi pizza  $12.00
        Contains milk.
        Size, pick 1: Small, Large +$4.00
        Extras, up to 1: Olives +$1.00
      left out: Quattro formaggi pizza (Ham): its name is too long

    """
}

test "no extra gives way where the sizes fit in the name" {
  service = Place {
    name: "Dashly",
    limits: Limits { ..roomy, max_choices: 1, max_name_length: 30 },
  }

  expect preview_of(quattro_formaggi(), [service]) == """
    Dashly: 2 listings
      Quattro formaggi pizza (Small)  $12.00
        Contains milk.
        Extras, up to 2: Olives +$1.00, Ham +$2.00
      Quattro formaggi pizza (Large)  $16.00
        Contains milk.
        Extras, up to 2: Olives +$1.00, Ham +$2.00

    """
}

test "each extra that gives way has the reason that's true of it" {
  pizza = `
    {"name": "Quattro formaggi pizza", "price": 12, "choices": [
      {"name": "Size", "options": [{"name": "Small"}, {"name": "Large", "price": 4}]},
      {"name": "Extras", "min": 0, "max": 3, "options": [
        {"name": "Ham", "price": 2}, {"name": "Olives", "price": 1}, {"name": "Egg", "price": 1}]}],
     "forbidden": [["Small", "Ham"], ["Large", "Olives"]]}
    `
  service = Place { name: "Dashly", limits: Limits { ..roomy, max_name_length: 28 } }
  expect preview_of(pizza, [service]) == """
    Dashly: 1 listing
      Quattro formaggi pizza  $12.00
        Size, pick 1: Small, Large +$4.00
        Extras, up to 1: Egg +$1.00
      left out: Quattro formaggi pizza (Ham): offering it would make a listing's name too long
      left out: Quattro formaggi pizza (Olives): its name is too long

    """
}

test "a set meal's parts stay a choice, if they'd make its name too long" {
  service = Place { name: "Dashly", limits: Limits { ..roomy, max_name_length: 40 } }
  expect preview_of(family_deal, [service]) == """
    Dashly: 4 listings
      Margherita  $10.00
        Contains milk.
      Garlic bread  $4.00
        Contains wheat.
      Green salad  $5.00
      Family deal  $16.00
        Includes, pick 3: Margherita (Contains milk.), Garlic bread (Contains wheat.), Green salad

    """
}

test "a set meal is sold out with any of its parts" {
  service = Place { name: "Dashly", limits: Limits { ..roomy, max_name_length: 40 } }
  expect preview_of(family_deal, [service], sold_out: `[{"name": "Garlic bread"}]`) == """
    Dashly: 2 listings
      Margherita  $10.00
        Contains milk.
      Green salad  $5.00
      sold out: Garlic bread
      sold out: Family deal

    """
}

test "a set meal's parts go in its name where they fit, or where there are no choices" {
  forkful = Place {
    name: "Forkful",
    limits: Limits { ..roomy, max_name_length: 40, max_choices: 0 },
  }

  town_eats = Place { name: "TownEats", limits: Limits { ..roomy, max_name_length: 60 } }
  expect preview_of(family_deal, [forkful, town_eats]) == """
    Forkful: 3 listings
      Margherita  $10.00
        Contains milk.
      Garlic bread  $4.00
        Contains wheat.
      Green salad  $5.00
      left out: Family deal (Margherita, Garlic bread, Green salad): its name is too long

    TownEats: 4 listings
      Margherita  $10.00
        Contains milk.
      Garlic bread  $4.00
        Contains wheat.
      Green salad  $5.00
      Family deal (Margherita, Garlic bread, Green salad)  $16.00
        Contains milk. Contains wheat.

    """
}

test "a set meal's only side stays a choice, with its price and its note" {
  dishes = `
    {"name": "Sunday roast", "price": 18, "choices": [{"name": "Side", "options": [
      {"name": "Roast potatoes and greens", "price": 2, "allergy_note": "Contains milk."}]}]},
    {"name": "Steak", "price": 18, "choices": [{"name": "Side", "options": [{"name": "Chips"}]}]}
    `
  service = Place {
    name: "Dashly",
    markup: ten_percent,
    limits: Limits { ..roomy, max_name_length: 30 },
  }

  expect preview_of(dishes, [service]) == """
    Dashly: 2 listings
      Sunday roast  $19.80
        Side, pick 1: Roast potatoes and greens +$2.20 (Contains milk.)
      Steak (Chips)  $19.80

    """
}
