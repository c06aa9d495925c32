// How the preview shows a dish that has to be reshaped, and what it leaves out.
import server/scenarios { Peers, write_file }
import ../fake_services { Services }
import ../fixtures { roomy }
import ../limits { Limits }
import ../main { with_files }
import ../pricing { Markup }
import ./setup { Place, preview_of, printed_by, write_places }

with scenarios
with Peers = Services {}

test "extras become listings if the total is rounded, and stay a choice if each price is" {
  menu = `
    {"restaurant": "Rosa's", "currency": "£", "dishes": [
      {"name": "Scone", "price": 1.5, "choices": [{"name": "Extras", "min": 0, "max": 2,
        "options": [{"name": "Jam", "price": 1.5}, {"name": "Cream", "price": 1.5}]}]}]}
    `
  with_files([], () => {
    write_file("menu.json", menu)
    write_places([
      Place { name: "Dashly", markup: Markup { basis_points: 1500 } },
      Place {
        name: "Forkful",
        markup: Markup { basis_points: 1500, per_dish: 25, rounding: :each_price },
      },
    ])

    expect printed_by("preview") == """
      Dashly: 4 listings
        Scone (Jam, Cream)  £5.18
        Scone (Jam)  £3.45
        Scone (Cream)  £3.45
        Scone  £1.73

      Forkful: 1 listing
        Scone  £1.98
          Extras, up to 2: Jam +£1.73, Cream +£1.73

      """
  })
}

test "a note that just fits is shown, and a dish or an extra whose note doesn't is left out" {
  dishes = `
    {"name": "Soup", "price": 6, "allergy_note": "Contains celery."},
    {"name": "Cake", "price": 5, "allergy_note": "Contains peanuts."},
    {"name": "Toast", "price": 4, "allergy_note": "Contains wheat.", "choices": [
      {"name": "Extras", "min": 0, "max": 2, "options": [
        {"name": "Jam", "price": 0.5},
        {"name": "Sardines", "price": 2, "allergy_note": "Contains fish."}]}]}
    `
  limits = Limits { ..roomy, max_allergy_note_length: 16, option_allergy_notes: false }
  expect preview_of(dishes, [Place { name: "Forkful", limits }]) == """
    Forkful: 2 listings
      Soup  $6.00
        Contains celery.
      Toast  $4.00
        Contains wheat.
        Extras, up to 1: Jam +$0.50
      left out: Cake: its allergy note can't be shown
      left out: Toast (Sardines): its allergy note can't be shown

    """
}

test "a forbidden combination splits a dish, and one that's wholly forbidden is left out" {
  dishes = `
    {"name": "Pizza", "price": 10, "forbidden": [["Stuffed", "Small"]], "choices": [
      {"name": "Size", "options": [{"name": "Small"}, {"name": "Large", "price": 4}]},
      {"name": "Crust", "options": [{"name": "Thin"}, {"name": "Stuffed", "price": 2}]}]},
    {"name": "Calzone", "price": 11, "forbidden": [["Small"], ["Large"]], "choices": [
      {"name": "Size", "options": [{"name": "Small"}, {"name": "Large", "price": 4}]}]}
    `
  expect preview_of(dishes, [Place { name: "Dashly" }]) == """
    Dashly: 2 listings
      Pizza (Small, Thin)  $10.00
      Pizza (Large)  $14.00
        Crust, pick 1: Thin, Stuffed +$2.00
      left out: Calzone: the kitchen forbids every way of ordering it

    """
}

test "a listing that could be taken for another dish is left out" {
  dishes = `
    {"name": "Tea", "price": 2, "choices": [
      {"name": "Size", "options": [{"name": "Small"}, {"name": "Large", "price": 1}]}]},
    {"name": "Tea (large)", "price": 4, "allergy_note": "Contains milk."}
    `
  service = Place { name: "TownEats", limits: Limits { ..roomy, max_choices: 0 } }
  expect preview_of(dishes, [service]) == """
    TownEats: 2 listings
      Tea (Small)  $2.00
      Tea (large)  $4.00
        Contains milk.
      left out: Tea (Large): its name could be read as something else on the menu

    """
}
