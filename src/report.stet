// What the owner is told.
import ./listing { Listing }
import ./translate { Omission, Translation }
import ./wording { how_many, money, priced_option, served }

pub fn preview(place: Str, currency: Str, planned: Translation) -> List<Text> {
  heading: List<Text> = ["{place}: {planned.offers.size.with_noun("listing", "listings")}"]
  heading
    + planned.offers.flat_map(offer => as_customers_see(currency, offer.listing))
    + left_out(planned.left_out)
}

fn as_customers_see(currency: Str, listing: Listing) -> List<Text> {
  var lines: List<Text> = ["  {listing.name}  {money(currency, listing.price)}"]
  if listing.hours is some(hours) { lines.push("    {served(hours)}") }
  if not listing.allergy_notes.is_empty() { lines.push("    {listing.allergy_notes.join(" ")}") }
  for choice in listing.choices {
    options = choice.options.map(option => {
      label = priced_option(currency, option)
      if option.allergy_notes.is_empty() {
        label
      } else {
        "{label} ({option.allergy_notes.join(" ")})"
      }
    })

    lines.push("    {choice.name}, {how_many(choice)}: {options.join(", ")}")
  }

  lines
}

fn left_out(omissions: [Omission]) -> List<Text> {
  omissions.map(omission => "  left out: {omission.name}: {omission.reason.explanation}")
}
