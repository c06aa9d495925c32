// What the owner is told.
import ./ledger { Ledger }
import ./listing { Listing }
import ./menu { Menu }
import ./places { website_name }
import ./omission { Omission }
import ./sold_out { SoldOut }
import ./standing { Standing, removed_names, standings }
import ./translate { Translation }
import ./watch { Source }
import ./website { Outcome }
import ./wording { how_many, money, priced_option, served }

pub fn preview(place: Str, master: Menu, planned: Translation, gone: SoldOut) -> List<Text> {
  shown = planned.offers.filter_map(offer => {
    gone.rest_of(offer).map(rest => as_customers_see(master.currency, rest.listing))
  })

  heading: List<Text> = ["{place}: {shown.size.with_noun("listing", "listings")}"]
  heading
    + shown.flat_map(lines => lines)
    + indented(gone.lines(master.dishes))
    + left_out(planned.left_out)
}

fn as_customers_see(currency: Str, listing: Listing) -> List<Text> {
  var lines: List<Text> = ["  {listing.name}  {money(currency, listing.price)}"]
  if listing.hours is some(hours) { lines.push("    {served(hours)}") }
  if not listing.allergy_notes.is_empty() { lines.push("    {listing.allergy_notes.join(" ")}") }
  for choice in listing.choices {
    options = choice.options.map(option => {
      label = priced_option(currency, option)
      if option.allergy_notes.is_empty() {
        label
      } else {
        "{label} ({option.allergy_notes.join(" ")})"
      }
    })

    lines.push("    {choice.name}, {how_many(choice)}: {options.join(", ")}")
  }

  lines
}

fn indented(lines: [Text]) -> List<Text> { lines.map(line => "  {line}") }

fn left_out(omissions: [Omission]) -> List<Text> {
  omissions.map(omission => "  left out: {omission.label()}: {omission.reason.explanation}")
}

// From best to worst.
pub table Verdict | exit_code: u8 {
  done            | 0
  waiting         | 3
  needs_attention | 1
}

// What's said about one place.
pub data Section { verdict: Verdict, lines: List<Text> }

pub fn failure(place: Str, why: Str, sold_out: [Text] = []) -> Section {
  heading: List<Text> = ["{place}: UNKNOWN what's live: {why}"]
  Section { verdict: :needs_attention, lines: heading + indented(sold_out) }
}

pub fn service(place: Str, ledger: Ledger, sold_out: [Text], omissions: [Omission]) -> Section {
  // A service is only done if it answered, has every listing live but for what's sold out, and can
  // sell nothing that's wrong.
  claim if result.verdict is :done {
    ledger.unknown_because is none
      and every id, _ in ledger.wanted { ledger.is_in_order(id) }
      and every id, entry in ledger.entries {
        not (ledger.is_wrong(id, entry) and entry.can_be_sold())
      }
  }

  all = standings(ledger).sorted_by(standing => Int(standing.state))
  rest = removed_names(ledger).map(name => Text("  removed: {name}"))
    + indented(sold_out)
    + left_out(omissions)
  if ledger.unknown_because is some(why) {
    // What was last known to be wrong is still worth a warning.
    wrong = all.filter(standing => standing.state is :wrong)
    section = failure(place, why)
    return Section {
      ..section,
      lines: section.lines + wrong.map(each => standing_line(each)) + rest,
    }
  }

  live = all.count(standing => standing.state is :live)
  with_orders = ledger.wanted.count((_, item) => not item.pause.listing)

  // The sold-out lines speak for a listing that's paused as it should be.
  shown = all.filter(standing => standing.state is not :paused or standing.detail is not none)
  heading: List<Text> = [
    "{place}: {live} of {with_orders} live, {ledger.uploaded} uploaded, {ledger.taken_down.size} taken down",
  ]
  Section {
    verdict: worst(all.map(standing => verdict_on(standing))),
    lines: heading + shown.map(standing => standing_line(standing)) + rest,
  }
}

pub fn site(outcome: Outcome) -> Section {
  (verdict, message): (Verdict, Str) = match outcome {
    :current(true) => (:done, "the whole menu is live, and was uploaded")
    :current(false) => (:done, "the whole menu is live")
    :stale(true) => (:waiting, "the page was uploaded, but customers don't see it yet")
    :stale(false) => (:needs_attention, "WRONG, as customers don't see the current page")
    :failed(why) => return failure(website_name, why)
  }

  Section { verdict, lines: ["{website_name}: {message}"] }
}

pub fn outdated(changed: [Source]) -> Section {
  at_stake = if changed == [:list] {
    "What's sold out now may still be on sale"
  } else {
    "What's on sale may be out of date"
  }

  Section {
    verdict: :needs_attention,
    lines: changed.map(source => source.warning()) + ["{at_stake}, so publish again."],
  }
}

pub fn worst(verdicts: [Verdict]) -> Verdict {
  claim (result.exit_code == 0) == every verdict in verdicts { verdict is :done }

  verdicts.max_by(verdict => Int(verdict)) else :done
}

fn verdict_on(standing: Standing) -> Verdict {
  match standing.state {
    :live | :paused => if standing.detail is none { :done } else { :needs_attention }
    :in_review => :waiting
    :wrong | :unchecked | :pause_unchecked | :still_paused | :missing | :rejected =>
      :needs_attention
  }
}

fn standing_line(standing: Standing) -> Text {
  line = "  {standing.state.label}: {standing.name}"
  if standing.detail is some(detail) { "{line}: {detail}" } else { line }
}
