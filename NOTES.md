# Notes

## Open questions about the spec
- **Which ordering services?** The spec names none, so they all speak one small HTTP API, and differ
  in the limits that the owner writes down. A real service needs an adapter to that API.
- **How is a percentage markup rounded?** To the nearest cent, once, on the whole order of a dish.
  A service whose markup is stated as `each_price` has each price rounded by itself instead.
- **Should a dish stay on sale while its change is being reviewed?** Not if its price, choices,
  hours or allergy notes changed, since the old version would break the rules below. So a new price
  takes the dish off sale for as long as the review lasts.
- **What if only an option's allergy note can't be shown?** Only the orders with that option are left
  out, and the rest of the dish is sold.
- **What if an option has to become part of a dish, and its note doesn't fit there?** If the service
  shows notes beside options, the option stays in the name and is also a free, required pick under
  "Comes with", which shows its note. So the kitchen sees it twice, and makes it once. No sample
  order checks that the service really requires that pick. The alternative is to leave it out.
- **Can a service price lunch at any hour?** It's taken to. One that refuses a sample outside lunch
  hours has that dish taken down. The alternative is to leave such a dish on sale, unchecked.
- **Should the website's page be uploaded every time?** It's only uploaded when it differs. Behind a
  cache that doesn't do as README.md asks, a change that's quickly undone can show up later, until
  the next `publish`. Uploading every time would rule that out.
- **Should a listing whose price can't be checked stay on sale?** It does, if it reads back right,
  and it's reported as unchecked. Taking it down would close the menu whenever quotes fail.
- **What if a service spoils a listing after approving it?** It's on sale until it's read back and
  taken down. That's seconds while `publish` is waiting, and otherwise lasts until the next
  `publish`. Nothing is remembered between runs, so each tries that listing again until the owner
  corrects the service's limits.

## Rules that must always hold
1. Whatever a customer can order costs exactly what my menu says, plus that service's markup.
2. Nothing is sold without its allergy notes. Where a note can't be shown, the dish is left out.
3. Nobody can order a combination that my kitchen forbids, or lunch outside lunch hours.
4. Nothing goes missing quietly. Whatever my kitchen makes is either listed, once, or reported as
   left out, and never both. The reason that I'm given is true.
5. I'm only told that a dish is live if it was read back from that place and found to be right. One
   that's found to be wrong is taken off sale, or I'm told that it couldn't be.
6. A slow or broken service doesn't hold up the others, and publishing again finishes the job
   without uploading what's already there.

## Other rules
- Half a cent of markup rounds up. A markup is from 0 to 1,000 percent.
- Prices have two decimal places, and are from 0 to 1,000,000, so an option can't lower one. The
  menu's `currency` is only a symbol to show, and is `$` by default.
- No two dishes, no two options of one dish, and no two places may share a name, whatever its case.
  No service may be called `website`, or have another's url, however it's spelled. Two names for one
  host aren't noticed. An unknown field is refused.
- An option is picked at most once. Hours are the same each day, and don't run past midnight.
- A combination can't serve another combination, nor a dish in a way or at a time that the kitchen
  wouldn't make it. It costs its own prices, and not those of the dishes that it serves.
- An option that has become part of a dish goes in its name, as in "Pizza (Large, Olives)". Names and
  notes are never shortened. Such a listing is left out if its name is too long, or if it could be
  read as another dish or as other options, whatever their case or order. So where "Ham", "Egg" and
  "Ham, egg" are all options, nothing is listed as "Toast (Ham, Egg)".
- An option's allergy notes are kept together, either on the dish or beside that option.
- "left out: Pizza (Olives)" means that no pizza with olives is sold there. If some are, it says which
  aren't, as in "Pizza (Olives) without Ham". It puts quotes around an option that has ", " or " or ".
- Where room is short, each dish in the menu's order first gets room without its extras, which are
  the options of choices with a `min` of 0. Extras are then kept in the menu's order while they fit.
- A dish is split first on the option that the most forbidden combinations share, in whatever order
  they're written. That's a rule of thumb, so "too many listings" means too many when it's split
  this way, and a cleverer split might take fewer.
- A dish whose expansion meets over 1,000 dead ends loses extras until it doesn't, or else is left
  out. The reason is that it "has too many combinations to work through".
- A change to just a description or a section leaves the old listing on sale during its review.
- A rejected listing isn't sent again until it changes, or is deleted at the service. If the service
  doesn't say just what it rejected, each `publish` sends it again.
- A call is tried up to five times. A service gets eight calls at a time, and once none of a batch gets a
  response, the rest of that step is put off.
- A service that can't be read at the start is given up on. If it's silent, down or busy later on,
  each upload, removal or sample that failed is tried again every five seconds until `--wait` is
  over. A call that it refuses isn't waited for. Ctrl-C ends the wait, and still prints the report.
- The website shows the whole menu with no markup, and is read back without the token. Its page is
  uploaded unless customers see it already, and the site also shows it when asked past its cache.
