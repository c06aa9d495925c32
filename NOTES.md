# Notes

No question about the spec is open.

## Rules that must always hold
README.md's known limits say where the program falls short of these.

1. Whatever a customer can order costs exactly what my menu says, plus that service's markup.
2. Nothing is sold without its allergy notes. Where a note can't be shown, the dish is left out.
3. Nobody can order a combination that my kitchen forbids, or a dish outside its hours and days.
4. Nothing goes missing quietly. Whatever my kitchen makes, unless it's reported as sold out, is
   either listed, once, or reported as left out, and never both. The reason that I'm given is true.
5. I'm only told that a dish is live if it was read back from that place and found to be right. One
   that's found to be wrong is taken off sale, or I'm told that it couldn't be.
6. A slow or broken service doesn't hold up the others, and publishing again finishes the job
   without uploading a listing that's already there.
7. Publishing never puts anything sold out on sale, even briefly, or inside a combination or an
   expanded dish. If something sold out can still be ordered afterwards, I'm told.
8. Selling out stops no other order, except while a replacement is reviewed or a pause fails. Where
   options can be paused, selling out and coming back upload and remove nothing.
9. The field `days` is only sent to a service that has that limit, and only for a dish that isn't for
   every day. So naming all seven days, or naming none, makes the same listing.
10. An older run that has seen my changes never undoes them.

## Other rules

### The menu and the places
- Prices have two decimal places, and are from 0 to 1,000,000, so an option can't lower one. The
  menu's `currency` is only a symbol to show, and is `$` by default.
- A markup is from 0 to 1,000 percent. It's rounded to the nearest cent, and half a cent rounds up.
- No two dishes, no two options of one dish, and no two places may share a name, whatever its case.
  No service may be called `website`, or have another's url, however it's spelled. Two names for one
  host aren't noticed. An unknown field is refused.
- An option is picked at most once.
- A combination costs its own prices, and not those of the dishes that it serves. It can't serve
  another combination, nor a dish in a way that the kitchen wouldn't make it.
- Hours are the same on each of their days, don't run past midnight, and never depend on today's
  date. A dish that's left out for its days has the reason "its hours can't be set for just some
  days", or "its hours can't be set" where the service has no `hours` either. A service may give
  `days` back in any order, and every day as all seven, as null or as no field. If they come back
  empty, unknown or repeated, the listing is taken down.

### Fitting a dish to a service
- An option's allergy notes are kept together, either on the dish or beside that option. If only an
  option's notes can't be shown, only the orders with that option are left out.
- If an option has to become part of a dish, and its note doesn't fit there but can stand beside an
  option, it stays in the name and is also a free, required pick under "Comes with". So the kitchen
  sees it twice, and makes it once. No sample order checks that the service requires that pick.
- A listing is left out if its name could be read as another dish or as other options, whatever
  their case or order. So where "Ham", "Egg" and "Ham, egg" are all options, nothing is listed as
  "Toast (Ham, Egg)".
- No name or note is ever cut short, so a listing whose name is too long is left out, unless one of
  README.md's two ways around that saves it.
  - The options that a customer must take from one choice stay a choice all together, or not at all.
    So where a service can't show "pick 3", a set meal with a long name is left out, though two parts
    in the name and "pick 1" of the third might fit. Where they make too many choices, the shortest
    go back in the name while it fits, and then other choices are split. None stays a choice if the
    dish would then have no room at all.
  - Extras also give way on a dish that needs a choice to stay for its name's sake. Where extras give
    way to a name, one of which no order could be sold isn't kept. The reason is that "its name is
    too long" if the dish's name is with just that extra, and otherwise that "offering it would make
    a listing's name too long".
- Where room is short, each dish in the menu's order first gets room without its extras. Extras are
  then kept in the menu's order while they fit.
- A dish is split first on the option that the most forbidden combinations share. That's a rule of
  thumb, so "too many listings" means too many when it's split this way, and a cleverer split might
  take fewer.
- A dish whose expansion meets over 1,000 dead ends loses extras until it doesn't, or else is left
  out. The reason is that it "has too many combinations to work through".
- "left out: Pizza (Olives)" means that no pizza with olives is sold there. If some are, it says which
  aren't, as in "Pizza (Olives) without Ham". It puts quotes around an option that has ", " or " or ".

### Reviews and wrong listings
- A dish whose price, choices, hours or allergy notes change is off sale during its review. A change
  to just a description or a section leaves the old listing on sale.
- A rejected listing isn't sent again until it changes, or is deleted at the service. If the service
  doesn't say just what it rejected, each `publish` sends it again.
- A listing is taken down if the service refuses a good sample order, even outside its hours. One
  whose price can't be checked stays on sale if it reads back right, and is reported as unchecked.
- A listing that a service spoils after approving it is on sale until it's read back and taken down.
  With no `publish` running, that lasts until the next one. Nothing is remembered of it, so each run
  tries it again until the owner corrects the service's limits.
- Where reading and removing answer promptly, a running `publish` takes a listing down within 15
  seconds of its going on sale spoiled, or of its wrong sample, however slow other listings' quotes,
  uploads and pauses are. Rule 7 comes first, so a listing with a pause isn't taken down while its own
  upload is under way, which can be a minute if that call hangs.

### Calls and waiting
- A call is tried up to five times, and a service gets eight calls at a time, so removals queue behind
  one another too. Once none of a batch gets a response, the rest of that step is put off. It comes
  first at the next try, with the dishes taking turns, so that every removal, pause, sample and upload
  gets its turn while `--wait` lasts. A listing's samples begin again after the last that failed, and
  all of them have to be answered at one try.
- While pauses, uploads or samples are taking over a second, a service is read every three seconds.
  That reading, and the removals and pauses that it calls for, are on top of the eight calls at a
  time. Such a pause gets three seconds, and then its listing is taken down.
- A service that can't be read at the start is given up on. If it's silent, down or busy later on,
  each pause, upload, removal or listing's samples that failed is tried again every five seconds until
  `--wait` is over. One that it refuses isn't waited for, though a refused reading is. Ctrl-C ends the
  wait, and still prints the report.
- A running `publish` looks at the menu, the places and the sold-out list before each try at a
  change, at least every five seconds while it waits, and at the end. Once it has seen a change, it
  stops even if that's undone. A file that it catches halfway through being saved has changed. The
  order and the case of the list's entries don't count.

### The website
- The website shows the whole menu with no markup, and is read back without the token. It marks a
  sold-out option even where its whole dish is marked too.
- Its page is uploaded unless customers see it already, and the site also shows it when asked past
  its cache. Behind a cache that doesn't do as README.md asks, a change that's quickly undone can show
  up later, until the next `publish`.

### What's sold out
- `out` saves a name in the menu's spelling. `back NAME` doesn't take off an entry that has a
  `--dish`, nor the other way round. `back --all` takes no names.
- If all that's left of a dish is forbidden, nothing of it is sold. But the lines and the website
  name its options and not the whole dish, since each choice still has its `min`.
- A listing with something sold out is only uploaded once `GET /listings` shows its pause. At a
  service that shows no pause before an upload, it waits until it's back in stock.
- A listing with no order left is still uploaded where it can be paused, so that it needs no review
  when it comes back. Once it's paused and checked, it has no line of its own in the report. It counts
  towards the exit code like any other: 3 while it's in review, and 1 if it's missing or rejected, or
  pausing failed.
- A pause that the service agrees to and doesn't show has failed, and a `paused` that can't be
  understood counts as no pause. A listing that was taken down because the service was silent, down or
  busy over its pause goes back up once it can have one, while `--wait` lasts.
- A listing whose pause is put off, because other dishes' pauses get no response, stays up until its
  own has had its turn, or until the wait is ending.
- A pause that should be lifted and isn't is reported as "still paused", and its listing is neither
  called live nor taken down. Where `pauses` is `nothing`, the owner has to lift it by hand. A listing
  that's wrong in another way keeps its pause until it's removed.
