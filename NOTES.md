# Notes

## Open questions about the spec
- **May a set meal be partly in its name, and partly a choice?** Not within one choice. Where a
  service can't show "pick 3", the meal is left out if its name is too long, though two parts in the
  name and "pick 1" of the third might fit.
- **Do the 15 seconds outrank "never on sale, even briefly"?** No (rule 7). A listing with a pause
  isn't taken down while its own upload is under way, which can be a minute if that call hangs.

## Rules that must always hold
1. Whatever a customer can order costs exactly what my menu says, plus that service's markup.
2. Nothing is sold without its allergy notes. Where a note can't be shown, the dish is left out.
3. Nobody can order a combination that my kitchen forbids, or lunch outside lunch hours, which
   include its days.
4. Nothing goes missing quietly. Whatever my kitchen makes, unless it's reported as sold out, is
   either listed, once, or reported as left out, and never both. The reason that I'm given is true.
5. I'm only told that a dish is live if it was read back from that place and found to be right. One
   that's found to be wrong is taken off sale, or I'm told that it couldn't be.
6. A slow or broken service doesn't hold up the others, and publishing again finishes the job
   without uploading what's already there.
7. Publishing never puts anything sold out on sale, even briefly, or inside a combination or an
   expanded dish. If something sold out can still be ordered afterwards, I'm told. README.md gives
   the limits on this.
8. Selling out stops no other order, except while a replacement is reviewed or a pause fails.
9. Where options can be paused, selling out and coming back upload and remove nothing.
10. A service without the limit `days` is never sent that field.
11. Hours on all seven days are the same as hours that name none. They're sent with no `days`, so
    what was published before there were days isn't uploaded or removed because of them.
12. An older run that has seen my changes never undoes them. README.md gives the limits on this.
13. Working around long names changes no listing at a service where nothing would be left out for
    one.

## Other rules
- Every ordering service speaks one small HTTP API, and they differ in the limits that the owner
  writes down. A real service needs an adapter to that API.
- A percentage markup is rounded to the nearest cent, once, on the whole order of a dish. A service
  whose markup is stated as `each_price` has each price rounded by itself instead.
- A dish whose price, choices, hours or allergy notes change is off sale during its review.
- If only an option's allergy note can't be shown, only the orders with that option are left out.
- If an option has to become part of a dish, and its note doesn't fit there but can stand beside an
  option, it stays in the name and is also a free, required pick under "Comes with". So the kitchen
  sees it twice, and makes it once. No sample order checks that the service requires that pick.
- A service has to price lunch at any hour, on any day. One that refuses a sample has that dish
  taken down.
- The website's page is only uploaded when it differs. Behind a cache that doesn't do as README.md
  asks, a change that's quickly undone can show up later, until the next `publish`.
- A listing whose price can't be checked stays on sale if it reads back right, and is reported as
  unchecked.
- A listing that a service spoils after approving it is on sale until it's read back and taken down.
  With no `publish` running, that lasts until the next one. Nothing is remembered of it, so each run
  tries it again until the owner corrects the service's limits.
- Where reading and removing answer promptly, a running `publish` takes a listing down within 15
  seconds of its going on sale spoiled, or of its wrong sample, however slow other listings' quotes,
  uploads and pauses are. Removals queue behind one another, eight at a time.
- For that, a service is read every three seconds while pauses, uploads or samples are taking over a
  second. That reading, and the removals and pauses that it calls for, are on top of the eight calls
  at a time. Such a pause gets three seconds, and then its listing is taken down.
- Half a cent of markup rounds up. A markup is from 0 to 1,000 percent.
- Prices have two decimal places, and are from 0 to 1,000,000, so an option can't lower one. The
  menu's `currency` is only a symbol to show, and is `$` by default.
- No two dishes, no two options of one dish, and no two places may share a name, whatever its case.
  No service may be called `website`, or have another's url, however it's spelled. Two names for one
  host aren't noticed. An unknown field is refused.
- An option is picked at most once. Hours are the same on each of their days, and don't run past
  midnight. Nothing depends on today's date.
- A service may give `days` back in any order, and every day as all seven, as null or as no field. A
  listing whose `days` are empty, unknown or repeated can't be read back, and is taken down.
- A service without the limit `days` gets nothing of a dish that has them, and has it removed if it
  was listed. The reason is that "its hours can't be set for just some days", or where the service has
  no `hours` either, that "its hours can't be set".
- A combination can't serve another combination, nor a dish in a way or at a time that the kitchen
  wouldn't make it. It costs its own prices, and not those of the dishes that it serves.
- An option that has become part of a dish goes in its name, as in "Pizza (Large, Olives)". Names and
  notes are never shortened. Such a listing is left out if its name is too long, or if it could be
  read as another dish or as other options, whatever their case or order. So where "Ham", "Egg" and
  "Ham, egg" are all options, nothing is listed as "Toast (Ham, Egg)".
- Where options that a customer must take would make a name too long, they stay a choice. That's all
  such options of one choice or none of them, and needs the service to show their prices, notes and
  number of picks. Where that's too many choices, the shortest go back in the name while it fits, and
  then other choices are split. It's not done if the dish would then have no room at all.
- An option's allergy notes are kept together, either on the dish or beside that option.
- "left out: Pizza (Olives)" means that no pizza with olives is sold there. If some are, it says which
  aren't, as in "Pizza (Olives) without Ham". It puts quotes around an option that has ", " or " or ".
- Where room is short, each dish in the menu's order first gets room without its extras, which are
  the options of choices with a `min` of 0. Extras are then kept in the menu's order while they fit.
- Extras also give way where they'd lose an order to a long name, as README.md says, and on a dish
  that needs a choice to stay for its name's sake. There, an extra of which no order could be sold
  isn't kept. The reason is that "its name is too long" if the dish's name is with just that extra,
  and otherwise that "offering it would make a listing's name too long".
- A dish is split first on the option that the most forbidden combinations share, in whatever order
  they're written. That's a rule of thumb, so "too many listings" means too many when it's split
  this way, and a cleverer split might take fewer.
- A dish whose expansion meets over 1,000 dead ends loses extras until it doesn't, or else is left
  out. The reason is that it "has too many combinations to work through".
- A change to just a description or a section leaves the old listing on sale during its review.
- A rejected listing isn't sent again until it changes, or is deleted at the service. If the service
  doesn't say just what it rejected, each `publish` sends it again.
- A call is tried up to five times. A service gets eight calls at a time, and once none of a batch gets a
  response, the rest of that step is put off. It comes first at the next try, with the dishes taking
  turns, so that every removal, pause, sample and upload gets its turn while `--wait` lasts. A
  listing's samples go on from the one after the last that failed.
- A service that can't be read at the start is given up on. If it's silent, down or busy later on,
  each upload, removal or sample that failed is tried again every five seconds until `--wait` is
  over. A call that it refuses isn't waited for. Ctrl-C ends the wait, and still prints the report.
- A running `publish` looks at the menu, the places and the sold-out list before each try at a
  change, at least every five seconds while it waits, and at the end. Once it has seen a change, it
  stops even if that's undone. A file that it catches halfway through being saved has changed.
- The website shows the whole menu with no markup, and is read back without the token. Its page is
  uploaded unless customers see it already, and the site also shows it when asked past its cache.

## Other rules on what's sold out
- `out` saves a name in the menu's spelling. `back NAME` doesn't take off an entry that has a
  `--dish`, nor the other way round. `back --all` takes no names, and refuses a malformed list too.
- A listing with something sold out is only uploaded once `GET /listings` shows its pause. So a
  service has to show a pause for an id that has no listing yet, or that listing waits until it's
  back in stock.
- A removal takes the pause with it. So after a removal that didn't succeed at its first try, a run
  waits a minute before it uploads that listing with a pause.
- A paused listing counts towards the exit code like any other, since it has to be ready to come
  back: 3 while it's in review, and 1 if it's missing or rejected, or pausing failed.
- If all that's left of a dish is forbidden, nothing of it is sold. But the lines and the website
  name its options and not the whole dish, since each choice still has its `min`.
- A listing with no order left is still uploaded where it can be paused, so that it needs no review
  when it comes back. Once it's paused and checked, it has no line of its own in the report.
- A pause that fails, or that the service agrees to and doesn't show, has its listing taken down. If
  the service was silent, down or busy, both are tried again until `--wait` is over.
- A listing whose pause is put off, because other dishes' pauses get no response, stays up until its
  own has had its turn, or until the wait is ending.
- A pause that should be lifted and isn't is reported as "still paused", and its listing is neither
  called live nor taken down. Where `pauses` is `nothing`, the owner has to lift it by hand.
- A listing that's wrong in another way keeps its pause until it's removed. A `paused` that can't be
  understood counts as no pause.
- The list has changed, for a running `publish`, once it has other entries or can't be read. Their
  order and spelling don't count.
- The website marks a sold-out option even where its whole dish is marked too.
