# Reviews

## 2027-01-09, of 604c424

### What I tried
All with the built program, against the example's stand-ins with faults added.
- 1,200 random menus with combinations, days, limits and markups. Each was published four times as
  the sold-out list changed, and every order that the service then took was compared with a separate
  model: price, allergy notes, forbidden combinations, days, limits and pauses. Nothing was wrong.
- Odd prices, days and names, repeated fields, markup in text, files and replies cut short, a linked
  sold-out list, six `out`s at once, odd listing ids and urls, and days given back changed. All were
  handled or refused.
- Ctrl-C, a kill and a new run, a busy service, and previews of up to 14,400 listings (9 s at most).
- Slow, hanging and late calls, and changing each file while a `publish` is waiting.

### Bugs, worst first
Each uses one service with no markup, and with every feature unless it says otherwise.

**1. A `publish` that's still waiting undoes a newer one, and can put a dish back on sale without its
allergy note. Both exit with 0.**
- Input: the menu has `{"name": "Cake", "price": 5}`. Run `publish` while the service answers uploads
  with 503, and leave it waiting, as it will for 30 minutes. The service recovers. Before the next
  try, add `"allergy_note": "Contains peanuts."` to Cake, and `publish` in another terminal. That one
  says `live: Cake`, and exits with 0.
- Right: Cake stays on sale with its note, and is never sold without it (rule 2). README.md says
  "It's always safe to publish again".
- Seen: five seconds later the first run uploaded Cake with no note, and took down the one with the
  note. It said `live: Cake`, and exited with 0. Nothing warned of it.
- It needs no outage to do harm. With the first run only waiting for reviews, the second reported the
  corrected Cake and a new Tea as live, and within six seconds the first had deleted both.
- With reviews of 8 s, change Soup's price, or the markup in places.json, and publish again while the
  first run waits. Each deleted the other's Soup, so none was left. Both said "the service doesn't
  show it", and exited with 1.

**2. A listing that's been read back without its allergy note stays on sale for minutes, if other
listings' samples are slow.**
- Input: Cake with "Contains peanuts.", and 40 copies of the example's Pizza, with `max_choices` 0
  (961 listings). The service drops Cake's note as it approves it, and takes 1 s over each quote.
- Right: Cake is taken down as soon as it's read back. NOTES.md says of a spoiled listing "That's
  seconds while `publish` is waiting", and rule 2 is at stake.
- Seen: it was deleted 241 s after the `GET /listings` that showed it on sale with no note. With just
  Cake and Soup on the menu, and quotes that hang, it was 55 s. Removals were working throughout.

**3. A set meal is left out for a name that's too long, where the service could show it as it's
written.**
- Input: `max_name_length` is 40. "Family deal" has one choice, with `min` and `max` 3, of Margherita,
  Garlic bread and Green salad, each of which `serves` that dish.
- Right: "Family deal" is listed with its choice. Its name has 11 characters, the service can take
  three picks, and SPEC.md expands choices only "where necessary".
- Seen: `left out: Family deal (Margherita, Garlic bread, Green salad): its name is too long`.
- Likewise with a limit of 30, "Sunday roast" with the one side "Roast potatoes and greens" is left
  out. Add a second side, and it's listed as "Sunday roast".

**4. Hours of all day on every day count as a restriction, so a valid menu is refused.**
- Input: Roast has hours from 00:00 until 24:00, on all seven days. Deal has no `hours`, and has an
  option that serves Roast.
- Right: the menu is accepted. NOTES.md only rules out serving a dish at a time when the kitchen
  wouldn't make it, and there's no such time.
- Seen: exit 2, with `Deal: Roast is only made from 00:00 until 24:00`. A dish with those times and no
  `days` is also left out of a service without `hours`, which would have sold it at just those times.

### For the owner to decide
These look deliberate, or README.md or NOTES.md names them, but each could hurt. I saw each happen.
- **"Never on sale, even briefly" has a third limit.** Run `back Cake` and `publish`, and let the call
  that lifts the pause be slow. Then `out Cake` and a second `publish`, which exits with 0. The lift
  lands, and Cake is on sale. The first run does say to publish again. NOTES.md says that a call "may
  still land", but README.md gives only two limits. Should it give this one?
- **A mistyped `--sold-out` puts everything back on sale,** with exit 0, since a missing file is an
  empty list. Should a file that's named on the command line have to exist?
- **A listing that the service spoils is sent again by every `publish`.** With `--wait 0s`, or a review
  that outlasts the wait, the run says only "in review", and nothing is watching when it goes on sale
  without its allergy note. The same goes for a sold-out listing at a service that ignores pauses.
- **A service needn't enforce a "Comes with" pick.** One that took "Cake (Cream)" without the pick that
  carries "Contains milk." was reported as live, with exit 0. Should a sample check that?
- **Nothing checks that a service keeps to hours and days.** The stand-ins ignore them, and are live.
- **A service that refuses every quote keeps its listings on sale,** reported as unchecked.
- **Two names for one host,** as `localhost` and `127.0.0.1`, made two services delete each other's
  Soup. None was left, and one of them still said `live: Soup`. The exit code was 1.
- **A menu with `"dishes": []` removes every listing,** with exit 0. Putting them back takes a review.
- **With `pauses` of `listings`, a paused dish can need a review to come back.** Publish after each of
  `out Mushrooms`, `out Pizza` and `back Pizza`. The second deletes the approved pizzas without
  mushrooms, rather than pausing them, so after the third no pizza is on sale until a new review ends.
