# Reviews

## 2027-01-09, of 604c424

### What I tried
All with the built program, against the example's stand-ins with faults added.
- 1,200 random menus with combinations, days, limits and markups. Each was published four times as
  the sold-out list changed, and every order that the service then took was compared with a separate
  model: price, allergy notes, forbidden combinations, days, limits and pauses. Nothing was wrong.
- Odd prices, days and names, repeated fields, markup in text, files and replies cut short, a linked
  sold-out list, six `out`s at once, odd listing ids and urls, and days given back changed. All were
  handled or refused.
- Ctrl-C, a kill and a new run, a busy service, and previews of up to 14,400 listings (9 s at most).
- Slow, hanging and late calls, and changing each file while a `publish` is waiting.

### Bugs, worst first
Each uses one service with no markup, and with every feature unless it says otherwise.

**1. A `publish` that's still waiting undoes a newer one, and can put a dish back on sale without its
allergy note. Both exit with 0.**
- Input: the menu has `{"name": "Cake", "price": 5}`. Run `publish` while the service answers uploads
  with 503, and leave it waiting, as it will for 30 minutes. The service recovers. Before the next
  try, add `"allergy_note": "Contains peanuts."` to Cake, and `publish` in another terminal. That one
  says `live: Cake`, and exits with 0.
- Right: Cake stays on sale with its note, and is never sold without it (rule 2). README.md says
  "It's always safe to publish again".
- Seen: five seconds later the first run uploaded Cake with no note, and took down the one with the
  note. It said `live: Cake`, and exited with 0. Nothing warned of it.
- It needs no outage to do harm. With the first run only waiting for reviews, the second reported the
  corrected Cake and a new Tea as live, and within six seconds the first had deleted both.
- With reviews of 8 s, change Soup's price, or the markup in places.json, and publish again while the
  first run waits. Each deleted the other's Soup, so none was left. Both said "the service doesn't
  show it", and exited with 1.

**2. A listing that's been read back without its allergy note stays on sale for minutes, if other
listings' samples are slow.**
- Input: Cake with "Contains peanuts.", and 40 copies of the example's Pizza, with `max_choices` 0
  (961 listings). The service drops Cake's note as it approves it, and takes 1 s over each quote.
- Right: Cake is taken down as soon as it's read back. NOTES.md says of a spoiled listing "That's
  seconds while `publish` is waiting", and rule 2 is at stake.
- Seen: it was deleted 241 s after the `GET /listings` that showed it on sale with no note. With just
  Cake and Soup on the menu, and quotes that hang, it was 55 s. Removals were working throughout.

**3. A set meal is left out for a name that's too long, where the service could show it as it's
written.**
- Input: `max_name_length` is 40. "Family deal" has one choice, with `min` and `max` 3, of Margherita,
  Garlic bread and Green salad, each of which `serves` that dish.
- Right: "Family deal" is listed with its choice. Its name has 11 characters, the service can take
  three picks, and SPEC.md expands choices only "where necessary".
- Seen: `left out: Family deal (Margherita, Garlic bread, Green salad): its name is too long`.
- Likewise with a limit of 30, "Sunday roast" with the one side "Roast potatoes and greens" is left
  out. Add a second side, and it's listed as "Sunday roast".

**4. Hours of all day on every day count as a restriction, so a valid menu is refused.**
- Input: Roast has hours from 00:00 until 24:00, on all seven days. Deal has no `hours`, and has an
  option that serves Roast.
- Right: the menu is accepted. NOTES.md only rules out serving a dish at a time when the kitchen
  wouldn't make it, and there's no such time.
- Seen: exit 2, with `Deal: Roast is only made from 00:00 until 24:00`. A dish with those times and no
  `days` is also left out of a service without `hours`, which would have sold it at just those times.

### For the owner to decide
These look deliberate, or README.md or NOTES.md names them, but each could hurt. I saw each happen.
- **"Never on sale, even briefly" has a third limit.** Run `back Cake` and `publish`, and let the call
  that lifts the pause be slow. Then `out Cake` and a second `publish`, which exits with 0. The lift
  lands, and Cake is on sale. The first run does say to publish again. NOTES.md says that a call "may
  still land", but README.md gives only two limits. Should it give this one?
- **A mistyped `--sold-out` puts everything back on sale,** with exit 0, since a missing file is an
  empty list. Should a file that's named on the command line have to exist?
- **A listing that the service spoils is sent again by every `publish`.** With `--wait 0s`, or a review
  that outlasts the wait, the run says only "in review", and nothing is watching when it goes on sale
  without its allergy note. The same goes for a sold-out listing at a service that ignores pauses.
- **A service needn't enforce a "Comes with" pick.** One that took "Cake (Cream)" without the pick that
  carries "Contains milk." was reported as live, with exit 0. Should a sample check that?
- **Nothing checks that a service keeps to hours and days.** The stand-ins ignore them, and are live.
- **A service that refuses every quote keeps its listings on sale,** reported as unchecked.
- **Two names for one host,** as `localhost` and `127.0.0.1`, made two services delete each other's
  Soup. None was left, and one of them still said `live: Soup`. The exit code was 1.
- **A menu with `"dishes": []` removes every listing,** with exit 0. Putting them back takes a review.
- **With `pauses` of `listings`, a paused dish can need a review to come back.** Publish after each of
  `out Mushrooms`, `out Pizza` and `back Pizza`. The second deletes the approved pizzas without
  mushrooms, rather than pausing them, so after the third no pizza is on sale until a new review ends.

## 2027-01-09, second review, of f05b75d
The code is as it was for the review above, so its four bugs are still open. These are others.

### What I tried
All with the built program, and mostly against the example's stand-ins with faults added.
- Faults that hit only some listings, rate limits, a token that expires, a service that enforces
  `max_listings`, and a website on a plain file server, or one that's down for a while.
- The program from before days (4c96ae0) against this one, on 200 random menus with sold-out lists.
  The previews and pages were the same. Publishing over the old program's work uploaded and removed
  nothing, even after adding the limit `days`, or all seven days.
- Previews of 300 dishes with up to 60 toppings and 30 forbidden pairs, under tight limits. None
  failed, and the slowest took 4 s.
- Byte order marks, Persian and emoji names, odd tokens and waits, urls with a query, misspelled
  limits, and `--sold-out` aimed at the menu or the places. All were handled or refused.

### Bugs, worst first
Each uses one service with no markup, and with every feature unless it says otherwise.

**1. One dish whose calls get no response blocks the dishes after it, on every try and in every run.
So one of those can stay on sale without its allergy note.**
- Input: with `max_choices` 0, publish the example's Pizza (24 listings) and then Cake. Change Pizza's
  price, and give Cake "Contains peanuts.". The service now drops the connection on a `DELETE` of any
  pizza, and answers every other call at once. Run `publish --wait 2m`, and then `publish` again with
  `--wait 10s`.
- Right: the old Cake is taken down, since the service would do it (rule 2). NOTES.md says that the
  rest of a step is only "put off", and is tried again every five seconds.
- Seen: neither run ever tried to remove it, and Cake stayed on sale both with and without its note.
  They exited with 1, and the first said "not tried, as calls were going unanswered".
- Samples go the same way. With only the pizzas' quotes dropped, a $4 Soup that was charged at $50 was
  never sampled, and stayed on sale as "unchecked".
- So do uploads. With only the pizzas' uploads hanging, a repriced Soup was taken down and never sent
  again. Moving Soup above Pizza in the menu put it live in the next run.

**2. Adding an optional extra takes a whole dish off sale, with exit 0.**
- Input: `max_choices` is 1 and `max_name_length` is 25. "Quattro formaggi pizza" has a Size of Small
  or Large, and is live. Add Extras, with `min` 0 and `max` 2, of Olives and Ham, and publish.
- Right: the pizza stays as it was, and just its extras are left out. That listing fits the service,
  and NOTES.md has a dish lose its extras first where room is short.
- Seen: `removed: Quattro formaggi pizza`, and `left out: Quattro formaggi pizza (Small): its name is
  too long`, and the same for Large. No pizza was left on sale.
- With no `max_choices`, forbidding Small with Ham does the same in `preview`, though leaving out just
  Ham would do. Unlike in bug 3 of the first review, the customer has a real choice here.

**3. At a full service, a short outage of removals leaves a repriced dish off sale.**
- Input: `max_listings` is 2, and the service refuses a third listing with 409. Soup and Cake are live.
  Change Soup's price, and `publish` while `DELETE` answers 503 for 12 s.
- Right: the new Soup goes up once the old one has gone. README.md says that "an outage only delays a
  service", and nearly all of the 30 minutes' wait was left.
- Seen: it sent the new Soup while the service was still full, and was refused. At 13 s it removed the
  old Soup, and stopped at once with `not listed: Soup` and exit 1. No Soup was on sale.

**4. Under a rate limit, samples take minutes or don't finish.**
- Input: eight dishes, each with one choice of ten options. The service allows 60 calls in each
  minute, and answers the rest with 429 and no `Retry-After`. Run `publish --wait 5m`.
- Right: all are live in about a minute, as they were when the service sent `Retry-After`. NOTES.md
  says that it's each sample "that failed" which is tried again.
- Seen: after 305 s, one was live and seven were "on sale but unchecked", with exit 1. The service had
  priced 335 orders, where 80 would do.
- One dish with 32 flavours, at 30 quotes a minute, was still unchecked after 4 minutes and 150 quotes.

**5. A token that expires during a run is waited for until `--wait` is over.**
- Input: Soup is in review. From two seconds into `publish --wait 90s`, every call gets 401.
- Right: the run ends at once and gives the 401. NOTES.md says "A call that it refuses isn't waited
  for".
- Seen: it said `waiting for an answer`, and called every five seconds for all 90 s, which by default
  would be 30 minutes. Only then did it print the report, with the first mention of the 401.

**6. On an ordinary web server, the unchanged page is uploaded by every `publish`.**
- Input: the website's url ends in `/menu.html`, on Python's `SimpleHTTPRequestHandler` with a `PUT`
  added, and no cache. Publish one menu three times.
- Right: one upload. NOTES.md says "The website's page is only uploaded when it differs", as does
  rule 6.
- Seen: three uploads. The later runs asked for `/menu.html/?fresh=…`, with a slash that isn't in the
  url, and got 404. The example's stand-in ignores that slash.
- So if such a site answers a `PUT` with 503, `publish` says `UNKNOWN what's live` and exits with 1,
  though nothing had to change and `check` says that the whole menu is live.

### For the owner to decide
I saw each of these happen too.
- **The website isn't waited for through an outage, as a service is.** Its upload was given up after
  4 s of a 12 s outage. The run waited 30 s for a service's review, and left the old page up, with
  exit 1. That page may lack a new allergy note. Should it be tried again until `--wait` is over?
- **`--wait` doesn't bound a run, and no place's report is printed until all are done.** With 200
  dishes and a service that answers uploads with 503, `publish --wait 0s` took 118 s. With 503s to
  quotes, `check` took 49 s.
- **A service that's taken out of places.json keeps selling the old menu,** and nothing says so. Cake
  stayed on sale there without its new note. README.md could say to empty a service first. And a
  places.json of `{}` publishes nothing and prints nothing, with exit 0.
- **A service that keeps a bare `{"id": …}` after a removal makes `publish` use up its whole wait.** It
  removes that id every five seconds, and then exits with 0 and no word of why.
- **Two listings' names can differ only in their order.** A dish called "Toast (Egg, Ham)", with nuts,
  was listed beside Toast's own "Toast (Ham, Egg)", without. Does NOTES.md's "whatever their case or
  order" mean to rule that out?
- **`max_name_length` isn't applied to the names of choices and options.** README.md just says "names".
- **A service called "Just Eat/Takeaway" is accepted, but can't be published to.** Its token "can't be
  read: invalid", even if there's a file at that path. Should the name be refused?

## Fixed since
The first review's bugs 1, 2 and 3, and the second's 1 and 2. The others are open.
