# Notes

## Open questions about the spec
- **Which ordering services?** The spec names none, so they all speak one small HTTP API, and differ
  in the limits that the owner writes down. A real service needs an adapter to that API.
- **How is a percentage markup rounded?** To the nearest cent, once, on the whole order of a dish.
  A service whose markup is stated as `each_price` has each price rounded by itself instead.
- **Should a dish stay on sale while its change is being reviewed?** Not if its price, choices,
  hours or allergy notes changed, since the old version would break the rules below. So a new price
  takes the dish off sale for as long as the review lasts.
- **What if only an option's allergy note can't be shown?** Only the orders with that option are left
  out, and the rest of the dish is sold.

## Rules that must always hold
1. Whatever a customer can order costs exactly what my menu says, plus that service's markup.
2. Nothing is sold without its allergy notes. Where a note can't be shown, the dish is left out.
3. Nobody can order a combination that my kitchen forbids, or lunch outside lunch hours.
4. Nothing goes missing quietly. Whatever my kitchen makes is either listed, once, or reported as
   left out.
5. I'm only told that a dish is live if it was read back from that place and found to be right. One
   that's found to be wrong is taken off sale, or I'm told that it couldn't be.
6. A slow or broken service doesn't hold up the others, and publishing again finishes the job
   without uploading what's already there.
