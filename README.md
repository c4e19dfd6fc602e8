# Chargeable Weight Practice

An air freight quoting drill that runs in the browser, with no server. You get an invented customer's
message and a rate card, and give the chargeable weight and the price. If you're wrong, the page
reworks the quote with each step left out or altered until it gets your figures, shows you the line
where you slipped, and sizes the next shipment so that the same slip would change its price.

- **Quote desk** has the shipment, and a scratchpad that works out a sum on each line. Once you've
  answered, it shows the working and charts where the shipment falls on its card.
- **Learn** explains bulk, weight breaks and minimums on a shipment that you can resize.
- **Logbook** has your standing in each of the eight steps, and your last 200 shipments.

Progress is saved in the browser. The page is written in Stet, whose pages are experimental, and it
has only been tried in Chromium.

    stet run --watch    # serves it, and prints its address
    stet test           # runs the tests
    stet prove          # proves the claims
    stet release        # writes the site to site/dist

## The rules

1. **Prices follow the displayed card, in its order, to the cent.** Weights and volumes are totaled
   over the whole shipment. The greater weight is rounded up once. Freight goes to the nearest cent,
   is raised to the minimum, and then has fuel added to the nearest cent. Half a cent rounds up.
2. **The right quote is the cheapest that the card permits,** including any heavier break.
3. **A step earns credit only where skipping it would have changed the answer.**
4. **After a slip, new shipments are sized so that it changes the price,** until it's put right. If
   several are owed, the latest comes first.

The brief left these open.

- Where a break is claimed, both the shipment's own chargeable weight and the break's are accepted.
- The answer is the weight and the price together. So a step can earn credit by changing just the
  weight, as on a shipment that pays the minimum. Only a right answer earns any.
- Three credits sign a step off, and a slip starts it again. Giving up counts neither way.
- When several slips give the same figures, all are named and retested, and only the likeliest is
  counted. A slip is put right by a right answer on a shipment where it would have changed the price.
- Two slips apply a rule where it doesn't belong: claiming a dearer break, and charging only the
  minimum. Their follow-ups fall on the side of the point where that rule shouldn't be applied.
- A shipment can be answered once. A quote that's half typed is lost on a reload.

## What's proved

These hold for every card and shipment, whenever the call returns.

- The chargeable weight is the first of the card's increments that covers both the scale weight and
  the bulk. The price is the card's price for that weight or a heavier one, no such weight is
  cheaper, and it's never below the minimum (`pricing.stet`).
- An answer is marked right only if it has that price, and the chargeable or the billed weight. One
  with that price and the chargeable weight always is (`marking.stet`, `diagnosis.stet`).
- A step earns credit only for a right answer that the quote reworked without that step doesn't give,
  and always earns it if that reworking has another price. Its count of credits rises in no other way
  when an answer is recorded (`marking.stet`, `progress.stet`).
- Reworking with no slips gives the right quote. If one listed slip gives exactly a wrong answer's
  figures, it's among those found (`rework.stet`, `diagnosis.stet`).
- An owed slip stays owed until it's put right, and a second reply to a shipment changes nothing
  (`progress.stet`, `drill.stet`).

**Checked on every call:** a new shipment's price is changed by the slip that it's sized for, which
is the latest that's owed if there is one. The builder proposes shipments at random and tests each,
and would panic after 20,000 misses. A test finds that every slip suits at least one in a hundred.

## What's only tested

- That each of the 23 slips is reworked as its name says. The proofs about credit and follow-ups rely
  on this, and each slip has an example that was worked by hand.
- Finding two slips at once, or an unrounded weight that was cut short, and which slip is likeliest.
- That shipments fall near the takeover points, on both sides, and have no ties.
- Reading typed figures, the scratchpad, saving, and all that's drawn. One page test works 40 quotes
  from the screen's text alone, with its own arithmetic, and expects each to be marked right.

## The code

`site/src/rules/` has the rules, with no vars or views. `site/src/session.stet` saves the drill, and
`site/src/views/` draws it. Tests are beside what they test.

The page uses Stet's look, icons, avatar, tabs and dialog, and `extra/data_table` for every table. It
leaves out toasts, since a verdict has to stay while it's studied, and tooltips, since nothing is
hidden behind a hover. The chart and the cargo are plain SVG, as Stet has no part for them.
