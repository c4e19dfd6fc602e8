# Chargeable Weight Practice

This page teaches a trainee to quote air freight. It gives you an invented customer's message and a
rate card, and you give the chargeable weight and the price. If you're wrong, it finds your slip and
sizes the next shipment so that the same slip would change its price. It runs in the browser, with
no server, and saves your progress there.

    stet run --watch    # serves the page, and prints the address to open
    stet test           # runs the tests
    stet prove          # proves the claims
    stet release        # writes the site to site/dist

A quote has nine steps, and you aim to have them all signed off. You work on the **Quote desk**.
**Learn** has lessons, and the **Logbook** has your last 200 shipments.

## Your first quote

The first message has 3 crates, each 100 × 80 × 77 cm and 82.6 kg. Type these lines on the
scratchpad, where one that starts with an operator carries on from the line above.

| You type | You see | That is |
|-|-|-|
| `3 x 100 x 80 x 77` | 1848000 | the volume in cm³ |
| `/ 6000` | 308 | the bulk in kg, which is more than the 247.8 kg on the scale |
| `x 4.56` | 1404.48 | the freight at the +300 rate |

Paying for 500 kg would cost more, the freight is above the minimum, and this card adds no fuel. So
send **308** kg and **$1,404.48**. The verdict is "Right to the cent", with credit for Total the
pieces, Convert the bulk and Rate the band. Skipping any other step would have given the same
answer.

If you charge the N rate of $7.64 instead, and send $2,353.12, the verdict is "Over by $948.64". It
names your slip, "Used the N rate", and the working sets your figures beside the card's. Rate the
band starts again, and you owe that slip until you put it right on a later shipment.

## The rules

These must always hold.

1. **Prices follow the displayed card, in its order, to the cent.** The customer's own figures are
   converted as the card says and totaled, and the greater weight is rounded up once. Freight goes
   to the nearest cent, is raised to the minimum, and has fuel added to the nearest cent.
2. **The right quote is the cheapest that the card permits,** including any heavier break.
3. **A step earns credit only where skipping it would have changed the answer.** A metric message
   never earns or costs a credit in Convert the units, and none of that step's slips explains it.
4. **While you owe a slip, new shipments are sized so that it changes the price,** the latest first.
   If you make it again on such a follow-up, its step starts again.
5. **If you make just one of the 30 listed slips, you never lose credits in another step.** Each of
   these counts as one slip:
   - You charge the whole weight at the N rate, or in the scale weight's band, where the right quote
     claims no break. It's the same whether or not you claim a break that this made look cheaper,
     and it can be one of a pair. Missing a break that the right quote claims is a second slip.
   - You give the unrounded weight to within 100 g, with the right price or the card's price for
     that weight. You may price it in full, as written, or rounded or cut to one to six places.
6. **A card that says "Same card" is the previous shipment's,** in its carrier and every figure. A
   quote is priced, marked and credited the same whether or not you stayed on it.
7. **If you always quote rightly on "Whatever I need most", all nine steps get signed off,** whether
   or not you stay on your card.

### Answers and credit

- A shipment is answered once, in kilograms and dollars, and both figures have to be right. Where a
  break is claimed, its weight is accepted too. Giving up counts neither way.
- Three credits sign a step off, unless you owe one of its slips. Only a right answer earns any, and
  it puts right each owed slip that would have changed its price. For credit, skipping the band
  means charging the N rate, or a break if that's cheaper.
- A wrong answer is traced to one slip, or else to a pair, or else by its weight alone. All that
  fits is explained and owed, likeliest first. `steps.stet` ranks the slips, and `meanings.stet`
  defines them. An answer that nothing fits costs nothing.
- A step starts again, and has its slips counted, only if it's in everything that fits. Otherwise
  the verdict says that it keeps its credits.
- A comma before one or two last digits is a decimal mark. The form asks again about "92,500", which
  the scratchpad reads as thousands. The scratchpad never converts units or rounds money, so its
  example rounds to the cent before adding a percentage. It's cleared for each shipment.
- "Next shipment" is held for a second after a quote, so that a second tap leaves the verdict.

### New shipments

- The first shipment has several pieces, and the first three are metric, unless you've chosen
  Convert the units or owe one of its slips. After that, those sized for that step have whole inches
  or pounds, and so do a third of the others. Their greater weight is on a half kilogram or at least
  100 g from one. No converted figure is shown until you've answered.
- With nothing owed, you can choose the step to practice, or leave it to "Whatever I need most".
- The slip that a shipment is sized for is the likeliest there, or else one in its step is. Skipping
  its step changes the price too, unless the slip is claiming a dearer break or charging only the
  minimum. `recipes.stet` says what else each slip needs.
- Once you've replied, you can tick "Stay on this card", which lasts until you untick it or start
  over. Shipments then suit that card's own breaks and minimum, and have inches or pounds as often.
- A card may be unable to test a slip, as when it has no fuel or no half cents. "Whatever I need
  most" passes over such a step. But if you owe that slip, chose that step or have only it left, you
  get a new card with a note that says why, and stay on that one. The logbook shows neither that
  note nor "Same card".

### Saving

- The drill and a half-worked quote are saved, and shared by every tab. A quote from a tab that's
  showing an old shipment is dropped. If the save can't be read, the drill starts again and says so.
- A drill from any older page opens with its credits and shipments as they were. Its answers are
  explained by today's rules, but aren't counted again.

## Limits

- **Three slips at once, or a slip that isn't listed, can be taken for listed ones, and restart a
  step that you got right.** If you take a pound as 0.45 kg, you may be told "Rounded down".
- A weight that you write on a half kilogram is read as rounded. So 61.05 kg written as 61.0 is
  "Rounded down", and may be paired with another step's slip. If the unrounded weight is exactly
  35.5 kg on a card in whole kilograms, it's read both ways, and only Round up starts again.
- An unrounded weight with unrounded sides, or pounds divided by 2.2, can be a cent from the page's
  reworking, and then that pair isn't traced.
- You can sign off a step without being tested on each of its slips.
- A few cards are replaced that could have shown your slip.
- Only "Next shipment" is held, so a second tap can land on another control.
- A shipment that an older page left open may not settle a slip. Going back to an older page can
  lose the tick and a kept card's carrier, and one from before inches and pounds can't read the
  drill.
- If two tabs save within a few milliseconds, one change may be lost. A save that was edited by hand
  is believed.
- Stet's pages are experimental, and this one has only been tried in Chromium.

## What's proved

These hold for every card and shipment. They're about the figures and the drill, and not what's
drawn. No proof rules out a panic, in which the page stops what it was doing with an error.

- **Prices.** The right quote has the card's chargeable weight and its cheapest price, and an answer
  is marked right exactly when it has that quote's figures (rules 1 and 2).
- **Slips.** A quote that's reworked with any slips has the figures that `meanings.stet` defines. If
  one slip gives exactly your wrong figures, it's found. Otherwise a pair that does is found, unless
  your answer can be read as one slip. What's named always changes the working, and fits your
  figures, or just your weight where the page says so, though it may not be what you did. If you
  priced some other number of places, only that working's total is proved.
- **Credit.** Rule 3 holds, and credit that's due is never held back. Rule 5 holds for a slip's
  exact figures and for both of its cases, but not for a weight that's shortened onto a half
  kilogram. Credits, restarts, owed slips and signing off follow from what was found, as given
  above.
- **The drill.** Short of starting over, progress changes only when you quote the open shipment, and
  each answer counts once. The logbook drops only its oldest, and its totals are those of what it
  lists. Rule 6 holds, and a card that you asked to stay on is either kept or said to be new. The
  first three shipments are metric as given above, and no message hides a digit of its weights.
- **The page** starts over only once you've agreed, or if it can't read the save. That relies on
  Stet's experimental model of a page.

Three more are **checked on every deal.** Rule 4 holds, given the slip's exact figures. With nothing
owed, a shipment tests the step that you chose, or else, from No. 4 on, the only one that's left. No
heavier break ties with the right price. The page draws at random until a shipment passes. After
20,000 misses it gives up a kept card, and on new cards it would panic.

## What's only tested

- The page prints the right figures and terms, passes on what you type, and saves it. One test
  trainee follows the card's words literally, so a reworded term has to be taught to her in
  `rate_card.tests`. Another tries every weight.
- Each slip's name and advice fit its definition, and the likeliest pair is named first.
- Both of rule 5's cases restart their own steps on a follow-up. The N rate gets its own name, and a
  wrong band with no break claimed is found in a pair. Every slip that fits a weight alone is found.
- Someone who's always right finishes within 40 shipments (rule 7), and usually keeps her card.
- Shipments are believable, fall on both sides of each break and minimum, and practice the weakest
  step. At least one draw in a hundred passes, whichever the slip.
- Old saves open, and typed figures, the scratchpad, the lessons and the held button work.

## The code

`site/src/rules/` has the rules, `site/src/session.stet` saves them, and `site/src/views/` draws
them. Tests are beside what they test, and `site/src/old_saves/` has older pages' drills.

- `pricing.stet` gives the right quote, and `rework.stet` gives one with slips.
- `diagnosis.stet` chooses which slips to try, and `fitting.stet` has each way that they can fit.
- `builder.stet` searches for a shipment, which `proposals.stet` draws and `judging.stet` checks.
- `progress.stet` keeps the credits, and `drill.stet` keeps the run of shipments.
- `meanings.stet`, `skipping.stet`, `diagnosis_specs.stet` and the test trainees restate the code on
  purpose, so don't merge them with it.

The page uses Stet's look, icons, avatar, tabs, dialog and data table. It leaves out toasts, since a
verdict has to stay while it's studied, and tooltips, since nothing is hidden behind a hover. The
chart and the cargo are plain SVG, as Stet has no part for them.
