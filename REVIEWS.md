# Reviews

## 2027-01-09, at d121c4c

**Tried.** I played 700 shipments on the built page in Chromium, half of them on a kept card, and
worked each from the screen in exact fractions. Every price agreed, every right answer was accepted,
and every card marked "Same card" was the last one. Simulated trainees made each of the 30 slips,
staying and not, and two or three at once. I also tried odd figures and sums, double clicks at eight
window sizes, two tabs, reloads, starting over, full storage, a saved drill cut short, two older
builds, 200 wrong answers in the logbook, and the ends of Learn's sliders. I found one bug.

### Bug: leaving the weight unrounded can cost another step its credits

It happens when her price comes from a slightly different weight than the one that she writes down.
Each of these was dealt by the builder, and then sent on the page with every step signed off. All
three cards have divisor 6,000 and 0.5 kg increments.

1. The card has a $75.00 minimum, rates of $8.06, $6.44, $5.53, $4.42 and $3.75, and no fuel. The
   message has 4 cartons, each 50 × 40 × 34 cm and 8.6 kg. The scratchpad gives 45.333333 for the
   bulk, and 291.94452 for `45.333 x 6.44`. She sends **45.33 kg and $291.94**, with the cents
   rightly rounded. The page says "Left the weight unrounded" and "Rounded the freight down", and
   **Rate the band** goes back to no credits.
2. The card has a $100.00 minimum, rates of $5.41, $4.65, $3.62, $3.18 and $2.60, and 19% fuel. The
   message has 4 cartons, each 50 × 40 × 16 cm and 4.7 kg. She prices 21.33 kg rightly, as $115.40
   plus $21.93, and sends **21.3 kg and $137.33**. The page adds "Rounded the fuel down", and **Add
   the fuel** goes back to no credits.
3. The card has an $80.00 minimum, rates of $7.29, $5.75, $5.00, $4.10 and $3.19, and 17% fuel. The
   message has 4 cartons, each 60 × 40 × 22 cm and 8.2 kg. She sends the right price with the weight
   from before rounding: **35.2 kg and $302.74**. The page adds "Claimed a dearer break", though the
   right quote claims that same break, and **Try the next break** goes back to no credits.

Each time, the second step also has a slip counted and owed, and the verdict shows no doubt.

**The right answer** is that no step but Round up loses anything. Rule 5 in README.md says that one
listed slip never costs credits in another step. README.md also says that a price which was worked
from another weight than the one written down isn't traced, and so costs no credits.

**How often,** on 6,000 dealt shipments: 67 if she prices three places and writes two, and 103 if she
prices two and writes one. The third way hit 13 of the 3,184 where rounding changes the price. It
never happened when she priced just what she wrote, or all of the digits.

### For the owner to decide

README.md names or allows each of these, but each could hurt a trainee.

- **Staying on the first card means never finishing, and the page doesn't say why.** On a first
  visit, tick "Stay on this card" and leave "Whatever I need most". After 150 right quotes, Add the
  fuel still has "0 of 3 credits". Someone who always leaves off the fuel is never caught.
- **She can sign off all nine steps while always making one slip,** if she's never dealt a shipment
  that shows it. In 100 drills each, that happened 62 times for rounding the money only at the end,
  55 for dividing pounds by 2.2, 30 for rounding the freight down, 24 for choosing the band by scale
  weight, and 7 for taking inches for centimeters. It never happened for skipping a whole step.
- **She can lose her card over a slip that she has just made on it.** Take divisor 5,000, 0.5 kg
  increments, a $125.00 minimum, rates of $7.91, $6.96, $5.84, $4.90 and $4.26, and no fuel. For 1
  carton, 60 × 40 × 35 cm and 18.2 kg, send 18.5 kg and $146.33, which rounds the freight down. Tick
  the box and move on. She gets a new card, and is told that the last one "couldn't test" that. Of
  300 cards, 9 had half cents but couldn't be kept for this slip. The ticket makes no exception.
- **Two or three slips can restart a step that she got right.** Take divisor 5,000, 0.5 kg
  increments, a $75.00 minimum, rates of $7.20, $5.76, $5.06, $4.09 and $3.51, and 15% fuel. For 2
  cartons, each 70 × 50 × 56 cm and 78 lb, she counts one piece and leaves the pounds unconverted.
  Her 78 kg and $516.67 are put down to "Rounded down", and Round up starts again. That happened to
  6 of 6,000 pairs, and 11 of 5,869 threes. README.md says that three slips aren't traced, but 4,931
  of those threes had their figures, or just their weight, put down to one or two slips.
- **Going back to a build from before inches and pounds loses the drill.** That page warns her and
  starts again. If she replies there, today's page then opens at No. 1 too, with no warning. The
  old drill is still in the browser's storage, but the page has no way to bring it back.

## 2027-01-09, second review, at 8d9b801

**Tried.** I looked where the review above didn't. On the built page in Chromium, I checked 400
settings of Learn's sliders, the "If skipped" column, and the what-if slider on 259 shipments,
against my own model in exact fractions. They all agreed. I also tried the logbook's search, sorting
and pages, starting over from another tab with a shipment open, blocked storage, Back, a frozen tab,
closing and killing the browser, a held Enter key, double taps, dark mode, and the desk at six widths
from 320 pixels. A search that fails on a kept card took under 0.1 seconds. Through the rules alone,
I dealt 150,000 shipments to trainees who slip, stay and choose steps at random, with no panic, and
tried 25 other habits on 12,000 shipments, most of which aren't listed slips.

**I found no new bug.** The code hasn't changed, so the bug above is still open.

### For the owner to decide

README.md allows each of these, but each could hurt a trainee. I saw each example on the page.

- **A slip that isn't listed is often blamed on a step that she got right,** with no doubt shown.
  Take divisor 5,000, 0.5 kg increments, a $75.00 minimum, rates of $7.05, $6.13, $5.08, $4.41 and
  $3.88, and 16% fuel. For 1 crate, 36 × 28 × 20 in and 166 lb, she takes a pound as 0.45 kg, rounds
  74.7 kg up, and sends **75 kg and $533.31**. She's told "You took 75.298 kg down to 75.0 kg".
  Round up starts again, and Convert the units stays signed off. Another step restarted on 363 of
  the 831 wrong answers from that habit, 439 of 1,567 from dropping the fractions of converted
  sides, and 1,016 of 7,096 from rounding up each piece's weight.
- **Just charging the N rate can cost Try the next break too.** On a first visit, send **308 kg and
  $2,353.12**, which is 308 × $7.64. The verdict leads with "Missed a cheaper break", while the
  working calls that break "no cheaper". Both steps start again, and the follow-up is for the break.
  Rule 5 holds only because the listed slip still claims a break. This happened on 2,117 of the
  4,385 shipments of 45 kg or more where no break should be claimed.
- **The scratchpad's own example leads to a slip.** It shows a product and then `+ 10%`, with no
  rounding between them. For 16.5 kg at $8.53 with 18% fuel, that gives 166.0791. She sends
  **$166.08** where $166.09 is right, is told "Rounded the fuel down", and Add the fuel starts again.
  Working that way gives a wrong price on 691 of 12,000 shipments.
- **A second tap on "Send quote" can skip the verdict,** since "Next shipment" takes its place. Taps
  0.35 seconds apart were safe, but at 0.6 seconds the page moved on at three of four screen sizes.
  The verdict is still in the logbook, but her scratchpad is gone.
- The logbook lists "No. 12", but a search for "No. 12" finds nothing. "12" finds it.
