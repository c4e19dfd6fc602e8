# Chargeable Weight Practice

An air freight quoting drill that runs in the browser, with no server. You get an invented customer's
message and a rate card, and give the chargeable weight and the price. If you're wrong, the page
reworks the quote with each step left out or altered until it gets your figures, shows you the line
where you slipped, and sizes the next shipment so that the same slip would change its price.

- **Quote desk** has the shipment, and a scratchpad that works out a sum on each line. Once you've
  answered, it shows the working and charts where the shipment falls on its card. You can stay on
  that card for the next shipment.
- **Learn** explains bulk, weight breaks, minimums, and inches and pounds, on a shipment that you
  can resize.
- **Logbook** has your standing in each of the nine steps, and your last 200 shipments, plus the
  one on the desk once you've answered it.

Progress is saved in the browser, and so is a half-worked quote. The page is written in Stet, whose
pages are experimental, and it has only been tried in Chromium.

    stet run --watch    # serves it, and prints its address
    stet test           # runs the tests
    stet prove          # proves the claims
    stet release        # writes the site to site/dist

## The rules

1. **Prices follow the displayed card, in its order, to the cent.** Weights and volumes are totaled
   over the whole shipment. The greater weight is rounded up once. Freight goes to the nearest cent,
   is raised to the minimum, and then has fuel added to the nearest cent. Half a cent rounds up.
2. **The right quote is the cheapest that the card permits,** including any heavier break.
3. **A step earns credit only where skipping it would have changed the answer.**
4. **After a slip, new shipments are sized so that it changes the price,** until it's put right. If
   several are owed, the latest comes first.
5. **If you make just one of the listed slips, you never lose credits in another step.**
6. **If you make the slip that a follow-up was sized for, its step starts again.**
7. **The right quote comes from the figures that the customer wrote,** converted as the card says.
   An inch is 2.54 cm, and each converted side goes to the nearest whole centimeter, with a half
   going up. A pound is 0.4536 kg, and converted weights aren't rounded.
8. **A message in centimeters and kilograms never earns or costs a credit in Convert the units,**
   and none of that step's slips is used to explain an answer to it.
9. **A card that's marked "Same card" is the previous shipment's,** in its carrier and in every
   figure.
10. **A quote is priced, marked and credited the same whether or not you stayed on the card.**

Staying on a card works like this.

- Once you've quoted or given up, tick "Stay on this card", and the next message comes on the same
  card, from whichever customer and lane. The tick lasts until you untick it or start over, and
  changes nothing about the shipment that's on the desk.
- Shipments still fall near that card's own takeover points, and have inches or pounds as often.
- **Rules 4 and 6 outrank the tick, and so does a step that you chose.** A card with no fuel can't
  test a slip in the fuel, and one in whole kilograms or even rates has no half cents of freight to
  round. If no shipment is found on your card that tests the latest slip that's owed, or else your
  chosen step, you get a new card, with no mark and a note that says why. The box stays ticked, so
  you stay on that one.
- Under "Whatever I need most", what the card can't test is passed over. So a card with no fuel,
  such as a drill's first, never signs off Add the fuel. Choose that step, or untick the box.
- The mark and the note are only on the desk, since the logbook shows each shipment by itself.
- A drill that was saved before this opens unticked. An older page can still read a newer drill, but
  forgets the tick, and may name another carrier on a card that was kept.

Inches and pounds work like this.

- Each line gives its sides in centimeters or whole inches, and its weight in kilograms or whole
  pounds. No converted figure is shown until you've answered, and you answer in kilograms.
- Convert the units is the first of nine steps. Each of its six slips applies to every line that it
  can. Three are likelier than any other slip, and three are less likely.
- The first three shipments are metric, unless you've chosen that step or owe one of its slips.
  After that, every shipment that's sized for that step has inches or pounds, and so do a third of
  the others, follow-ups included. That's about two in five if you're always right.
- A shipment that's sized for taking inches for centimeters has two lines, and some pounds. On a
  follow-up one line is in centimeters, or the slip would look like leaving out the bulk.
- On a dealt shipment in inches or pounds, the greater weight is on a half kilogram or at least
  100 g from one, so that leaving it unrounded can't be taken for another step's slip.
- Unrounded sides and pounds over 2.2 are totaled exactly, and then kept to a 30,000th of a
  kilogram. If you make one of those slips and also price an unrounded weight to all its digits, the
  page's price can now and then be a cent from yours, and then the pair isn't traced.
- The working gives such a shipment's weights to four places. The scratchpad passes over "in" and
  "lb", and never converts for you.
- A drill that was saved before there were inches and pounds opens as it was, with no credits in
  Convert the units. Once this page has saved it, an older page can't read it.

The brief left these open.

- Where a break is claimed, both the shipment's own chargeable weight and the break's are accepted.
- The answer is the weight and the price together. So a step can earn credit by changing just the
  weight, as on a shipment that pays the minimum. Only a right answer earns any.
- Three credits sign a step off. Giving up counts neither way.
- A wrong answer starts a step again only if every slip or pair that fits it has a slip in that
  step, and likewise where only the weight is traced. Only such a step has a slip counted, or two if
  every pair has both there. Pairs are tried only when no single slip fits.
- Every slip that fits is explained and owed, with the likeliest first. A slip is put right by a
  right answer on a shipment where it would have changed the price.
- When what fits points to different steps, the verdict names those that keep their credits for that
  reason. Whenever several slips or pairs fit, even in one step, the working says that it shows one
  possibility, and the logbook names them all.
- Three slips at once aren't traced, and nor is a price that was worked from another weight than the
  one written down. An answer that isn't traced costs no credits and gets no follow-up.
- A follow-up is a shipment that's sized for an owed slip. There, that slip fits no other step's
  slip. On other shipments it may, so bulk is still practiced on several pieces with close weights.
- A drill's first shipment has several pieces, so someone who always takes one piece's volume has
  that counted by her third.
- On a shipment that's sized for a slip, that slip is the likeliest. Five always give a likelier
  one's figures, which is then in their own step: taking pounds for kilograms, taking one piece's
  volume, or its weight, adding fuel before the minimum, and rounding the money only at the end.
- Taking the weight of one piece counts each weight that's given per piece once. Weights that are
  given for a whole line, and all volumes, are worked rightly.
- Two slips apply a rule where it doesn't belong: claiming a dearer break, and charging only the
  minimum. Their follow-ups fall on the side of the point where that rule shouldn't be applied.
- Skipping the band means charging the N rate, though a heavier break is still claimed if that's
  cheaper. `meanings.stet` says what each slip means, and which wins when two contradict each other.
- A shipment can be answered once. A quote from a tab that's showing an old shipment is dropped. The
  scratchpad is cleared with each new shipment.
- A comma before one or two last digits is a decimal mark. In a quote, "92,500" could be either
  mark, so you're asked again. The scratchpad reads it as thousands, as the card prints them.
- The logbook and the verdict explain an old answer by today's rules, but its credits aren't counted
  again. A shipment that an older page left open stays as it was dealt, so it may not settle a slip.
- If the saved progress can't be read, the drill starts again and says so.

## What's proved

These hold for every card and shipment, whenever the call returns. No proof rules out a panic.

**Prices** (`shipment.stet`, `pricing.stet`, `marking.stet`)

- The scale weight and the bulk come from the figures that a line holds, with each side in inches
  taken to the nearest centimeter, half up, and each pound at exactly 0.4536 kg. That the message
  prints those same figures and units is only tested.
- The chargeable weight is the first of the card's increments that covers both the scale weight and
  the bulk. The price is the card's price for that weight or a heavier one, no such weight is
  cheaper, and it's never below the minimum.
- An answer is marked right exactly when it has that price, and the chargeable or the billed weight.
- This stops at the card's numbers. That its printed words say the same is only tested.

**Slips** (`conversion.stet`, `rework.stet`, `skipping.stet`, `diagnosis.stet`)

- With any of the 30 slips, alone or together, every figure of a reworked quote is the one that
  `meanings.stet` defines. With none, it's the right quote. What skipping each of the nine steps
  gives is proved a second way, against the right quote and without those definitions.
- On a metric message, slips in converting change no figure, and none is ever named.
- If one slip gives exactly a wrong answer's figures, it's found, and what's named first is a single
  slip that's no lower in the table in `steps.stet`. If only a pair does, the pair is found, unless
  the answer can be read as an unrounded weight that was cut short.
- A working that's shown as yours is what its slips give, and has your figures, or just your weight
  where the page says so. An unrounded weight may differ from yours by under 100 g. You're never
  blamed for one slip that leaves the whole working as it was, or for two that do so together. One
  of a pair may matter only because of the other.
- This stops at the definitions. That a slip's name and advice fit its definition is only tested.

**Credit and follow-ups** (`marking.stet`, `progress.stet`, `drill.stet`, `logbook.stet`)

- A step earns credit exactly when the answer is right and skipping that step doesn't give it.
- Short of starting over, whatever is done to a drill, progress changes only when its open shipment
  is quoted, and that answer is recorded once. An open shipment can't be swapped, and a second
  reply, or one meant for another shipment, changes nothing. Giving up counts neither way.
- A right answer adds one to each step that earned credit, and puts right just the owed slips that
  would have changed its price. A wrong one restarts, and counts a slip against, just the steps that
  are in every slip or pair that was found. It owes all of those slips, with the likeliest first.
- If one slip gives exactly your figures, no other step loses credits or has a slip counted.
- A metric message never changes the credits or the count of slips in Convert the units.
- The first three shipments are metric, unless you've chosen that step or owe one of its slips.
- A step is signed off exactly when it has three credits and no slip that's owed.
- A new shipment's price is changed by the latest slip that's owed, and by skipping its step, unless
  it's one of the two that apply a rule where it doesn't belong. With none owed, it's changed by a
  slip in the step that you chose.
- Moving on adds the shipment to the logbook, which drops only its oldest, and only once it has 200.
  Its counts of quotes and right ones, and its sums under and over, are those of its shipments.

**Staying on a card** (`drill.stet`, `builder.stet`)

- A shipment that's dealt as being on the same card has the previous one's carrier and figures. With
  the box unticked, none is. With it ticked, each is dealt either so or as needing the note.
- All that's said above holds on a card that's kept. What an answer does to your progress depends
  only on that answer, the card's figures and the shipment, and not on the tick or the mark.
- Replying and moving on leave the tick as it was, and a new drill has no tick and no mark.
- A card is turned down without a search only for a slip that changes no price on it. That it's
  otherwise kept, wherever it can be, is only tested.

**The page** (`app.stet`) makes a new drill only after you've agreed to start over, and only
`session.reply` and `session.advance` reply to a drill or move it on. That relies on Stet's
experimental model of a page. The proofs stop there: that the page passes on what you typed, saves
nothing else over the drill, and draws the result, is only tested. Progress that was edited by hand
in the browser's storage is believed.

**Checked on every call:** a new shipment's price is changed by the slip that it's sized for, and no
heavier break ties with its right price. On a follow-up, that slip's exact figures restart its step.
The builder proposes shipments at random and tests each, and would panic after 20,000 misses. A test
finds that every slip suits at least one in a hundred. On a card that's kept, it gives up there
instead, which takes about a tenth of a second. That a shipment's weights are in tenths of a
kilogram or whole pounds, which the message shows in full, is proved.

## What's only tested

- **The card's words.** A test trainee follows each printed term literally and in order, and refuses
  one that she doesn't know. She has to get the page's price on hand-worked shipments with half
  cents, on dealt ones, and on generated cards. So rewording a term means teaching it to her, in
  `rate_card.tests`. Another works 40 quotes from the screen by trying every weight.
- **Each slip's name, step and advice,** and the lessons, word for word. Each slip also has an
  example that was worked by hand. Other tests find that each one's advice reaches the page, and
  that its figures bear it out for any two slips.
- **The page and the saved drill.** One test plays 205 shipments, and compares what's saved with the
  drill's rules after each. Others send quotes from two tabs, and from a stale one, and reload or
  close the page in the middle of a quote. The browser has no lock on its storage, so if two tabs
  save within a few milliseconds, one change may be lost.
- That an unrounded weight which was cut short is found, costs no other step its credits, and
  restarts its own on a follow-up. That every slip is found where only the weight is traced.
- Which of several pairs is likeliest, which steps the verdict names as keeping their credits, and
  which step is practiced when you haven't chosen one.
- That shipments fall near the takeover points, on both sides, that the first three are gentle, and
  how soon taking one piece's volume is caught.
- How often inches and pounds come, in which mixtures, and that their sizes are believable. That a
  drill from before them opens with the same messages, prices and results.
- That a card that's kept can test every slip but those in fuel that it hasn't got, and two in half
  cents. That its shipments fall near its own points, and have inches or pounds as often. That the
  desk shows the box, the mark and the note, that a tick changes nothing there, and that a drill
  from before them opens with the same carriers.
- Reading typed figures, the scratchpad, and all else that's drawn.

## The code

`site/src/rules/` has the rules, with no vars or views. `site/src/session.stet` saves the drill and
what's being typed, and `site/src/views/` draws them. Tests are beside what they test.
`meanings.stet` and `skipping.stet` are only for the proofs, and restate `rework.stet` and
`conversion.stet` on purpose, so don't merge them with those.

The page uses Stet's look, icons, avatar, tabs and dialog, and `extra/data_table` for every table. It
leaves out toasts, since a verdict has to stay while it's studied, and tooltips, since nothing is
hidden behind a hover. The chart and the cargo are plain SVG, as Stet has no part for them.
