# Chargeable Weight Practice

An air freight quoting drill that runs in the browser, with no server. You get an invented customer's
message and a rate card, and give the chargeable weight and the price. If you're wrong, the page
reworks the quote with each step left out or altered until it gets your figures, shows you the line
where you slipped, and sizes the next shipment so that the same slip would change its price.

- **Quote desk** has the shipment, and a scratchpad that works out a sum on each line. Once you've
  answered, it shows the working and charts where the shipment falls on its card. You can stay on
  that card for the next shipment.
- **Learn** explains bulk, weight breaks, minimums, and inches and pounds, on a shipment that you
  can resize.
- **Logbook** has your standing in each of the nine steps, and your last 200 shipments, plus the
  one on the desk once you've answered it.

Progress is saved in the browser, and so is a half-worked quote. The page is written in Stet, whose
pages are experimental, and it has only been tried in Chromium.

    stet run --watch    # serves it, and prints its address
    stet test           # runs the tests
    stet prove          # proves the claims
    stet release        # writes the site to site/dist

## The rules

1. **Prices follow the displayed card, in its order, to the cent.** Weights and volumes are totaled
   over the whole shipment. The greater weight is rounded up once. Freight goes to the nearest cent,
   is raised to the minimum, and then has fuel added to the nearest cent. Half a cent rounds up.
2. **The right quote is the cheapest that the card permits,** including any heavier break.
3. **A step earns credit only where skipping it would have changed the answer.**
4. **After a slip, new shipments are sized so that it changes the price,** until it's put right. If
   several are owed, the latest comes first.
5. **If you make just one of the listed slips, you never lose credits in another step.**
6. **If you make the slip that a follow-up was sized for, its step starts again.**
7. **The right quote comes from the figures that the customer wrote,** converted as the card says.
   An inch is 2.54 cm, and each converted side goes to the nearest whole centimeter, with a half
   going up. A pound is 0.4536 kg, and converted weights aren't rounded.
8. **A message in centimeters and kilograms never earns or costs a credit in Convert the units,**
   and none of that step's slips is used to explain an answer to it.
9. **A card that's marked "Same card" is the previous shipment's,** in its carrier and in every
   figure.
10. **A quote is priced, marked and credited the same whether or not you stayed on the card.**
11. **If you always quote rightly on "Whatever I need most", all nine steps get signed off,**
    whether or not you stay on your card.

These count as one slip under rule 5.

- **Charging your whole weight at the N rate,** where the right quote claims no break, is just "Used
  the N rate". So is going on to claim a break that the N rate made look cheaper. Where the right
  quote does claim one and you don't, you've missed that too. Choosing the band by scale weight is
  treated the same way, and either can be one of a pair.
- **Giving the unrounded weight,** in full or to within 100 g, is just "Left the weight unrounded"
  if your price is the right one, or is the card's price for that weight, even where a pair also
  fits. You may have priced it in full, as you wrote it, or rounded or cut to between one and six
  decimal places. The limit is that **a weight that you write on a half kilogram is read as
  rounded.** So 61.05 kg written as 61.0 is "Rounded down", and may be paired with another slip. If
  the unrounded weight is exactly 35.5 kg on a card in whole kilograms, and you write that, it's
  read both ways, and only Round up starts again.

Staying on a card works like this.

- Once you've quoted or given up, tick "Stay on this card", and the next message comes on the same
  card, from whichever customer and lane. The tick lasts until you untick it or start over, and
  changes nothing about the shipment that's on the desk.
- Shipments still fall near that card's own takeover points, and have inches or pounds as often.
- **Rules 4 and 6 outrank the tick, and so does a step that you chose.** A card with no fuel can't
  test a slip in the fuel, and one in whole kilograms or even rates has no half cents of freight to
  round. If no shipment is found on your card that tests the latest slip that's owed, or else your
  chosen step, you get a new card, with no mark and a note that says why. The box stays ticked, so
  you stay on that one.
- Under "Whatever I need most", what the card can't test is passed over, until it's the only step
  left to sign off. So once that's Add the fuel and you owe nothing, a card with no fuel, such as a
  drill's first, gives way to one with fuel, with the same note.
- The mark and the note are only on the desk, since the logbook shows each shipment by itself.
- A drill that was saved before this opens unticked. An older page can still read a newer drill, but
  forgets the tick, and may name another carrier on a card that was kept.

Inches and pounds work like this.

- Each line gives its sides in centimeters or whole inches, and its weight in kilograms or whole
  pounds. No converted figure is shown until you've answered, and you answer in kilograms.
- Convert the units is the first of nine steps. Each of its six slips applies to every line that it
  can. Three are likelier than any other slip, and three are less likely.
- The first three shipments are metric, unless you've chosen that step or owe one of its slips.
  After that, every shipment that's sized for that step has inches or pounds, and so do a third of
  the others, follow-ups included. That's about two in five if you're always right.
- A shipment that's sized for taking inches for centimeters has two lines, and some pounds. On a
  follow-up one line is in centimeters, or the slip would look like leaving out the bulk.
- On a dealt shipment in inches or pounds, the greater weight is on a half kilogram or at least
  100 g from one, so that leaving it unrounded can't be taken for another step's slip.
- Unrounded sides and pounds over 2.2 are totaled exactly, and then kept to a 30,000th of a
  kilogram. If you make one of those slips and also price an unrounded weight to all its digits, the
  page's price can now and then be a cent from yours, and then the pair isn't traced.
- The working gives such a shipment's weights to four places. The scratchpad passes over "in" and
  "lb", and never converts for you.
- A drill that was saved before there were inches and pounds opens as it was, with no credits in
  Convert the units. Once this page has saved it, an older page can't read it.

The brief left these open.

- Where a break is claimed, both the shipment's own chargeable weight and the break's are accepted.
- The answer is the weight and the price together. So a step can earn credit by changing just the
  weight, as on a shipment that pays the minimum. Only a right answer earns any.
- Three credits sign a step off. Giving up counts neither way.
- A wrong answer starts a step again only if every slip or pair that fits it has a slip in that
  step, and likewise where only the weight is traced. Only such a step has a slip counted, or two if
  every pair has both there. Pairs are tried only when no single slip fits.
- Every slip that fits is explained and owed, with the likeliest first. A slip is put right by a
  right answer on a shipment where it would have changed the price.
- When what fits points to different steps, the verdict names those that keep their credits for that
  reason. Whenever several slips or pairs fit, even in one step, the working says that it shows one
  possibility, and the logbook names them all.
- Three slips at once aren't traced, and nor is a price that was worked from another weight than the
  one written down, except as above. An answer that isn't traced costs no credits and gets no
  follow-up.
- A follow-up is a shipment that's sized for an owed slip. There, that slip fits no other step's
  slip. On other shipments it may, so bulk is still practiced on several pieces with close weights.
- A drill's first shipment has several pieces, so someone who always takes one piece's volume has
  that counted by her third.
- On a shipment that's sized for a slip, that slip is the likeliest. Five always give a likelier
  one's figures, which is then in their own step: taking pounds for kilograms, taking one piece's
  volume, or its weight, adding fuel before the minimum, and rounding the money only at the end.
- Taking the weight of one piece counts each weight that's given per piece once. Weights that are
  given for a whole line, and all volumes, are worked rightly.
- Two slips apply a rule where it doesn't belong: claiming a dearer break, and charging only the
  minimum. Their follow-ups fall on the side of the point where that rule shouldn't be applied.
- For credit, skipping the band means charging the N rate, though a heavier break is still claimed
  if that's cheaper. `meanings.stet` says what each slip means, and which wins when two contradict
  each other.
- A shipment can be answered once. A quote from a tab that's showing an old shipment is dropped. The
  scratchpad is cleared with each new shipment.
- "Next shipment" takes no press for a second after you send a quote, so a second tap on "Send
  quote" leaves the verdict on screen.
- The empty scratchpad's example rounds a product to the cent before it adds a percentage, as the
  card does. The pad itself never rounds money for you.
- A comma before one or two last digits is a decimal mark. In a quote, "92,500" could be either
  mark, so you're asked again. The scratchpad reads it as thousands, as the card prints them.
- The logbook and the verdict explain an old answer by today's rules, but its credits aren't counted
  again. A shipment that an older page left open stays as it was dealt, so it may not settle a slip.
- If the saved progress can't be read, the drill starts again and says so.

## What's proved

These hold for every card and shipment, with three limits.

- They're about the figures and the drill. That the page prints those same figures, units and terms,
  passes on what you typed, and saves nothing else over the drill, is only tested.
- No proof rules out a panic, which is when the page stops what it was doing with an error.
- Progress that was edited by hand in the browser's storage is believed.

**Prices** (`shipment.stet`, `pricing.stet`, `marking.stet`)

- The scale weight and the bulk come from the customer's figures, with each side in inches taken to
  the nearest centimeter, half up, and each pound at exactly 0.4536 kg.
- The chargeable weight is the first of the card's increments that covers both the scale weight and
  the bulk. The price is the card's price for that weight or a heavier one, no such weight is
  cheaper, and it's never below the minimum.
- An answer is marked right exactly when it has that price, and either the chargeable weight or that
  of the break that's claimed.

**Slips** (`conversion.stet`, `rework.stet`, `skipping.stet`, `habits.stet`, `diagnosis.stet`)

- A quote that's reworked with any of the 30 slips, alone or together, has the figures that
  `meanings.stet` defines. With none, it's the right quote. What skipping each of the nine steps
  gives is also proved without those definitions. That a slip's name and advice fit its definition
  is only tested.
- On a metric message, slips in converting change no figure, and none is ever named.
- If one slip gives exactly your wrong figures, it's found. What's named first is that slip, or a
  single one that `steps.stet` ranks as likelier.
- Where the right quote claims no break, its whole weight at the N rate, or at the scale weight's,
  is traced to one of those two slips. That the N rate is named as that one is only tested.
- An unrounded weight with any of the prices above is traced to leaving it unrounded, or to the
  wrong increment if it's on a half kilogram, and to nothing else.
- If only a pair of slips gives your figures, the pair is found, unless your weight can be read as
  an unrounded one. That's only tested of a pair that has a wrong band's rate with no break claimed.
- A working that's shown as yours is what its slips give, and has your figures, or just your weight
  where the page says so. In a wrong band, it may leave a break unclaimed if the right quote claims
  none. An unrounded weight may differ from yours by under 100 g, and if it was priced to some other
  number of places, only the total is proved. So the slips that are named fit your answer, but may
  not be the ones that you made.
- You're never blamed for a slip, or a pair of them, that leaves the whole working as it was.

**Credit** (`marking.stet`, `progress.stet`, `drill.stet`, `logbook.stet`)

- A step earns credit exactly when your answer is right, and skipping that step wouldn't give it.
- Short of starting over, your progress changes only when you quote the open shipment, and that
  answer counts once. An open shipment can't be swapped. A second reply, or one that's meant for
  another shipment, changes nothing. Giving up counts neither way.
- A right answer adds one credit to each step that earned it. It puts right just the owed slips that
  would have changed the price.
- A wrong answer restarts a step, and counts a slip against it, exactly when some slips or pairs
  were found and that step is in them all. You then owe all of those slips, the likeliest first.
- If you make one slip, no other step loses credits or has a slip counted. That covers sending
  exactly the slip's figures, and the wrong band's rate and the unrounded weight as they're given
  above. It doesn't cover an unrounded weight that you shorten onto a half kilogram.
- A metric message never changes the credits or the count of slips in Convert the units.
- A step is signed off exactly when it has at least three credits, and you owe none of its slips.
  That doesn't mean that you've been tested on each of its slips.
- Moving on adds the shipment to the logbook, which drops only its oldest, and only once it has 200.
  The logbook's totals are those of the shipments that it lists.

**Staying on a card** (`drill.stet`, `builder.stet`)

- A card that's marked "Same card" has the previous shipment's carrier and figures. With the box
  unticked, a new shipment never has the mark.
- With the box ticked, a new shipment has either the mark or the note that its card is new. That you
  usually keep the card is only tested, and a few are replaced that could have shown your slip.
- What an answer does to your progress depends only on that answer, the card's figures and the
  shipment, and not on the tick or the mark. All the other rules here hold on a kept card too.
- Replying and moving on leave the tick as it was, and a new drill has no tick and no mark.

**New shipments** (`drill.stet`, `builder.stet`)

- The first three are metric, unless you've chosen Convert the units or owe one of its slips.
- Their weights are in tenths of a kilogram or whole pounds, so a message has no digits to hide.

The rules below are **checked on every call.** The page draws shipments at random, and deals the
first that passes. After 20,000 misses it moves off a kept card, and on new cards it would panic. A
test finds that at least one draw in a hundred passes, whichever the slip.

- The latest slip that you owe changes the new shipment's price. So does skipping its step, unless
  the slip is claiming a dearer break or charging only the minimum.
- If you make just that slip there, and send exactly its figures, its step starts again.
- If you owe nothing and have chosen a step, a slip in that step changes the price. From the fourth
  shipment on, so does a slip in the last step that's left to sign off, if you've chosen none.
- No heavier break ties with the right price.

**The page** (`app.stet`) starts over only after you've agreed, unless it can't read the saved
drill. Only `session.reply` and `session.advance` reply to a shipment or move on from it. Both
proofs rely on Stet's experimental model of a page.

## What's only tested

- **The card's words.** A test trainee follows each printed term literally and in order, and refuses
  one that she doesn't know. She has to get the page's price on hand-worked shipments with half
  cents, on dealt ones, and on generated cards. So rewording a term means teaching it to her, in
  `rate_card.tests`. Another works 40 quotes from the screen by trying every weight.
- **Each slip's name, step and advice,** and the lessons, word for word. Each slip also has an
  example that was worked by hand. Other tests find that each one's advice reaches the page, and
  that its figures bear it out for any two slips.
- **The page and the saved drill.** One test plays 205 shipments, and compares what's saved with the
  drill's rules after each. Others send quotes from two tabs, and from a stale one, and reload or
  close the page in the middle of a quote. The browser has no lock on its storage, so if two tabs
  save within a few milliseconds, one change may be lost.
- That an unrounded weight which was cut short, or a wrong band's rate with no break claimed,
  restarts its own step on a follow-up. That every slip is found where only the weight is traced.
- That someone who's always right has every step signed off within 40 shipments, staying or not, and
  keeps a card with no fuel until only the fuel is left.
- That the scratchpad's example leads to the card's price, and that a second press within a second
  leaves the verdict in view, at seven window sizes.
- Which of several pairs is likeliest, which steps the verdict names as keeping their credits, and
  which step is practiced when you haven't chosen one.
- That shipments fall near the takeover points, on both sides, that the first three are gentle, and
  how soon taking one piece's volume is caught.
- How often inches and pounds come, in which mixtures, and that their sizes are believable. That a
  drill from before them opens with the same messages, prices and results.
- That a card that's kept can test every slip but those in fuel that it hasn't got, and two in half
  cents. That its shipments fall near its own points, and have inches or pounds as often. That the
  desk shows the box, the mark and the note, that a tick changes nothing there, and that a drill
  from before them opens with the same carriers.
- Reading typed figures, the scratchpad, and all else that's drawn.

## The code

`site/src/rules/` has the rules, with no vars or views. `site/src/session.stet` saves the drill and
what's being typed, and `site/src/views/` draws them. Tests are beside what they test.
`meanings.stet`, `skipping.stet` and `habits.stet` are only for the proofs, and restate
`rework.stet`, `conversion.stet` and the pricing on purpose, so don't merge them with those.

The page uses Stet's look, icons, avatar, tabs and dialog, and `extra/data_table` for every table. It
leaves out toasts, since a verdict has to stay while it's studied, and tooltips, since nothing is
hidden behind a hover. The chart and the cargo are plain SVG, as Stet has no part for them.
