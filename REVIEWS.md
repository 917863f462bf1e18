# Reviews

The three bugs below have been fixed. So have the first review's point 1, and the second's points 1
and 4. The owner has kept the rule behind the first's point 2. README.md's Limits give the rest.

## 8 January 2027, at c81301b

I drove the release build in Chromium and found two bugs. I saw no wrong price.

**Tried, and sound.** On 60 random plans with exceptions, the verdicts, 300 tags and 48 applied
remedies matched a model of my own, with amounts near the limit and up to 999 units. I also tried
oddly typed amounts, 18 odd or damaged CSV files, saving twice, removing earlier rows of a form,
dragging, a held arrow key, midnight during a preview, full storage, and starting over and then
getting the plan back by Undo and from a file.

### Bugs

**1. Typing an offer's name freezes the page for minutes on a large catalog.**

- *Input:* 2,000 products at $100 that cost $60, half Baby and half Toiletries. There's a year of
  offers: 26 of them, each 10% off for a week, one every fortnight. Each is on one whole category,
  in turn, in all regions, and asks for "Antes". None overlaps, and the plan has no findings. Press
  New offer and "Add all Baby", and then type "Semana del bebe" as its name, at five keys a second.
- *Right:* the name appears as it's typed, since no price or warning depends on it. README.md's
  Limits warn of 18 seconds to open a plan of this size, but not of this.
- *Seen:* it took 196 seconds, or 13 for each key. With 500 products it took 20 seconds. With 2,000
  and no offer asking for "Antes", it took 7.

**2. An answer to "Change the past?" can save a deleted product on an offer, and then nobody can
open the plan's file.**

- *Input:* open the sample in two tabs, on a Thursday or later in the week, so that Maratón de
  pañales has begun. In the first, open that offer, untick Centro and press Save offer. Leave the
  question open. In the second, delete the product Toallitas húmedas. Back in the first, choose
  "Change it from today" or "Correct the past". Download the plan, and give that file to "Add a
  colleague's plan…".
- *Right:* the product stays off the offer, since "deleting a product takes it off every offer", and
  the page accepts a file that it wrote.
- *Seen:* the offer is saved with B103, which is no longer in the catalog. The download gives no
  warning, and the file is refused with "There's no plan in that file." Nothing says which offer
  is at fault.

### For the owner to decide

README.md names or allows each of these. I saw each happen, and each could hurt. Unless it says
otherwise, the product is listed at $100 and costs $60.

1. **An import can hide a loss by going back to an old cost.** With 45% off, the page shows a loss.
   Import last March's price list again, when the cost was $50, and it says "Nothing sells below
   cost". It asks nothing, though the plan has a newer price. Importing today's list likewise undoes
   a higher cost that was imported for next month. Should costs have dates, or an import ask before
   it lowers one?
2. **A tag often has no "Ahorras",** though the ticket asks for it on every kind of discount. A 20%
   offer that starts six days after another ends says just $80.00, and no card or flag warns of
   that. This is README.md's open question.
3. **"The smallest trim" can take more days than it needs, or every day that an offer runs.** A is
   30% off on 10–19 January, and B is 25% off on 14–29 January but left out on 14–17. They lose on
   two days, and the page offers a 6-day trim. If instead A is on 10–17 but left out on 10–12, and
   B is on 13–28, the trim leaves A just 10–12. It never runs, and the preview doesn't say so.
4. **Past prices change unasked.** "Stop combining…" on two running offers turned a past day's
   $52.50 into $70.00, and those days' losses vanished. Raising a running offer from 10% to 50% and
   dropping a region, with "Change it from today", showed losses on four days that had none.
5. **Deleting a product and importing it again forgets its past offers.** An offer that began four
   days after another ended then said "Antes $100.00". And "Antes" has no time limit: a tag still
   said it three years into an offer.
6. **A card names one cause.** With 50% off and 45% off on the same days, only the first is named.
   The second's form says "Below cost already", though it loses money by itself.
7. **Colleagues' plans can drift apart.** A canceled offer comes back from an older file unless it's
   unticked. Two offers that tie give a tag with "Antes" or without, by their order in the plan.
8. **A shopper can do better in two visits.** With 3×2 or 15% off, four units come to $300, and to
   $285 if they're bought as three and one.

README.md doesn't name these two:

9. **A saved plan that's damaged can't be got back from the page.** It says so and shows the sample,
   and the next change saves over it. The old text stays in the browser as `plan.unread`, but the
   page doesn't say that.
10. **Two products with one name look the same in an offer's form,** which neither shows nor
    searches SKUs.

## 8 January 2027, at 6ee7477

A second look, at what the review above left out, with the release build in Chromium. I found one
bug, of speed. I saw no wrong price, lost data or panic. The code hasn't changed, so both bugs above
still stand.

**Tried, and sound.**

- On 45 random plans with exceptions, for all regions and for one, a model of my own agreed with
  3,108 lane prices, 610 rows of "Every price", the pieces' shading and the marks on the bars.
- On those plans I edited the regions or products of 256 offers. The model agreed with the form on
  whether it sells below cost, on when it asks about the past, and on 56 changes "from today".
- 4,500 random clicks and entries, at desktop and phone widths, with imports and colleagues' files.
  None changed the record unasked, or saved a plan that wouldn't open again.
- By hand: amounts typed in four Spanish locales, three Mexican time zones near midnight, dates typed
  a key at a time, bad numbers of units and of standing days, repeated Escape, Ctrl+Z in a form,
  double clicks on remedies, blocked storage, Back after another tab's save, a file from before
  exceptions, a form with 12 warnings, and a tag in dark mode.

### Bugs

**1. Previewing a trim takes minutes on a large catalog whose offers ask for "Antes".** This may
share a cause with the first bug above, but no form is open and nothing is typed.

- *Input:* today is 8 January 2027. There are 2,000 products with 13-digit SKUs, half Baby and half
  Toiletries, listed at $100 since June and costing $60. From 11 January there are 26 offers, one a
  week, each 25% off for seven days, in all regions, and asking for "Antes". Each is on one whole
  category, in turn, with Toiletries first. One more offer is 25% off five Baby products from
  20 January to 1 February. All combine. Press "A week later", then "Preview 5-day trim", and move
  the slider one notch.
- *Right:* each takes a few seconds at most. The trim moves two bars by a few days, and "A week
  later" changes nothing in the plan. README.md's Limits give 18 seconds to open 2,000 products with
  ten offers each, and don't warn of this.
- *Seen:* the page froze for 31 seconds on "A week later", 62 on the preview and 41 on the one notch,
  after taking 32 to open. With no offer asking for "Antes", those three took 7, 7 and 5 seconds.
  With 500 products they took 3, 5 and 2.

### For the owner to decide

I saw each of these happen. Products are listed at $100 and cost $60, unless it says otherwise.
README.md allows the first two, and doesn't name the rest.

1. **A colleague's changed offer is left out by default, and so is the loss that it causes.** Lucía
   has 25% off on 11–17 January, and Diego's 25% off on 20–26 January. He moves its start to the
   13th, adds another offer, and sends his file. She's told "Nothing sells below cost", before and
   after she adds it. The only sign is an unticked "Quincena by Diego", with no dates. Should that
   line say what differs, and what taking it would do?
2. **Taking their version of a product drops your newer cost and prices.** Mine cost $80, and had a
   price of $120 scheduled. Theirs was older, and its line said just "Jabón". Ticking it put the cost
   back to $60, deleted the $120, and turned a week's loss into "Nothing sells below cost".
3. **Two offers made from the same sample bar count as one.** A colleague turns Días de playa into
   "Buen Fin", and I turn it into "Día del niño". Their file then "Adds 0 offers", and offers their
   version of "Día del niño". Buen Fin is never named, and I can't have both.
4. **Enter on a search with no match saves the offer.** In a new offer's Products, "pomada" and Enter
   adds that product. Then "champu" and Enter saves and closes the form, with no shampoo and the
   default 10% off. In "But never with", a misspelled name and Enter saves it with no refusal.
5. **Barcodes that a spreadsheet has shortened merge products.** I imported three different products
   whose SKUs all read 7.50106E+12, with different "since" days. They became one product, with the
   last one's name and cost, and all three prices as its history. The page said "Added or changed
   1 product".
6. **Searching "Every price" for a region hides the rows for "All regions".** "Centro" left out a
   product that sells below cost there. The calendar's region filter does include such sales.
