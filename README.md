# Historic Roof Repair Years

This web page is for the curator of an open-air museum. It spreads tarring, turf roofing and timber
repairs over fifteen years. You enter the state of each building, and each year's money and
carpenter weeks. The page proposes a plan, and shows what it would cost to put any job off.

## Running it

The page is written in Stet, whose pages are experimental, and it has been tried only in Chromium.
It has no server, and keeps your work in the browser.

    stet run --watch    # serves it at http://127.0.0.1:8080, and needs Node 22.15 or later
    stet test           # runs the tests, of which the page's need Chromium
    stet prove          # proves the claims
    stet release        # writes the site to site/dist

## An example

The page opens on an invented museum of sixty buildings, whose work totals kr 29,600,890.

1. Choose **Kleiva byre** on the hillside. Its turf roof is repaired in 2027, at condition 21, for
   kr 342,540.
2. Read the row for 2028. Waiting a year adds kr 6,920 for the dearer repair and kr 40,680 for rot
   in the timber, which is kr 47,600 in all, and the roof turns critical.
3. Press **Postpone to 2028**. The page says "Replanned. Postponing 11 jobs means +kr 140,570 in
   damage."
4. Close the building. The work now totals kr 29,687,120.
5. Press **Undo**, and it's kr 29,600,890 again. Ctrl+Shift+Z brings back kr 29,687,120.

## Making your own plan

Every change replans at once, and can be undone until the page is reloaded.

1. In the **Museum** menu, choose **Start or open another…**. Give the museum a name, a first year
   from 1900 to 2900, and its yearly money and carpenter weeks.
2. Add the buildings and their parts under **Survey**. Adjust each year, and say how many buildings
   must stay open, under **Budget**. Enter money that's tied to one building under **Grants**.
3. Read the plan. **Year by year** draws the museum in any year, with the plan or with no repairs,
   and lists that year's work. **Timeline** has every part in every year, and **Critical parts** has
   those at risk.
4. Choose a building to pin or postpone a job. A *job* is one part's repair in one year, and a *pin*
   fixes its year. **What moved** then lists the jobs that gave way, and what each of those adds.
5. Use the **Museum** menu to save a copy, or to download the plan as CSV.
6. When a year is over, mark its work as done in the same menu. That *closes* the year as it really
   went. **Work done** has the record of closed years, and downloads it as CSV.

## What is proved, and what is only tested

The limits on money, weeks, open buildings and grants are proved for every plan, and so are the
forecast of wear and the list of critical parts. That the planner proposes useful work is only
tested, since an empty plan that reported every pin would keep all that's proved.
[The rules](#the-rules) below say of each one whether it's proved or only tested.

The proofs stop here:

- Prices, bills, weeks, open buildings and winters are proved against rulebook.stet, which has its
  own numbers and calls none of the planner's code. A reader has to check that it matches this file.
- The proofs cover calls that return. It isn't proved that planning, or anything else, never panics.
- They end at the lists and figures that the views are given. What the page draws is only tested.
- Some rules hold because whatever would break them is refused, so they're checked on every call.
  The plan checks each job and payment that the planner offers, and the museum checks each building
  and grant from a form. A file, and what the browser saved, are checked as they're read.
- It's proved that a valid building or grant is accepted, and that money, weeks and open buildings
  never turn away work that fits. That a valid file, or a valid payment from the planner, is
  accepted is only tested.

Tests on random museums use a separate model, or a rule about the whole plan. They cover due and
early work, pins, the holding and sharing of grant money, postponements, the totals, the plan's CSV,
and closing year after year. The other tests use answers that were worked out by hand.

## The rules

The rates are a simple model, and not a conservator's figures.

### Wear and prices

These rules are proved:

- A part's condition runs from 100 to 0, as it's found in spring, before that summer's work.
- A repair resets only the part repaired. A part that isn't repaired never improves, and each winter
  takes exactly its decay and any rot.
- Turf or tar below 50 leaks. The worst leak rots the building's timber by one point a winter for
  each 5 that turf falls short, or each 15 for tar, rounded up.
- The cost that you enter is that of a repair made in time. Each point below 70 adds 1% to tarring,
  2% to turf and 3% to timber, so decay never makes a repair cheaper. Weeks don't grow, and there's
  no inflation.
- A part is critical at 20 or below. The list of critical parts has every part that becomes critical
  in the fifteen years, at each year that it does, even if it's repaired that year. It has no
  others.

The year of repair that the list gives for a critical part is only tested.

### Each year's work

These rules are proved:

- No year's work exceeds its carpenter weeks, or its money once grants have paid their share. The
  plan lets unspent money lapse.
- A summer's jobs on one building share a scaffold.
- Turf and timber work close a building for that year, and so does critical timber. Work never takes
  the number of open buildings below your limit. Decay alone can, and then no work closes another.
- A year's list has each of that year's jobs once, and no other. Each row has its own part's
  condition, price and weeks, and the rows add up to the year's bills, grants and weeks.
- The fifteen years' totals of work and of grants are the sums of those years.

The plan's CSV, and the totals of damage, scaffolding, backlog and critical parts, are only tested.

### Which work is chosen

These rules are only tested:

- The planner goes a year at a time, and doesn't promise the cheapest plan.
- A part falls due in the last summer before it would drop below 55, counting the rot from any leak
  that the summer's work leaves. No due part is left undone while its year has room for it, unless
  it's waiting for a pin.
- Timber under a leak that's waiting for a pin, or that can't fit, takes its turn with the other due
  work. If the leak only loses its turn, the timber gets the room that the year's other work has
  left.
- A part below 70 that has room, and isn't waiting for a pin, is done sooner if the grants would pay
  half its price. They must first pay for the building's pinned and due work, and for the worn parts
  that are listed before it. That order is tested only on museums with no pins.
- A worn part that isn't repaired that year keeps no grant money from the others, and one that never
  fits changes no job. If it only loses its turn, the others get just the room that's left.
- Work that's done early for a grant brings in at least half its price. A repair that costs nothing
  brings in no grant money, so it isn't done sooner.
- A replan favors the years that jobs already had. So the same figures can give slightly different
  plans, depending on the order in which they were entered.

### Pins

These rules are proved:

- Each pin is kept, or is reported as left out.
- A part's pins are in the plan's years, and in different ones.
- Pinning or unpinning changes only the pin in that year, and any that a postponement passes. It
  changes no other part's figures or pins, though the replan may move other jobs.
- If pinning, postponing or "Pin this work" would push a pinned job out of its year, the change is
  saved only after a yes. The job that you postpone isn't covered (see [Limits](#limits)).

These rules are only tested:

- A pin that fits is kept, and no pin is both kept and reported. Among one year's pins, those whose
  jobs were already in the plan go first.
- A part waits for its pin from halfway since its previous repair, and the planner leaves it alone
  meanwhile. A pin that's left out stays pinned, and its part still waits.
- A pin that's left out is reported for just the limits that stop it: money, weeks and open
  buildings, in that order. It's judged beside all the pins that its year keeps.
- The question is judged against the plan on the screen, and names each job that would be left out.
  That can happen because a new pin may take grant money that a later pin was to get.
- Going ahead is one step of Undo, and cancelling changes nothing. If another tab or Undo changes
  the museum while the question is open, a yes pins nothing, and the page says so.
- Nothing is asked if grant money only shifts, if only unpinned jobs move, or if the only pin that
  doesn't fit is a new one for work that wasn't in that year's plan. Unpinning and changing figures
  never ask.

### Postponing

It's proved that a postponed part is marked as waiting until its new year, and that no later pin
shortens a wait. So a pin that's postponed keeps the wait that it had. These rules are only tested:

- A postponement adds the dearer repair, the rot in the timber, and any change in scaffolding. Rot
  counts even if its repair falls after the plan, and it can be a saving if the plan lets the part
  leak again later.
- Nothing is taken off for the part's next repair, which may then be cheaper. A grant that would
  lapse only gets a warning.
- "What moved" lists each part's first changed repair, and leaves scaffolding out of its price. So
  tarring that goes from 2031 and 2038 to 2030 and 2041 is just "Sooner".

### Grants

These rules are proved:

- A grant names a building that's there, and doesn't end before it begins.
- It's spent only on that building and in its years. It keeps its full amount, and the closed years
  and the plan together never spend more than that. No building is granted more than its bill.
- Once a grant has paid, no edit can take its amount below what it paid, change its building, or
  leave out a year in which it paid. No edit brings back money that has lapsed.
- In a building's year, no unpinned job gets grant money while a pinned job is left short. The jobs'
  shares add up to what the building was granted, and none is more than its job costs.
- A grant's card adds up to what it paid in closed years and spends in the plan. The jobs on it are
  all in the plan, on the grant's building and in its years.
- Freeing the money that was held for a pin that's left out never costs another pin.

These rules are only tested:

- The pinned jobs, and then the others, are paid in the order of the building's parts, each in full
  before the next. The first carries the scaffold.
- The grant that lapses first is spent first. Of two that lapse together, it's the one that was
  entered first. Splitting a grant in two changes no job's year and no total.
- A building's grants together hold back what its later pins need, counted once, and less whatever
  grants that start later will pay. Unpinned work may use the rest.
- That need is reckoned as if this summer's work and every later pin were done, and nothing else. So
  it can prove too low if an earlier pin doesn't fit, and too high if later work stops a leak.
- Whether pins fit is judged afresh at each change, with money held for them all. The plan is then
  made with nothing held for those that don't, except where that would cost another pin. If only
  some can be freed, earlier years' pins are tried first. Such a pin is reported for what stopped it
  while its money was held, and is kept if it fits after all.
- A card lists the jobs that get the grant's money, in the order that they get it, and a job's sums
  on the cards add up to its row in the year's list. "Pin this work" and "Grant lapses" go by those
  jobs.
- A card also lists what was paid in each closed year, and counts that as used. If those years have
  left kr 0, it says that nothing is left. The card goes when its grant lapses.
- A grant with no year in the plan says that its years are over, or that they begin after the plan
  ends, and suggests no pin.

### Closing a year

These rules are proved for any ticks and sums. That the form hands over what was typed is only
tested.

- Closing is refused just when a grant would pay more than is left of it, a building's grants would
  pay more than its real bill, or the plan would run past 9999. So real work may break the year's
  limits of money, weeks and open buildings, and may spend money that's held for a later pin.
- The ticked parts are reset and no others, and then a winter passes. No other figure in the survey
  changes. If just the planned jobs were done, the conditions are those of the old plan's second
  spring.
- The new fifteenth year gets the budget of the year before it. A grant that's still running keeps
  its terms, and the rest are dropped.
- Later pins stay, and an unticked job's pin moves to the next year unless the part has one there. A
  pin that didn't fit the closed year has no job to untick, and is dropped.
- Each pinned job in the plan is done, or is in the next plan, or is on the form's list of those
  left out, even if its pin moves. That list has no others. With "Carry the difference" unticked,
  the form makes the list without the real costs, and that this gives the same list is only tested.
- For a repair that you add, the years that the form is given to warn of are just its part's later
  pins, in order, even if they don't fit. A job that was planned, or isn't ticked, has none.

These rules are only tested:

- The form starts as the year was planned. Left like that, it gives the plan that you'd get by
  taking each payment off its grant and starting from the second spring.
- You can untick a job, or add any other part's repair at its price that spring. A new scaffold
  starts at the building's cost, and a grant that wasn't to pay starts at kr 0. A building with no
  ticked job has no scaffold and no grant money.
- A price that damage has taken above kr 1,000,000,000 stands as it's filled in, though no such sum
  can be typed.
- A payment that's too large is marked, and never lowered for you. Payments are judged only once
  every sum can be read. The foot of the form names each building that has a marked field, in the
  form's order.
- Once no sum is marked, the form warns of each pinned job that would be left out, each added repair
  that has later pins, with its building and those years, and each grant that lapses with money
  left. A grant whose years were already over lapses then too. No warning stops the closing.
- A pin that moves comes after those whose jobs were already in that year, as a postponed pin does.
- A year is never closed unasked. Since a reload forgets Undo, the form offers to save a copy. It
  starts on Cancel, and Enter in a field doesn't close the year. Cancelling changes nothing, and the
  form goes if the museum changes.
- Afterward, a notice says for 5 seconds where the plan starts. It goes sooner if the plan no longer
  starts there, whether by Undo, another museum, another tab or the next closing. Redo doesn't bring
  it back.

### Carrying the difference

These rules are proved:

- With "Carry the difference" ticked, the sum that's carried is the year's money less what the
  museum paid itself, as far as the next year stays between kr 0 and kr 1,000,000,000. The rest goes
  no further. With it unticked, kr 0 is carried.
- The next year's money changes by just the sum that the record says was carried. No other year's
  money changes, and no weeks do.

These rules are only tested:

- The box always starts unticked. Ticked or not, the form says what the next year's money will be,
  and judges pins by that money. It also says how much can't be carried.
- One Undo takes back the closing and the carrying together.
- A closed year is measured against its own money, which includes what was carried into it.

### The record

These rules are proved:

- Closing adds that year to the record, and leaves the earlier ones as they were. The year has each
  job that was planned or done, with its name, condition, price and real cost, and each grant's
  payment and lapse. Its totals are those of the plan and of the sums that were entered, so the
  planned total includes what wasn't done.
- No edit changes a closed year. It keeps its names, its grants' terms and the sum that it carried,
  whatever is later done to the buildings, the grants or the next year's money.
- A closed year's rows add up to its planned and real totals. Its grants and the museum's own money
  add up to the real total, and the grants are never more than that.
- The closed years run up to the plan's first, and have each building, job and payment once. In
  each, a building has a scaffold just where it had work, and its grants paid no more than its real
  bill. No year added more to the next than it left unspent, or took off more than it overran by.

These rules are only tested:

- A payment of kr 0 isn't recorded, nor is a repair that was added and then unticked.
- The record marks work that was not done or not planned, and a building's plan says when each part
  was last repaired.
- In the record's CSV, a carried sum is a "Carried" row, whose note says whether it was added or
  taken off. The sum is in a last column of its own, so that it adds to no other.

### Typing figures

It's proved that changing one part in the survey changes no other part's figures or pins. These
rules are only tested:

- Every field for kroner, in a sheet or a form, takes a whole sum, plain or with commas or spaces
  between all its thousands. "1,500" is fifteen hundred. "1200,50", "1 200,500" and "1 90 000" are
  refused, since they may be øre or a slip.
- A sheet saves only what was typed. It says at its foot why it refuses a figure, and that line
  stays in the window.
- If a refused edit is dropped, by going to another of the page's tabs, another cell or anywhere
  else, a message says for 15 seconds what wasn't saved and why. Nothing changes, and Undo gains no
  step.
- That message's reason is a whole sentence. For a blank cell it's "This can't be blank." For other
  kroner, and for a whole number that's out of range, however long, it gives the range. For the rest
  it's "Enter a whole number." That includes "1,000" weeks, since only kroner may be grouped.
- Escape drops an edit silently, and so does reloading or closing the page. In a half-filled form,
  Escape does what Cancel does.
- A click that leaves a sheet's cell saves the figure as it's let go, and then does its own job. So
  does a tap on a tab or a button. Until then nothing is replanned, so no line, total or toast can
  move what was pressed, or cover it. A press that's dragged away still saves the figure.

### Saving and opening

It's proved that no two buildings, parts or grants have the same id, and that every plan ends by
9999. These rules are only tested, as are saving, Undo and working in two tabs at once:

- Undo, and opening another museum, replace the museum whole, with its closed years. "Another
  museum" offers to save a copy, and asks nothing further.
- A museum that's moved on year after year reads back from its file, however those years go.
- A file that breaks a rule about ids, pins, grants, years or the record is refused whole, and not
  mended. The page's forms never make such a museum. If the browser holds one, the page says that it
  couldn't be read, and shows the sample.
- A file that has no record opens with an empty one, and with its grants as they stand. A closed
  year that gives no carried sum carried nothing.

## Limits

Each of these can cost the museum something.

- Postponing a pinned job to a year with no room asks nothing, and its quote gives no warning. The
  pin is then left out and reported, and its part may never be repaired. Undo takes it back.
- The closing form doesn't mention a pin that it drops for not fitting the closed year, even if the
  next year would have room. Pin it again there.
- Removing a grant that has paid asks nothing. If it's entered again, it's a new grant that has paid
  nothing, so the plan may spend that money twice. Edit it instead.
- A due job that never fits can keep the building's other jobs from sharing a scaffold, so that they
  fall in different years and cost more.
- If a double click leaves a cell with an unsaved figure, and saving it makes a line above the sheet
  come or go, the second click can open another row. On the untouched sample, type 1900000 as 2027's
  money and double-click 2028's: 2029's cell opens, and takes the next figure. Press Enter first.

## The code

site/src/rules has the rules and their claims. Read them in this order:

1. museum.stet has what the curator enters, and plan.stet has a plan, made of season.stet's years.
   Their types can't hold a museum or a plan that breaks a rule. wear.stet has decay and prices.
2. planner.stet fills a plan from the bids that bids.stet makes. due.stet and early_work.stet say
   which parts are wanted, and room.stet says whether they fit.
3. funding.stet chooses what the grants pay for a building, and shares.stet divides that among its
   jobs. pins.stet pins a job, and postponement.stet prices a delay.
4. closing.stet turns a year's real outcome into an entry for record.stet. moving_on.stet then gives
   the next year's museum, and closing_pins.stet finds the pins to warn of.
5. document.stet is what's saved.

site/src/workspace.stet holds the saved state and Undo, and site/src/views draws the page. There,
survey.stet and budgets.stet are the two sheets. They save through sheets.stet, and refusals.stet
reports what they refuse. year_end.stet draws the closing form, closing_entries.stet reads it, and
closing_words.stet has its sentences.

Tests are in the .tests files beside the code. The rules' tests share the small museums in
fixtures.tests, those in random_museums.tests, the readings of a plan in proposed.tests, and the
auditor in audit.tests. The page's tests share views/helpers.tests. rulebook.stet, the spec
functions and the auditor repeat the code's sums on purpose, so don't merge them with it.

The tables, sheets, dialogs, tabs, menu, toasts, tooltips, shortcuts, search field, file button,
icons and Undo are Stet's own parts. These parts aren't used:

- sortable doesn't fit, since a job belongs to a year, and has no place in an order.
- zoomable isn't needed, since the hillside wraps to fit the window.
- tree_view doesn't fit, since buildings and parts need columns, which the tables give.
- data_table isn't used in the closing form, since its rows are fields, each with its own message.
- panes doesn't fit, since a building's fifteen years need the whole width.
