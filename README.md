# Historic Roof Repair Years

A web page that spreads tarring, turf roofing and timber repairs over fifteen years of an open-air
museum's budget, and shows what waiting costs. It has no server, and keeps your work in the browser.
It's written in Stet, whose pages are experimental, and has been tried only in Chromium.

    stet run --watch    # serves it, and needs Node 22.15 or later
    stet test           # the page's tests need Chromium
    stet prove
    stet release        # writes the site to site/dist

## Using it

It opens on an invented museum of sixty buildings. Every change replans at once, and can be undone.

- **Year by year** draws the museum in any year, with the plan or with no repairs, and lists that
  year's work. **Timeline** has every part in every year, and **Critical parts** has those at risk.
- **Choose a building** to pin a repair, or to see what each year's postponement would add.
  **What moved** then lists the jobs that gave way, and what each of those adds.
- Enter your figures under **Survey**, **Budget** and **Grants**.
- The **Museum** menu starts your own, saves or opens a copy, exports the plan, and closes a year
  as it really went, with the choice of carrying its difference into the next. **Work done** has
  the closed years, and downloads them as CSV.

## The rules, and how they're checked

### Proved

Of every plan that the page can make:

- No year's work exceeds its carpenter weeks, or its money once grants have paid their share.
- A grant is spent only on its named building and in its years. With what it paid in closed years,
  that's never more than its amount. No building is granted more than its bill.
- Work never takes the number of open buildings below the curator's limit. Decay alone can, and
  then no work closes another.
- A repair resets only the part repaired. A part that isn't repaired never improves, and each winter
  takes exactly its decay and the rot that's described below.
- The list of critical parts has every part that becomes critical in the fifteen years, at each year
  that it does, and nothing else.
- Each pin is kept, or reported as left out. Freeing the grant money that was held for a pin that's
  left out never costs another pin. That a pin which fits is kept is only tested.
- Decay never makes a repair cheaper.

Of the figures that go to funders:

- A year's list has each of that year's jobs once, and no other. Each row has its own part's
  condition, price and weeks, and the rows add up to the year's bills, grants and weeks.
- In a building's year, no unpinned job gets grant money while a pinned job is left short. The jobs'
  shares add up to what the building was granted, and none is more than its job costs.
- A grant's card adds up to what that grant paid in closed years and spends in the plan. It lists
  only jobs that are in the plan, on the grant's building and in its years.
- A closed year's rows add up to its planned and real totals. Its grants and our own money add up to
  the real total, and the grants are never more than that.
- The fifteen years' totals of work and of grants are the sums of those years.

Of closing a year, given its ticks and sums. That the form hands over what was typed is only tested.

- It's refused just when a grant would pay more than is left of it, a building's grants would pay
  more than its real bill, or the plan would run past 9999.
- The ticked parts are reset and no others, and then a winter passes. No other figure in the survey
  changes. If just the planned jobs were done, the conditions are those of the old plan's second
  spring.
- The next year's money changes by just the sum that the record says was carried. No other year's
  money changes, and no weeks do. The new fifteenth year gets the budget of the year before it.
- With "Carry the difference" unticked, kr 0 is carried. With it ticked, the sum is the year's money
  less what we paid ourselves, as far as the next year stays between kr 0 and kr 1,000,000,000.
- Later pins stay, and an unticked job's pin moves to the next year unless the part has one there.
  A pin that didn't fit the closed year is dropped.
- Each pinned job in the plan is done, or is in the next plan, or is on the form's list of those
  left out. That list has no others. With "Carry the difference" unticked, the form makes the list
  without the real costs, and that this gives the same list is only tested.
- The years that are listed for an added repair are just its part's later pins, in order, and a job
  that was planned or isn't ticked has none. That the form shows each such list is only tested.
- The record gains that year, and its earlier years stay as they were. The year has each job that
  was planned or done, with its own name, condition, price and real cost, and each grant's payment
  and lapse. Its totals are those of the plan and of the sums that were entered.
- A grant that's still running keeps its terms, and the rest are dropped. No later plan spends what
  was paid again.

Of every museum, however it's edited. Undo and opening another museum replace it whole, with its
closed years. A grant that's removed and entered again is a new one, which has paid nothing.

- No two buildings, parts or grants have the same id, and each grant names a building that's there.
- No edit changes a closed year.
- In a closed year, a building has a scaffold just where it had work, and its grants paid no more
  than its real bill. No year added more to the next than it left unspent, or took off more than it
  overran by.
- What a grant paid in closed years went to its building, in its years, and is within its amount.
  No edit brings back money that has lapsed.
- No grant ends before it begins. A part's pins are in the plan's years, and in different ones.
  The plan ends by 9999, and one that ends then can't be moved on.
- Pinning a job, unpinning it or typing in the survey changes no other part's figures or pins. The
  replan may still move other jobs.
- Pinning or unpinning changes only the pin in that year, and any that a postponement passes.
- A postponed part is marked as waiting until its new year, and no later pin shortens that wait.

Of the page:

- If pinning or postponing would push a pinned job out of its year, it's saved only after a yes.
  The job that you postpone isn't covered: if its new year has no room, it's left out and reported,
  with no question. That the change is judged against the plan on the screen, and that the question
  names the right jobs, are only tested.

### Where the proofs stop

- Prices, bills, weeks, open buildings and winters are proved against rules/rulebook.stet, which has
  its own numbers and calls none of the planner's code. That it matches this page is for a reader.
- They cover calls that return. It isn't proved that planning, or anything else, never panics.
- They end at the lists and figures that the views are given, and say nothing of what's drawn.
- Some rules hold because what would break them is refused, so they're checked on every call. The
  plan checks each job and payment that the planner offers, and the museum checks each building and
  grant from a form. A file, and what the browser saved, are checked as they're read. It's proved
  that a valid building or grant is accepted, and that money, weeks and open buildings never turn
  away work that fits. That a valid file, or a valid payment from the planner, is accepted is only
  tested.

### Only tested

On random museums, against a separate model or a rule about the whole plan:

- The plan's CSV, the totals of damage, scaffolding, backlog and critical parts, and what a
  postponement adds.
- That a pin is never both kept and reported, and that the planner leaves a waiting part alone.
- That a pin is reported for just the limits that it would break beside its year's other pins.
- The order of payment within the pinned jobs and within the others, which job carries the scaffold,
  and that a job's sums on the cards add up to its row in the year's list.
- That grants hold back what later pins need and no more, and that splitting a grant in two changes
  no job's year and no total.
- That no money is held for a pin that's left out, unless freeing it would cost another pin, and
  that a museum whose pins all fit is planned with money held for each.
- That work which is done early for a grant brings in at least half its price in grant money.
- That no part is left to be below 55 next spring while its year has room for it, unless it's
  waiting for a pin, and that a leak which is mended that summer makes no timber due.
- That no part below 70 is left undone while its year has room for it and spare grant money would
  pay half its price, unless it's waiting for a pin. On museums with no pins, that the building's
  order decides between worn parts, and that one which never fits changes no job.
- That a museum which is moved on year after year, however they go, reads back from its file.
- That a form which is left as it is gives the plan that closing gave before there was a record.

Against answers worked out by hand:

- That the planner proposes useful work and keeps the pins that fit, since an empty plan that
  reported every pin would keep every rule above. It goes a year at a time, and doesn't promise the
  cheapest plan.
- Which grant pays which job, "What moved", and the year in which a critical part is repaired.
- The record's CSV and its marks, when a part was last repaired, which refusal a field shows, and
  which buildings the foot of the form names.
- That the box for carrying starts unticked, what the form says can't be carried, and that a file
  from before there was a box opens as it was.
- That the page asks only when it should, that a year isn't ended unasked, and that cancelling a
  question changes nothing.
- Saving, Undo, two tabs at once, reading typed sums, that a sheet saves only what was typed and
  reports what it refuses, and everything that the page draws.
- That a click which saves a figure reaches what it was aimed at, and that the closing's notice goes
  once it's untrue.

## What was decided here

The brief gives no rates, so these are a simple model, and not a conservator's figures.

- Condition runs from 100 to 0, as found in spring, before that summer's work. A part is critical at
  20 or below, and is listed even if it's repaired the same year.
- The cost that's entered is that of a repair made in time. Each point below 70 adds 1% to tarring,
  2% to turf and 3% to timber. Weeks don't grow, there's no inflation, and the plan lets unspent
  money lapse.
- Turf or tar below 50 leaks. The worst leak takes one more point a winter from the building's timber
  for each 5 that turf falls short, or each 15 for tar, rounded up.
- A summer's jobs on one building share a scaffold. Turf and timber work close the building for that
  year, and so does critical timber.
- In a building's year, grant money goes to the pinned jobs and then to the others, each group in the
  order of the building's parts, and each job in full before the next. The first carries the scaffold.
  The grant that lapses first is spent first, and of two that lapse together, the one entered first.
- A building's grants together hold back what its later pins need, counted once, and less whatever
  grants that start later will pay. Unpinned work may use the rest. The need is reckoned as if this
  summer's work and every later pin were done, and nothing else. So it can prove too low if a pin
  before it doesn't fit, and too high if later work stops a leak.
- Whether pins fit is judged afresh at each change, with money held for them all. The plan is then
  made with nothing held for those that don't, unless freeing a pin's money would cost another pin.
  Such a pin stays pinned, its part still waits, and it's reported for what stopped it while its
  money was held. If it fits after all, it's kept. If only some can be freed, earlier years' pins
  are tried first.
- A part falls due in the last summer before it would drop below 55, counting the rot from any leak
  that the summer's work leaves. Timber under a leak that's waiting for a pin, or that can't fit,
  takes its turn with the other due work. If the leak only loses its turn, the timber gets the room
  that the year's other work has left.
- A part that's below 70 is done sooner if the grants would pay half its price, on top of the
  building's pinned and due work and the worn parts that are listed before it. A part that isn't
  repaired that year keeps no grant money from the others, though if it only loses its turn, they
  get just the room that's left. A repair that costs nothing brings in no grant money, so it isn't
  done sooner.
- A grant's card lists the jobs that get its money, in the order that they get it. "Pin this work"
  and "Grant lapses" go by those jobs. It also lists what the grant paid in each closed year, and
  counts that as used. If closed years have left kr 0, it says that nothing is left. A grant with no
  year in the plan says that its years are over, or begin after the plan ends, and suggests no pin.
- A grant keeps its full amount, and the plan uses only what closed years have left. Once it has
  paid, an edit can't take its amount below that, change its building, or leave out a year in which
  it paid. It can still be removed, and its card goes when it lapses.
- A postponement adds the dearer repair, the rot in the timber, and any change in scaffolding. Rot
  counts even if its repair falls after the plan. Nothing is taken off for the part's next repair,
  which may then be cheaper, and a grant that would lapse only gets a warning. The rot can be a
  saving, if the plan lets the part leak again later.
- "What moved" lists each part's first changed repair, and leaves scaffolding out of its price. So
  tarring that goes from 2031 and 2038 to 2030 and 2041 is just "Sooner".
- A part waits for its pin, from halfway since its previous repair. If the pin is then postponed,
  the part keeps the wait that it had. A pin that doesn't fit is reported and left out. Among one
  year's pins, those whose jobs were already in the plan go first.
- A pin that's left out is reported for every limit that stops it: money, weeks and open buildings,
  in that order. It's judged beside all the pins that its year keeps.
- A new pin may take grant money that a later pin was to get. So pinning, postponing and "Pin this
  work" ask first whenever a job that's in the plan would end up as a pin that's left out, and name
  each such job. Going ahead is one step of Undo, and cancelling changes nothing. If another tab or
  Undo changes the museum while the question is open, a yes pins nothing, and the page says so.
- Nothing is asked if grant money only shifts, if only unpinned jobs move, or if the only pin that
  doesn't fit is a new one for work that wasn't in that year's plan. That includes postponing a
  pinned job to a year that has no room for it. Unpinning and changing figures never ask.
- A reload forgets Undo. So marking a year as done opens a form, which offers to save a copy. It
  starts on Cancel, and Enter in a field doesn't close the year. Cancelling changes nothing, and the
  form goes if the museum changes. "Another museum" offers a copy too, and asks nothing further.
- Escape drops a half-filled form, as Cancel does.
- Every field for kroner, in a sheet or a form, takes a whole sum, plain or with commas or spaces
  between all its thousands. "1200,50", "1 200,500" and "1 90 000" are refused, since they may be
  øre or a slip. "1,500" is fifteen hundred.
- A sheet says at its foot why it refuses a figure, and that line stays in the window. If the edit
  is then dropped, by going to another of the page's tabs, another cell or anywhere else, a message
  says for 15 seconds what wasn't saved and why. Nothing changes, and Undo gains no step. Escape
  drops an edit silently, and so does reloading or closing the page.
- That message's reason is a whole sentence. For a blank cell it's "This can't be blank." For other
  kroner, and for a whole number that's out of range, however long, it gives the range. For the rest
  it's "Enter a whole number." That includes "1,000" weeks, since only kroner may be grouped.
- A click that leaves a sheet's cell saves the figure as it's let go, and then does its own job. So
  does a tap on a tab or a button. Until then nothing is replanned, so no line, total or toast can
  move what was pressed, or cover it. A press that's dragged away still saves the figure.
- A file that breaks one of the museum's rules is refused whole, and not mended. The page's forms
  never made such a museum. If a browser holds one from a file that was changed by hand, the page
  says that it couldn't be read, and shows the sample.
- A replan favors the years that jobs already had, so the same figures can give slightly different
  plans, depending on the order in which they were entered.

### Closing a year

- The form starts as the year was planned. A job can be unticked, and any other part's repair added,
  at its price that spring. A new scaffold starts at the building's cost, and a grant that wasn't to
  pay starts at kr 0. A building with no ticked job has no scaffold and no grant money. A price that
  damage has taken above kr 1,000,000,000 stands as it's filled in, though no such sum can be typed.
- A grant can't pay more than closed years have left of it, nor a building's grants more than its
  real bill. Such a payment is refused, and never lowered for the curator. Money that's held for a
  later pin may be spent.
- While a sum can't be read or is refused, the foot of the form names each building that has a
  marked field, in the form's order. Payments are judged only once every sum can be read.
- Real work may break the year's limits of money, weeks and open buildings. No cost in the survey
  changes. Only the ticked parts are reset, and then winter passes.
- "Carry the difference" always starts unticked, and no budget changes without it. With it, what our
  own money is under the year's money is added to the next year's, and what it's over is taken off.
  That stops at kr 0 and at kr 1,000,000,000, and the rest goes no further. Weeks aren't carried.
- Ticked or not, the form says what the next year's money will be, and it judges pins by that money.
  It also says how much can't be carried. One Undo takes back the closing and the carrying together.
- A closed year is measured against its own money, which includes what was carried into it. It
  records the sum that really reached the next year, and editing that year's money doesn't change
  it. In the CSV that's a "Carried" row, whose note says whether it was added or taken off. The sum
  has a last column of its own, so no other column moves or adds up differently.
- An unticked job's pin moves to the next year, unless the part has one there. Like a postponed pin,
  it comes after those whose jobs were already in that year. A pin that didn't fit the closed year
  had no job to untick, and goes with the year.
- The form names each pinned job that's in the plan and would be left out, even if its pin moves,
  and each grant that lapses with money left. A grant whose years were already over lapses then too.
- It also names each added repair whose part has later pins, with its building and those years, even
  if they don't fit. They stay until they're unpinned, and the warning never stops the closing.
  Planned jobs get none. Like the other warnings, it shows once no sum is marked.
- Once a year is closed, a notice says for 5 seconds where the plan starts. It goes sooner if the
  plan no longer starts there, whether by Undo, another museum, another tab or the next closing.
  Redo doesn't bring it back.
- The record keeps names, and each grant's terms, as they were. A payment of kr 0 isn't recorded,
  nor is a repair that was added and then unticked. The planned total includes what wasn't done.
- A file is refused unless its closed years run up to the plan's first, each building, job and
  payment is there once, every scaffold, payment and lapse keeps the rules above, and no year
  carried more than its difference, or the wrong way. A museum that was saved before there was a
  record opens with an empty one, and its grants as they were left. Years that were closed before
  there was a box carried nothing.

### Limits

These can cost the museum something, and the owner has settled that they stay.

- Postponing a pinned job to a year with no room asks nothing, and its quote gives no warning. The
  pin is then reported, and its part may never be repaired. Undo takes it back.
- Closing a year drops a pin that didn't fit it, and the form doesn't say so, even if the next year
  would have room. Pin it again there.
- Removing a grant that has paid asks nothing. If it's entered again it has paid nothing, so the
  plan may spend that money twice. Edit it instead.
- A due job that never fits can keep the building's other jobs from sharing a scaffold, so that they
  fall in different years and cost more.
- If a double click leaves a cell with an unsaved figure, and saving it makes a line above the sheet
  come or go, the second click can open another row. On the untouched sample, type 1900000 as 2027's
  money and double-click 2028's: 2029's cell opens, and takes the next figure. Press Enter first.

## The code

site/src/rules has the rules and their claims. Begin with museum.stet and plan.stet, whose types
can't hold a museum or a plan that breaks them, and then planner.stet, which fills a plan from the
work that bids.stet asks for. funding.stet chooses what the grants pay for a building, and
shares.stet divides that among its jobs. closing.stet turns a year's real outcome into an entry for
record.stet, and document.stet moves the museum on. rulebook.stet and audit.tests repeat the
planner's sums on purpose, so don't merge them with it. site/src/workspace.stet has the saved state,
and site/src/views has the page.

The tables, sheets, dialogs, tabs, menu, toasts, tooltips, shortcuts, search field, file button,
icons and Undo are Stet's own parts. These were left out:

- sortable, since a job belongs to a year, and has no place in an order.
- zoomable, since the hillside wraps to fit the window.
- tree_view, since buildings and parts need columns, which the tables give.
- data_table in the form that closes a year, since its rows are fields, each with its own message.
- panes, since a building's fifteen years need the whole width.
