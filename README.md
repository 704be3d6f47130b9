# Historic Roof Repair Years

A web page that spreads tarring, turf roofing and timber repairs over fifteen years of an open-air
museum's budget, and shows what waiting costs. It has no server, and keeps your work in the browser.
It's written in Stet, whose pages are experimental, and has been tried only in Chromium.

    stet run --watch    # serves it, and needs Node 22.15 or later
    stet test           # the page's tests need Chromium
    stet prove
    stet release        # writes the site to site/dist

## Using it

It opens on an invented museum of sixty buildings. Every change replans at once, and can be undone.

- **Year by year** draws the museum in any year, with the plan or with no repairs, and lists that
  year's work. **Timeline** has every part in every year, and **Critical parts** has those at risk.
- **Choose a building** to pin a repair, or to see what each year's postponement would add.
  **What moved** then lists the jobs that gave way, and what each of those adds.
- Enter your figures under **Survey**, **Budget** and **Grants**.
- The **Museum** menu starts your own, saves or opens a copy, exports the plan, and moves on a year.

## The rules, and how they're checked

These are proved of every plan that the page can make:

- No year's work exceeds its carpenter weeks, or its money once grants have paid their share.
- A grant is spent only on its named building, in its years, and up to its amount. No building is
  granted more than its bill.
- In a building's year, no unpinned job gets grant money while a pinned job is left short. The jobs'
  shares add up to what the building was granted, and none is more than its job costs.
- Work never takes the number of open buildings below the curator's limit. Decay alone can, and
  then no work closes another.
- A repair resets only the part repaired. A part that isn't repaired never improves.
- The list of critical parts has every part that becomes critical in the fifteen years, at each year
  that it does, and nothing else.
- Decay never makes a repair cheaper.

The proofs take a building's bill and weeks, and whether it's open, from the same functions that
the planner uses. Those functions and the exact rate of rot are only tested, against a separate
model on random museums. Nor is it proved that planning never panics.

These are only tested, mostly against answers worked out by hand:

- That the planner proposes useful work, since an empty plan would keep every rule above. It goes a
  year at a time, and doesn't promise the cheapest plan.
- That each pin is kept or reported.
- The order of payment within the pinned jobs and within the others, which job carries the scaffold,
  which grant pays which job, and that the cards, the year's list and the CSV agree.
- That grants hold back what later pins need and no more, and that splitting a grant in two changes
  no job's year and no total. Both are tried on random museums.
- The prices of postponements, the totals, saving, reading typed sums, and everything that the page
  draws.

## What was decided here

The brief gives no rates, so these are a simple model, and not a conservator's figures.

- Condition runs from 100 to 0, as found in spring, before that summer's work. A part is critical at
  20 or below, and is listed even if it's repaired the same year.
- The cost that's entered is that of a repair made in time. Each point below 70 adds 1% to tarring,
  2% to turf and 3% to timber. Weeks don't grow, there's no inflation, and unspent money lapses.
- Turf or tar below 50 leaks. The worst leak takes one more point a winter from the building's timber
  for each 5 that turf falls short, or each 15 for tar, rounded up.
- A summer's jobs on one building share a scaffold. Turf and timber work close the building for that
  year, and so does critical timber.
- In a building's year, grant money goes to the pinned jobs and then to the others, each group in the
  order of the building's parts, and each job in full before the next. The first carries the scaffold.
  The grant that lapses first is spent first, and of two that lapse together, the one entered first.
- A building's grants together hold back what its later pins need, counted once, and less whatever
  grants that start later will pay. Unpinned work may use the rest. The need is reckoned as if this
  summer's work and every later pin were done, and nothing else. So it can prove too high or too low
  if a later pin doesn't fit, and too high if later work stops a leak.
- A grant's card lists the jobs that get its money, in the order that they get it. "Pin this work"
  and "Grant lapses" go by those jobs.
- A postponement adds the dearer repair, the rot in the timber, and any change in scaffolding. Rot
  counts even if its repair falls after the plan. Nothing is taken off for the part's next repair,
  which may then be cheaper. The rot can be a saving, if the plan lets the part leak again later.
  "What moved" leaves scaffolding out of each job.
- A part waits for its pin, from halfway since its previous repair. A pin that doesn't fit is
  reported and left out, and pins that were already in the plan go first.
- Every field for kroner, in a sheet or a form, takes a whole sum, plain or with commas or spaces
  between its thousands. "1200,50" and "1 90 000" are refused, since they may be øre or a slip.
- A replan favors the years that jobs already had, so the same figures can give slightly different
  plans, depending on the order in which they were entered.

## The code

site/src/rules has the rules and their claims. Begin with plan.stet, whose type can't hold a plan
that breaks them, and then planner.stet, which fills one. funding.stet chooses what the grants pay
for a building, and shares.stet divides that among its jobs. site/src/workspace.stet has the saved
state, and site/src/views has the page.

The tables, sheets, dialogs, tabs, menu, toasts, tooltips, shortcuts, search field, file button,
icons and Undo are Stet's own parts. These were left out:

- sortable, since a job belongs to a year, and has no place in an order.
- zoomable, since the hillside wraps to fit the window.
- tree_view, since buildings and parts need columns, which the tables give.
- panes, since a building's fifteen years need the whole width.
