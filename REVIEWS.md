# Reviews

## 2027-01-08, of 5a646e5

I read the rules and the views, and drove the built page in Chromium. I tried odd names and numbers,
pasting into and typing down a sorted sheet, double clicks, parts with the same name, forms left open
while another tab closes a year, full storage, both CSVs, and replacing a museum and getting it back.

The sample and 60 random museums, with pins, grants and sums near kr 1,000,000,000, were checked
against a separate model: prices, winters, each year's limits, grants, pins and the critical list.
Each random one was also closed twice with its difference carried, and reloaded. No proved rule broke.

With all of the sample's jobs pinned and a grant on every building, cutting the money replans in
0.2 s. Five times that museum took 21 s when the cut left about 240 pins out, which is far beyond
the brief's sixty buildings.

Unless they say otherwise, the cases below start in 2027, with 50 weeks a year, no grant and no limit
on open buildings. They have one house, whose scaffold is kr 10,000 and 1 week. Its roof is turf
(decay 3, kr 100,000, 4 weeks), and its logs are timber (decay 1, kr 200,000, 6 weeks).

### Bug: timber under a leak is repaired a year late, though there's money for it

- **Input.** Kr 500,000 a year. The roof is at 5 and costs kr 900,000, so no year can pay for it.
  The logs are at 57.
- **Right answer.** The logs are repaired in 2027, for kr 278,000 and a scaffold. README.md says that
  "a part falls due in the last summer before it would drop below 55". The page's own Timeline has
  them at 47 the next spring, and 2027 has all its money and weeks free.
- **What it did.** 2027 has no work. The logs are repaired in 2028, at 47, for kr 338,000, which is
  kr 60,000 more. It happens again in 2032 and 2037, when they're at 56 and are left to fall to 45.

It's the same with kr 1,000,000 a year and the ordinary roof, at 5, pinned in 2030. Logs at 55 are
repaired in 2027 for kr 290,000, so the better logs get the dearer bill. The untouched sample has no
such job.

### For the owner to decide

README.md allows each of these, but each could cost the museum something. I've left out what the
owner has already settled: Escape, "Another museum", "What moved", how a postponement is priced, and
the forecast of a later pin's need.

1. **Should postponing a pinned job to a year with no room ask first?** Take kr 180,000 a year, the
   roof at 35 and pinned in 2027, and the logs at 90. "Postpone to 2028" is quoted at +kr 6,000, with
   no warning, and asks nothing. The roof is then never repaired, and both parts become critical.
   Only afterwards does the page report the pin, and kr 490,000 of damage. Undo takes it back.
2. **Should a repair that's done early clear its later pin, or be pointed out?** In the sample's form
   for 2027, add the stave church's "Staves and sills". The form doesn't mention their pin in 2030,
   and the plan repairs them again then, at condition 96, for kr 900,000 and 16 weeks.
3. **Should closing say that a pin which didn't fit is dropped?** Take kr 100,000 a year, and only
   the roof, at 35 and pinned in 2027. The page reports that pin. Close 2027 with the difference
   carried, so that 2028 has kr 200,000. The form doesn't name the pin, and it and its warning are
   gone afterwards. A pin whose job is unticked would have moved to 2028.
4. **Should removing a grant that has paid ask first?** Take kr 100,000 a year, the roof at 35, the
   logs at 90, and a grant of kr 300,000 for 2027–2030. Close 2027, in which it pays kr 180,000.
   Remove it, and enter it again on the same terms. Its card says "kr 0 of kr 300,000 is used", so
   the plan may spend the kr 180,000 again.

## 2027-01-08, of 6e94c19

The code is as the review above found it, so its bug and its questions stand. I looked at which work
the planner chooses, and at the parts of the page that it didn't try.

In Chromium I tried the grant form's search (names alike, the same, and half typed), Ctrl+Z under an
open form, removing a part beside one with a mistake, blank and bad pastes, searching and sorting,
a cell or a building's form left open while another tab closes the year, and Back to a cached page.
I also tried files that were cut short, empty or doubled, a damaged saved museum, a phone's width and
taps, and printing 88 critical parts. Sixty buildings of twelve parts replan in 0.5 s, and reloaded
after twenty closed years.

I copied the planner into a script, which gives the page's plan for the sample, and pinned and
postponed five times in each of about 40,000 small museums. No job was lost by being pinned in its
own year, and no pin was both kept and reported. Once, with a pin that didn't fit, just renaming the
museum brought a job back into the plan. The page does that too, and README.md allows it.

The cases below were all seen in the built page. Those with a house start in 2027, with 50 weeks a
year and no limit on open buildings. Its scaffold takes 1 week.

### Bug: a grant is left unused, though it would pay for a worn part in full

- **Input.** Kr 100,000 a year, and a grant of kr 200,000 for 2027–2029. The house's scaffold is
  kr 10,000. Its first part is a turf roof at 65 (decay 3, kr 300,000, 4 weeks), which no year can
  pay for. Its second is logs at 65 (decay 1, kr 100,000, 6 weeks).
- **Right answer.** The logs are repaired in 2027, and the grant pays all kr 125,000. README.md says
  that a part below 70 "is done sooner if the grants would pay half its price, on top of the
  building's pinned and due work". Nothing is pinned or due then. The page gives just this plan if
  the logs are entered before the roof.
- **What it did.** There's no work in any of the fifteen years. The card says "kr 0 of kr 200,000 is
  used", and the backlog after 2041 is kr 853,000 in place of kr 600,000.

The sample shows it too. Add a grant of kr 100,000 for Tofte loft, for 2028 only. None of it is used,
and the loft's tarred walls, which are at 66 that spring, wait until 2032 and fall to 42. Pin them in
2028, and they fit: the grant pays all kr 59,240, and no other job in that year moves.

### For the owner to decide

README.md rules out neither of these, but each could cost the museum something.

1. **Should a job that never fits keep two others from sharing a scaffold?** Take kr 500,000 a year,
   a scaffold of kr 50,000, a turf roof at 55 (decay 3, kr 100,000, 4 weeks), and tar at 65 (decay 8,
   kr 20,000, 1 week). Both are done in 2027, from one scaffold. Now add logs at 50 (decay 1,
   kr 900,000, 6 weeks), which are never repaired. The tarring moves to 2028 with a scaffold of its
   own, though 2027 has kr 320,000 left. The same four jobs then cost kr 396,600 in place of
   kr 345,000. README.md doesn't promise the cheapest plan, and the untouched sample has no such job.
2. **Should leaving a sheet say that a figure was refused?** Under the sample's Budget, type
   "1.200.000" for 2027's money, and click "Year by year" without pressing Enter. The tab opens with
   no message, and the plan still has kr 1,850,000. The Survey does the same with a cost, though it
   saves a good figure on that click, so the curator may think that this one was saved too.
