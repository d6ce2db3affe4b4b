# Notes

## Open questions about the spec
- Is a record still the same request if the desk changes its symptom or its time of report between
  two pages? Here it counts as another. So if R1 is a repaired `no_heat` on one page and a reopened
  `broken_radiator` on the next, the first can be cited while the second is visited alone (rule 9).

The owner has settled these:
- The two APIs, the fault table and its gaps stand as README.md gives them.
- A repaired request is a witness, so a joint inspection may have just one open request.
- Repeated calls may keep an inspection running, since they show that the fault goes on. A different
  symptom from the same apartment may break a tie.
- Kinds of system are matched exactly, and others are ignored without a warning.
- A `repaired_at` is always a repair that was made, and never a booking.

## Rules that must always hold
1. Every open request is in the output, once, even if its building's layout can't be fetched.
2. Grouping never makes a request less urgent, or puts it behind less urgent work.
3. Requests share an inspection only if one fault in one recorded pipe, loop or roof could cause
   them all. Water doesn't leak upward, and nothing spreads between buildings.
4. An apartment is one witness however often it calls, a request is never two, and a joint
   inspection needs two witnesses.
5. Complaints that are far apart in time aren't put down to one cause.
6. A complaint that comes back after a repair is pointed out, whatever its symptom. But the word
   `other` and a blank symptom match nothing, so they're only marked if the request was reopened.
7. A list that's missing requests is never passed off as the whole list.
8. Repairs never win a request away from a group that has more apartments with open requests.
9. A reopened request is never visited alone while an inspection cites its repair.

## Other rules
- A request that fits several faults goes to the group with the most different apartments among its
  open requests, reopened ones included. Ties go to the most witnesses, then the most different
  symptoms by apartment, then the fault that could reach the fewest apartments.
- Likely sources are in order of how few apartments they could reach. Five places are shown for each
  way that a system may have failed, and the rest are counted.
- A request's wait runs from its report to its repair, if it was repaired on or after `--since`,
  whether or not it was then reopened. Otherwise it's just the moment of its report. A repair that's
  dated before its own report adds no time. Two requests are close if their waits overlap or are at
  most the table's gap apart.
- A reopened request that changes between two pages has several records. Those that agree on its id,
  building, apartment, symptom and time of report all wait until the last of their repairs. A record
  that differs in one of those counts as another request.
- An inspection runs on through open requests that are close. A repair supports it if it's close to
  one of them. It can support several inspections, but bridges no gap if its request is closed.
- Different troubles (damp, drainage, heating and water supply) never share an inspection, and a
  heating loop isn't suspected of damp, since a layout doesn't say where its pipes run.
- A request came back if the same apartment had the same trouble repaired at or before the time of
  the report, and on or after `--since`. That doesn't change its urgency. If it's visited alone, the
  shared faults that could cause it are listed, to be ruled out.
- An open request with a `repaired_at` on or after `--since` was reopened, so it came back too. Its
  repair counts like any other, and may be cited by an inspection.
- A symptom that isn't in README.md's table is a trouble of its own, matched by the desk's exact
  word. Its request is always listed alone, needs no layout and has no faults to rule out.
- Visits of equal urgency are in order of their oldest request of that urgency. Dates are in UTC.
- A record that can't be read is printed whole, above the visits, since it may be an open request.
  It's on one line, with one space for each run of white space between its tokens.
- An exact copy of a record is dropped. Two that differ are both kept, even with the same id.
- If one id is recorded for several apartments of a building, there's a warning, and none of its
  versions is grouped. The open ones are listed alone.
- A layout is fetched only for a building with an open request that could be grouped. One that's
  missing, lacks a field or contradicts itself gives a warning, and that building's requests are
  listed alone. So does an open request whose apartment isn't in the layout. Systems of other kinds,
  such as elevators, need only an id and a kind, and are ignored.
