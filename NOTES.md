# Notes

## Open questions about the spec
None.

The owner has settled these:
- The two APIs, the fault table and its gaps stand as README.md gives them.
- A repaired request is a witness, so a joint inspection may have just one open request.
- Repeated calls may keep an inspection running, since they show that the fault goes on. A different
  symptom from the same apartment may break a tie.
- Kinds of system are matched exactly, and others are ignored without a warning.
- A `repaired_at` is always a repair that was made, and never a booking.
- A record whose symptom or time of report changes between two pages is another request.
- A request is reopened however old its repair is, so a mended fault never takes it.
- A found fault is closed only by a `mended_at` on its own result.
- A shared single visit leaves out a fault that was checked clear between two of its reports.

## Rules that must always hold
1. Every open request is in the output, once, even if its building's layout can't be fetched.
2. Grouping never makes a request less urgent, or puts it behind less urgent work.
3. Requests share an inspection only if one fault in one recorded pipe, loop or roof could cause
   them all. Water doesn't leak upward, and nothing spreads between buildings.
4. An apartment is one witness however often it calls, a request is never two, and a joint
   inspection needs two witnesses.
5. Complaints that are far apart in time aren't put down to one cause, unless that fault was found
   and they were reported from 30 days before its check until its mend.
6. A complaint that comes back after a repair is pointed out, whatever its symptom. But the word
   `other` and a blank symptom match nothing, so they're only marked if the request was reopened.
7. A list that's missing requests is never passed off as the whole list.
8. Repairs never win a request away from a group that has more apartments with open requests.
9. No open request is visited alone while an inspection cites its repair.
10. Nobody is told to look for or rule out a fault that was checked clear since one of that visit's
    requests was reported, however long ago that check was.
11. A complaint that's reported after a mend, or reopened, is never put down to that mended fault as
    work to make good.
12. Results never drop or repeat an open request, or make it less urgent, even if they can't be
    fetched.
13. Every open request keeps its own line, with its own urgency and CAME BACK mark.
14. Sharing a single visit changes no joint inspection and no known fault.
15. However slow or busy the services are, layouts and results never hold the list up beyond
    `--wait`.

## Other rules
- A request that fits several faults goes to the group with the most different apartments among its
  open requests, reopened ones included. Ties go to the most witnesses, then the most different
  symptoms by apartment, then the fault that could reach the fewest apartments.
- Likely sources are in order of how few apartments they could reach. Five places are shown for each
  way that a system may have failed, and the rest are counted.
- A request's wait runs from its report to its repair, if it was repaired on or after `--since`,
  whether or not it was then reopened. Otherwise it's just the moment of its report. A repair that's
  dated before its own report adds no time. Two requests are close if their waits overlap or are at
  most the table's gap apart.
- A request that changes between two pages has several records, which agree on its id, building,
  apartment, symptom and time of report. If any is open, they all wait until the last of their
  repairs on or after `--since`. A record that differs in one of those counts as another request.
- An inspection runs on through open requests that are close. A repair supports it if it's close to
  one of them. It can support several inspections, but bridges no gap if its request is closed.
- Different troubles (damp, drainage, heating and water supply) never share an inspection, and a
  heating loop isn't suspected of damp, since a layout doesn't say where its pipes run.
- A request came back if the same apartment had the same trouble repaired at or before the time of
  the report, and on or after `--since`. That doesn't change its urgency.
- A request is alone if it's in no inspection and at no known fault. Those that are alone share one
  single visit if they have the same building, apartment and trouble, whatever their dates, and with
  or without a layout. That saves a trip, and doesn't put them down to one cause. Troubles match as
  in rule 6. They're listed oldest first, then by id, and the summary counts each as alone.
- A single visit's faults to rule out are those that could cause the last of its requests that came
  back, less those that rule 10 forbids. If that leaves none, no other request's are used.
- An open request with a `repaired_at` on or after `--since` was reopened, so it came back too. Its
  repair counts like any other, and may be cited by an inspection.
- A symptom that isn't in README.md's table is a trouble of its own, matched by the desk's exact
  word. Its request is always alone, needs no layout and has no faults to rule out.
- Visits of equal urgency are in order of their oldest request of that urgency. Dates are in UTC.
- Every count in the list is written like `1,000`, and a blank symptom as `no symptom given`.
- A record that can't be read is printed whole, above the visits, since it may be an open request.
  It's on one line, with one space for each run of white space between its tokens.
- An exact copy of a record is dropped. Two that differ are both kept, even with the same id.
- If one id is recorded for several apartments of a building, there's a warning, and none of its
  versions is grouped. Each open one has a single visit to itself.
- A layout is fetched only for a building with an open request that could be grouped. One that's
  missing, lacks a field or contradicts itself gives a warning, and that building's requests are
  listed alone. So does an open request whose apartment isn't in the layout. Systems of other kinds,
  such as elevators, need only an id and a kind, and are ignored.
- A building whose name can't be used in an address, such as `..`, gets a warning and no layout.
- Results are asked for as soon as a building's layout has come, and never hold up another layout.
- A call that hangs is waited for until its time is up, and isn't sent again meanwhile.
- A call ends at once if its `Retry-After` is longer than the time that it has left. That header
  pauses only the call that got it.
- A found result needs an `apartment`, unless it's a roof's. A blank one doesn't mean the whole
  system. A clear result's `mended_at` means nothing, but is checked like any other date.
- An exact copy of a result is dropped, and two that differ are both kept, even with the same id.
  Ids are compared as text, so V10 is lower than V2.
- A found fault that takes an open request takes that request's repairs too, however old it is. A
  mended fault takes no record of a reopened request, so that repair can still be cited.
- A request that a found fault can't take, or that another took first, bridges no gap for it.
- A repair that a found fault takes still marks a later request as CAME BACK.
