# Notes

## Open questions about the spec
None.

## Rules that must always hold
1. Every open request has its own line, once, with its own urgency and CAME BACK mark, whatever
   layouts and results come or fail to. A list that lacks one is never passed off as the whole list.
2. Neither grouping nor a result makes a request less urgent, or puts it behind less urgent work.
3. Requests share an inspection only if one fault in one recorded pipe, loop or roof could cause
   them all. Water doesn't leak upward, and nothing spreads between buildings.
4. An apartment is one witness however often it calls, a request is never two, and a joint
   inspection needs two witnesses.
5. Complaints that are far apart in time aren't put down to one cause, unless that fault was found
   and they were reported from 30 days before its check until its mend.
6. A complaint that comes back after a repair is pointed out, whatever its symptom. But the word
   `other` and a blank symptom match nothing, so they're only marked if the request was reopened.
7. Repairs never win a request away from a group that has more apartments with open requests.
8. No open request is visited alone while an inspection cites its repair.
9. Sharing a single visit changes no joint inspection and no known fault.
10. Nobody is told to look for or rule out a fault that was checked clear since one of that visit's
    requests was reported, however long ago that check was.
11. A complaint that's reported after a mend, or reopened, is never put down to that mended fault as
    work to make good.
12. However slow or busy the services are, layouts and results never hold the list up beyond
    `--wait`.

## Other rules
README.md gives the main rules, and explains the words that these use.

### Records
- An exact copy of a record or a result is dropped. Two that differ are both kept, even with one id.
- A record whose symptom or time of report changes between two pages is another request.
- An id that's recorded for several apartments of a building gives a warning.
- A repair that's dated before its own report adds no time to the wait.
- A found result needs an `apartment`, unless it's a roof's. A blank one doesn't mean the whole
  system. A clear result's `mended_at` means nothing, but is checked like any other date.

### Fetching
- A layout is fetched only for a building with an open request whose symptom is in README.md's
  table. Any other request is always alone, and has no faults to rule out.
- A layout that's missing, lacks a field or contradicts itself gives a warning, and that building's
  requests are listed alone. So does a building whose name can't be in an address, such as `..`.
- An open request that could be grouped gives a warning, and is alone, if its apartment isn't in the
  layout.
- A system of another kind, such as an elevator, needs only an id and a kind.
- If a system lists an apartment twice, the first time counts.
- Results are asked for as soon as a building's layout has come, and never hold up another layout.
- A call ends at once if its `Retry-After` is longer than the time that it has left. That header
  pauses only the call that got it.

### Grouping
- Of groups with as many apartments with open requests, reopened ones included, the one with the
  most witnesses goes first. Then comes the one with the most different symptoms by apartment, and
  then the one whose fault could reach the fewest apartments.
- Repeated calls may keep an inspection running, since they show that the fault goes on.
- A repair can support several inspections, even if its request was reopened. It bridges no gap if
  its request is closed.
- Different troubles never share an inspection, and a heating loop isn't suspected of damp, since a
  layout doesn't say where its pipes run.
- A found fault that takes an open request takes that request's repairs too, however old it is. A
  mended fault takes no record of a reopened request, so that repair can still be cited.
- A request that a found fault can't take, or that another took first, bridges no gap for it.

### The list
- Visits of equal urgency are in order of their oldest request of that urgency, and a visit's open
  requests are oldest first, then by id. Ids are compared as text, so V10 is lower than V2.
- Sources are in order of how few apartments they could reach. Five places are shown for each way
  that a system may have failed, and the rest are counted.
- If the last request that came back leaves its single visit no faults to rule out, no other
  request's are used.
- Coming back doesn't change a request's urgency. A repair that a found fault takes still marks a
  later request as CAME BACK.
- Dates are in UTC, every count is written like `1,000`, and a blank symptom as `no symptom given`.
- A record that can't be read is printed above the visits, since it may be an open request. It's on
  one line, with one space for each run of white space between its tokens.
