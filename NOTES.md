# Notes

## Open questions about the spec
- SPEC.md names no services, so this project defines the two HTTP APIs that it calls (README.md). A
  real desk will need an adapter, or a change to src/desk.stet and src/registry.stet.
- SPEC.md doesn't say how close in time complaints have to be, or which faults cause which
  symptoms. Those choices are a programmer's, and a building surveyor should check them.
- Is a repaired request a witness? Here it is, since a patched ceiling is evidence of the leak above
  it. So a joint inspection may have just one open request.
- Should open requests outweigh repairs? They count the same, so an old leak can split a new one.
  Say that 3A has a leaking pipe today and 2A a damp ceiling, and that 4A's pipe and 3A's ceiling
  were repaired 18 days ago. Then 2A's inspection looks for a leak at 4A, and 3A is visited alone.
  Counting open witnesses first would put today's two together.
- Should a symptom outside README.md's table count as a return? A `broken_lock` that's reported
  again days after its repair isn't marked. Matching the desk's word would mark it, but would also
  match catch-all words such as `other`.
- How much should repeated calls do? They add no witness, but one tenant who reports no heat every
  3 days joins neighbors' reports that are a month apart. And a second call with a different symptom
  can break a tie between two faults.
- Should a repair support an inspection for all the time that it was waiting? Only its two dates
  count, so no heat from December 1 to 10 doesn't support a neighbor's report on December 5.
- Should an unknown kind of system give a warning? A misspelled `heating-loop` is ignored like an
  elevator, so its requests are listed alone with no warning.
- Does the desk only leave a `repaired_at` on an open request when it reopens one? If it also puts
  a booked date there, those requests would wrongly be marked as returns.

## Rules that must always hold
1. Every open request is in the output, once, even if its building's layout can't be fetched.
2. Grouping never makes a request less urgent, or puts it behind less urgent work.
3. Requests share an inspection only if one fault in one recorded pipe, loop or roof could cause
   them all. Water doesn't leak upward, and nothing spreads between buildings.
4. An apartment is one witness however often it calls, a request is never two, and a joint
   inspection needs two witnesses.
5. Complaints that are far apart in time aren't put down to one cause.
6. A complaint that comes back after a repair is pointed out.
7. A list that's missing requests is never passed off as the whole list.

## Other rules
- A request that fits several faults goes to the one with the most witnesses, then the most
  different symptoms by apartment, then the one that could reach the fewest apartments.
- Likely sources are in order of how few apartments they could reach. Five places are shown for each
  way that a system may have failed, and the rest are counted.
- An inspection runs on for as long as open reports keep coming within the gap. A repair supports it
  if it was reported or made within the gap of one of them. It can support several inspections, but
  doesn't bridge a gap.
- Different troubles (damp, drainage, heating and water supply) never share an inspection, and a
  heating loop isn't suspected of damp, since a layout doesn't say where its pipes run.
- A request came back if the same apartment had the same trouble repaired at or before the time of
  the report, and on or after `--since`. That doesn't change its urgency. If it's visited alone, the
  shared faults that could cause it are listed, to be ruled out.
- An open request with a `repaired_at` on or after `--since` was reopened, so it came back too. Its
  repair counts like any other, and may be cited by an inspection.
- A symptom that isn't in README.md's table is listed alone, and is only called a return if its
  request was reopened.
- Visits of equal urgency are in order of their oldest request of that urgency. Dates are in UTC.
- A record that can't be read is printed whole, above the visits, since it may be an open request.
- An exact copy of a record is dropped. Two that differ are both kept, even with the same id.
- If one id is recorded for several apartments of a building, there's a warning, and none of its
  versions is grouped. The open ones are listed alone.
- A layout is fetched only for a building with an open request that could be grouped. One that's
  missing, lacks a field or contradicts itself gives a warning, and that building's requests are
  listed alone. So does an open request whose apartment isn't in the layout. Systems of other kinds,
  such as elevators, need only an id and a kind, and are ignored.
