# Notes

## Open questions about the spec
- SPEC.md names no services, so this project defines the two HTTP APIs that it calls. A real desk
  will need an adapter, or a change to the two modules that call them.
- SPEC.md doesn't say how close in time complaints have to be, or which faults cause which
  symptoms. Those choices are a programmer's, and a building surveyor should check them.

## Rules that must always hold
1. Every open request is in the output, once, even if its building's layout can't be fetched.
2. Grouping never makes a request less urgent, or puts it behind less urgent work.
3. Requests share an inspection only if one fault in one recorded pipe, loop or roof could cause
   them all. Water doesn't leak upward, and nothing spreads between buildings.
4. An apartment is one witness however often it calls, and a joint inspection needs two witnesses.
5. Complaints that are far apart in time aren't put down to one cause.
6. A complaint that comes back after a repair is pointed out.
7. A list that's missing requests is never passed off as the whole list.
