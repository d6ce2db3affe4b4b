# Reviews

## 2027-01-07, of 658d9ef
I ran the built program against fake services, and found two bugs. I tried:
- 4,000 random buildings with repairs, reopened requests and results, against a model of README.md
  and NOTES.md. The visits, their order, sources, histories and summaries all agreed.
- Requests that are raised, canceled, moved, repaired or reopened between two pages.
- Odd names, cursors, dates, options and JSON, both tokens, a reply that's cut short, a full disk,
  and services that are slow, busy or hung.
- A reply of 16 MB, 10,000 pages (5 s), 30,000 versions of one id (10 s), and 500 inspections in a
  tower of 1,000 apartments (8 s).

Below, building `b` has 1A to 6A on floors 1 to 6, all on the drain `stack` and the heating loop
`loop`. Runs have `--since 2026-10-01`, and times are midnight UTC.

### Bug 1: a reply that takes over 10 seconds is lost, whatever `--wait` says
**Input.** R1 (3A, 2026-12-01) and R2 (2A, 2026-12-02) are open `damp_ceiling` requests. The layout
service takes 11 s to answer each call. Run with `--wait 5m`.

**Right answer.** One joint inspection, and exit code 0, as when it takes 9 s. README.md says that
`--wait` is how long layouts and results have to come, and gives no other time limit.

**What it did.** It asked three times and gave up after 30 s, with `no layout for b, so its requests
aren't grouped: no response arrived in time`, two single visits and exit code 1. Likewise:
- Results that take 11 s are lost, with a warning, so a place that was checked clear is named again.
- A layout service that answers one call at a time, in 1.5 s each, could serve 20 such buildings in
  30 s of the default 2 minutes. The run took 66 s, and 14 of the 20 got no layout.
- A desk that steadily sends a 12 MB page at 1 MB a second gets exit code 3 and no list, though a
  reply may be up to 16 MB. No option gives it longer.

### Bug 2: a reopened request is visited alone while an inspection cites its repair
**Input.** A request whose first repair was before `--since` is repaired again between two pages.
- Page 1 has R1 (3A, `damp_ceiling`, reported 2026-09-20), which is `open` with a `repaired_at` of
  2026-09-30. It also has R2 (2A, `damp_ceiling`, reported 2027-01-05), which is `open`.
- Page 2 has the same R1, now `repaired`, with a `repaired_at` of 2027-01-07.

**Right answer.** One inspection with R1 and R2, and no single visit, as when the first repair is on
2026-10-01. NOTES.md says that a request is reopened however old its repair is, and that all its
records wait until the last of their repairs. Rule 9 forbids the list below, and README.md called
that rule proved. It now says which part is.

**What it did.** It sent two workers, with no warning and exit code 0.

    ROUTINE: b, single visit
      - R1: damp ceiling in 3A, reported 2026-09-20, routine

    ROUTINE: b, joint inspection of 2 apartments
      Look for a leak in stack, at 4A, then 5A, then 6A
      - R2: damp ceiling in 2A, reported 2027-01-05, routine
      - R1: damp ceiling in 3A, reported 2026-09-20, repaired 2027-01-07

### For the owner to decide
I saw each of these. They follow the written rules, or a fair reading of them, but could hurt a
user. What the owner has already settled is left out. Days are in December 2026.
1. A request that was reopened after a repair from before `--since` has no CAME BACK mark and no
   `Rule out` line, though the owner counts it as reopened. Should it be marked?
2. A second call can remove a visit's `Rule out` line. After a repair, 6A reports a leaking pipe and
   gets `Rule out a leak in stack, at 6A`. Once it also reports a damp ceiling, which nothing in the
   layout could cause, the visit has nothing to rule out.
3. NOTES.md's open question does the same. After a repair, 3A calls on the 1st and the 30th, and the
   whole stack was clear on the 2nd. Nothing is to be ruled out for the call four weeks later.
4. A clear check counts against a request that was reopened long after it. 3A reports damp on the
   1st, the stack is clear on the 2nd, and a repair on the 20th fails. 2A reports damp on the 22nd.
   They get two single visits, and neither has a place to look.
5. Workers can be sent to look for a leak that's been found. 3A and 2A report damp on November 1 and
   2, and the leak is found at 6A on December 5, over 30 days later. The list says `Look for a leak
   in stack, at 4A, then 5A, then 6A`, above a `Found on` line, and tells nobody to mend it.
6. If a request is canceled between two pages, it's still listed and still a witness. If its
   building is corrected, it's a witness in both buildings. Neither gives a warning.
7. The symptom `no heat` prints just as `no_heat` does, but is never grouped, and there's no warning.
8. An elevator with `"apartments": "all"` costs its building the whole layout, with a warning,
   though systems of other kinds are said to be ignored.
9. A result that was mended in 2020, with a `failure` such as `electrical`, gives a warning and exit
   code 1 whenever it's fetched, though results that were over before `--since` are said to give none.
10. A `next` that's a number, such as 2, gives exit code 3 and no list. README.md doesn't say that it
    has to be a string.
