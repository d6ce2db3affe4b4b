# Reviews

## 2027-01-07, of 658d9ef
I ran the built program against fake services, and found two bugs. I tried:
- 4,000 random buildings with repairs, reopened requests and results, against a model of README.md
  and NOTES.md. The visits, their order, sources, histories and summaries all agreed.
- Requests that are raised, canceled, moved, repaired or reopened between two pages.
- Odd names, cursors, dates, options and JSON, both tokens, a reply that's cut short, a full disk,
  and services that are slow, busy or hung.
- A reply of 16 MB, 10,000 pages (5 s), 30,000 versions of one id (10 s), and 500 inspections in a
  tower of 1,000 apartments (8 s).

Below, building `b` has 1A to 6A on floors 1 to 6, all on the drain `stack` and the heating loop
`loop`. Runs have `--since 2026-10-01`, and times are midnight UTC.

### Bug 1: a reply that takes over 10 seconds is lost, whatever `--wait` says
**Input.** R1 (3A, 2026-12-01) and R2 (2A, 2026-12-02) are open `damp_ceiling` requests. The layout
service takes 11 s to answer each call. Run with `--wait 5m`.

**Right answer.** One joint inspection, and exit code 0, as when it takes 9 s. README.md says that
`--wait` is how long layouts and results have to come, and gives no other time limit.

**What it did.** It asked three times and gave up after 30 s, with `no layout for b, so its requests
aren't grouped: no response arrived in time`, two single visits and exit code 1. Likewise:
- Results that take 11 s are lost, with a warning, so a place that was checked clear is named again.
- A layout service that answers one call at a time, in 1.5 s each, could serve 20 such buildings in
  30 s of the default 2 minutes. The run took 66 s, and 14 of the 20 got no layout.
- A desk that steadily sends a 12 MB page at 1 MB a second gets exit code 3 and no list, though a
  reply may be up to 16 MB. No option gives it longer.

### Bug 2: a reopened request is visited alone while an inspection cites its repair
**Input.** A request whose first repair was before `--since` is repaired again between two pages.
- Page 1 has R1 (3A, `damp_ceiling`, reported 2026-09-20), which is `open` with a `repaired_at` of
  2026-09-30. It also has R2 (2A, `damp_ceiling`, reported 2027-01-05), which is `open`.
- Page 2 has the same R1, now `repaired`, with a `repaired_at` of 2027-01-07.

**Right answer.** One inspection with R1 and R2, and no single visit, as when the first repair is on
2026-10-01. NOTES.md says that a request is reopened however old its repair is, and that all its
records wait until the last of their repairs. Rule 9 forbids the list below, and README.md called
that rule proved. It now says which part is.

**What it did.** It sent two workers, with no warning and exit code 0.

    ROUTINE: b, single visit
      - R1: damp ceiling in 3A, reported 2026-09-20, routine

    ROUTINE: b, joint inspection of 2 apartments
      Look for a leak in stack, at 4A, then 5A, then 6A
      - R2: damp ceiling in 2A, reported 2027-01-05, routine
      - R1: damp ceiling in 3A, reported 2026-09-20, repaired 2027-01-07

### For the owner to decide
I saw each of these. They follow the written rules, or a fair reading of them, but could hurt a
user. What the owner has already settled is left out. Days are in December 2026.
1. A request that was reopened after a repair from before `--since` has no CAME BACK mark and no
   `Rule out` line, though the owner counts it as reopened. Should it be marked?
2. A second call can remove a visit's `Rule out` line. After a repair, 6A reports a leaking pipe and
   gets `Rule out a leak in stack, at 6A`. Once it also reports a damp ceiling, which nothing in the
   layout could cause, the visit has nothing to rule out.
3. NOTES.md's open question does the same. After a repair, 3A calls on the 1st and the 30th, and the
   whole stack was clear on the 2nd. Nothing is to be ruled out for the call four weeks later.
4. A clear check counts against a request that was reopened long after it. 3A reports damp on the
   1st, the stack is clear on the 2nd, and a repair on the 20th fails. 2A reports damp on the 22nd.
   They get two single visits, and neither has a place to look.
5. Workers can be sent to look for a leak that's been found. 3A and 2A report damp on November 1 and
   2, and the leak is found at 6A on December 5, over 30 days later. The list says `Look for a leak
   in stack, at 4A, then 5A, then 6A`, above a `Found on` line, and tells nobody to mend it.
6. If a request is canceled between two pages, it's still listed and still a witness. If its
   building is corrected, it's a witness in both buildings. Neither gives a warning.
7. The symptom `no heat` prints just as `no_heat` does, but is never grouped, and there's no warning.
8. An elevator with `"apartments": "all"` costs its building the whole layout, with a warning,
   though systems of other kinds are said to be ignored.
9. A result that was mended in 2020, with a `failure` such as `electrical`, gives a warning and exit
   code 1 whenever it's fetched, though results that were over before `--since` are said to give none.
10. A `next` that's a number, such as 2, gives exit code 3 and no list. README.md doesn't say that it
    has to be a string.

## 2027-01-08, of 615514c
The code hasn't changed since the review above, so I didn't repeat its cases. I ran the built program
against fake services, and found one small bug. I tried:
- 600 random buildings, each with its records shuffled, doubled, split among pages and written in
  other time zones. No visit changed. Listing the layout's systems in reverse changed the groups in
  two of them, and NOTES.md doesn't say what breaks an exact tie.
- Canceled requests that have a repair, results that age past `--since`, and mistyped years.
- Addresses with a path or a query, two tokens on one host, redirects, gzip, dropped connections,
  rate limits, a short outage, and hung calls among good ones.
- Fields of the wrong type, repeated keys, bad encodings, leap seconds and Unicode line breaks.
- Signals at each stage, a closed output and a slow reader. A cut list never got exit code 0 or 1.
- A tower of 1,000 apartments with 1,100 systems, 3,000 mixed requests and 500 results (2 s), an
  outage in 5,000 apartments (7 s), and 10,000 buildings with `--results` (21 s).

Building `b`, `--since` and the times are as above, and days are in 2026 unless they have a year.

### Bug 3: a repair is forgotten once its request is canceled, so a return isn't pointed out
**Input.** P1 (3A, `damp_ceiling`, reported November 20) is repaired on November 25. The damp comes
back, and the desk both reopens P1 and logs R1 (3A, `damp_ceiling`, December 1). It then cancels P1
as a duplicate. So it sends R1 as `open`, and P1 as `canceled` with a `repaired_at` of November 25.

**Right answer.** The visit below, as when P1 is `repaired`. R1 is also marked while P1 is `open`.
The owner has settled that a `repaired_at` is always a repair that was made, and rule 6 says that a
complaint which comes back after a repair is pointed out. README.md calls it proved that a request
is marked exactly when its apartment had the same trouble repaired at or before the report. The code
leaves canceled records out on purpose, but no ticket, README.md or NOTES.md makes that exception.

    ROUTINE: b, single visit
      Rule out a leak in stack, at 4A, then 5A, then 6A
      - R1: damp ceiling in 3A, reported 2026-12-01, routine
        CAME BACK after the repair of P1 on 2026-11-25

**What it did.** It printed no `Rule out` line and no CAME BACK mark, with no warning and exit code 0.

### For the owner to decide
I saw each of these. They follow the written rules, or a fair reading of them, but could hurt a user.

11. A neighbor's finished repair can take the nearest places off the list. 2A and 1A report damp
    ceilings on December 20 and 21, and get `at 3A, then 4A, then 5A, then 6A`. Add a leaking pipe
    in 6A that was repaired on November 30, and the only place to look is 6A.
12. Results expire while their requests are still open. 3A and 2A report damp on October 1 and 2,
    and the leak is mended on the 6th, so they get `Make good after`. With the default `--since`,
    90 days later they get `Look for a leak in stack, at 4A, then 5A, then 6A`, and no `Mended on`
    line. A stack that was clear on the 5th is named again too. The ticket asked for old results to
    be ignored, but also for rule 10, which has no such exception.
13. A busy layout service costs layouts long before `--wait` is up, though each has a warning. Of
    100 buildings, 21 got none at 5 calls a second with `Retry-After: 1`, in a run of 15 s. At 10 a
    second without that header, 70 got none. Two seconds of 503s cost 64, in a run of 2 s.
14. Layouts are asked for in the desk's order, and not by urgency. With `--wait 20s` and eight
    routine buildings whose calls hang, a ninth with an emergency is never asked for. Its warning
    says that the service took too long.
15. Bug 2's two visits also come from an ordinary repair between two pages, which rule 9 doesn't
    cover. R1 (3A, December 1) is `open` on page 1, and repaired on 2027-01-07 on page 2. It's
    visited alone, while the inspection of R2 (2A, 2027-01-05) cites its repair.
16. If a request is `repaired` on page 1 and reopened on page 2, its one repair looks like two. A
    later call says `CAME BACK after the repair of R1 on 2026-12-05, and of R1 on 2026-12-05`.
17. A mistyped year gives no warning, though it does in a result. 3A's no heat of October 2, with a
    `repaired_at` in 2062, is a witness for 2A's call on 2027-01-05. `--since 2027-10-01` is
    accepted, and removes every CAME BACK mark.
18. One Latin-1 byte in one record gives exit code 3 and no list, even in a field that's ignored.
    The message doesn't say which record it's in.
