# Reviews

## 2027-01-07, of 38c05d1

### Bugs, worst first

**1. A search misses runs that are within its tolerance, depending on the units they were entered
in.** It takes a small difference of large readings, as in a pressure coefficient at low speed.
Define the fields `p`, `p0` and `q` in `Pa`, and enter these runs:

| Run | Facility | `p` | `p0` | `q` | `(p-p0)/q`, exactly |
|-|-|-|-|-|-|
| a | north | 14.6961 psi | 14.696 psi | 0.001 psi | 0.1 |
| b | north | 101326 Pa | 101325 Pa | 10 Pa | 0.1 |
| same | south | 101326 Pa | 101325 Pa | 10 Pa | 0.1 |
| edge | south | 101325.95 Pa | 101325 Pa | 10 Pa | 0.095 |

Then post `{"run":ID,"groups":["(p-p0)/q"],"tolerance":T}` to `/search`, from a and from b.

- The right answer is the same from both: "same" at a tolerance of 0, and "same" and "edge" at 0.05.
  Rule 6 says "whatever units they were entered in", and the exact deviations are 0 and 0.05.
- From b, that's what the program gives. From a, it finds nothing at 0, and only "same" at 0.05,
  with a deviation of 1e-9. Nothing says that a run was left out. `POST /match` from a, with the
  same expression and a tolerance of 0.05, finds both, at distances of 0 and 1.

**2. A name that NOTES.md rules out can join. It does no harm that I could find.** `POST /join` with
the name `@x@y` should get 400 `bad_name`, since "any name with an @ after its first character"
counts as an email address. It got 200. That person can be appointed, given a password and dismissed.

### For the owner to decide

I saw each of these in the built server. The first four are gaps that NOTES.md or README.md names.

- **A lead can take over an account, and keep it.** nora appointed pat, who had no role, set pat's
  password, logged in as pat and dismissed pat. The administrator later made pat a lead at south, and
  dismissed nora. With pat's token, she then set the password of sam, south's lead, which locked him
  out. In another try, she was dismissed after setting tom's password, and entered a run as `tom`.
  She can also lock out another facility's researcher, by appointing them first.
- **Some differences are still accepted as temperatures.** With `air` at 20 degC, `wall` at 30 degC
  and `rise` at 5 delta_K, the formula `-air + rise + wall` in `degC` shows -258.15, for a difference
  of 15. `2*wall - 2*air` shows -253.15, and 5 delta_K/m times 2 m shows -263.15. The other way
  round, `air + speed^2/(2*cp)` is accepted in `delta_K`. In test/earlier_data, `spread` still shows
  -272.65 degC for a difference of 0.5.
- **Angles can still be wrong without warning.** A formula `omega` in `Hz` shows 314 for 314 rad/s.
  The run in test/earlier_data still shows its 50 Hz as 50 rad/s.
- **One facility can use up everyone's memory, well within its quota.** With `STET_MEMORY=1G`, it
  took 6,025 runs of 500 readings to get 507. At 400 MB, about 2,200 did, and south's runs got 507 too.
- **On a small server that's nearly full, nobody can set someone else's password.** With
  `STET_MEMORY=400M` or `256M`, filled as above, the PUT got 503 for a lead and for the
  administrator, even after a restart. The old password and sessions still worked, and so did
  `POST /password` and dismissing someone. At 512M and 1G, the PUT worked.
- **A read that's under way can outlast a change of password by about 3 seconds.** I sent the headers
  of a `POST /match` with tom's token, changed his password, entered a run, and then sent the body.
  Up to 2.5 s later, the reply had that run. From 3 s on, it was 503. Writes held that way got 401.

### What else I tried, and found no bug in

- Passwords: strangers, 33 odd names, passwords at the limits, malformed bodies, repeated
  idempotency keys, logins that race a change, a kill and a restart, and a data file cut by 40 bytes.
- About 75 odd formulas, and readings at the ends of a float's range.
- 4,000 drawn conversions and 500 drawn requests for combinations, against exact fractions.
- Deleting a unit while a run is entered in it, 100 times, and one run sent six times at once.
- Three full facilities, with 300,000 runs. A usual search took 0.2 s, and the longest allowed search
  and match took 5 s and 7 s.

## 2027-01-07, a second review, of f756f6d

The code is the same as in the review above, whose findings aren't repeated here.

### Bugs, worst first

**1. A difference that an earlier release saved in degC has no value when it's negative, so searches
and matches that name it miss runs.** On a build of d9e90e7, define the fields `air` and `wall` in
`degC`, and the formula `gap` as `-air + wall` in `degC`. Enter "warm" at north, with air 20 and wall
30, and "cold" at south, with air 20 and wall 10. Then start today's program on that data.

| Request | The right answer | What it did |
|-|-|-|
| `/match` on `gap` in `delta_K`, with a target of -10, within 1 | finds "cold" | finds nothing |
| `/search` from "warm", by `abs(gap)/air` | finds "cold" | finds nothing |
| A new formula `air + gap` in `degC`, for "cold" | 10 | `undefined` |
| A new formula `gap`, which is accepted in `delta_K`, for "cold" | -10 | `undefined` |

NOTES.md says that such a formula "is a difference to whatever names it", and a difference may be
negative. The match and the search count "cold" as `not_comparable`, and both find it if
`-air + wall` is written in place of `gap`. For "warm", the two new formulas are right.

**2. In a wide window, the order of tied matches depends on their units.** It's minor, and the same
runs are found. Define `p`, `p0` and `q` in `Pa`. Enter "first" with 14.6961, 14.696 and 0.001 psi,
and then "second" with 101326, 101325 and 10 Pa. Match on `(p-p0)/q`, with a target of 0.08, within
0.05.

- Both values are exactly 0.1, so both distances are 0.4, and the older run should come first.
  NOTES.md lets noise change that only in a window of under about a millionth of its target.
- The program puts "second" first, and gives "first" a distance of 0.400000002.

### For the owner to decide

I saw each of these in the built server. The first three follow from rules in NOTES.md.

- **A combination that the service suggests may be one that it can't search by.** With `mu` in
  `Pa*s`, `air` in `K` and `c` in `Pa*s/K^0.77`, as in a power law for viscosity, it suggests
  `air^77*c^100/mu^100`. For a run with 1.8e-5, 290 and 2.29e-7, that's 1.15, but a search or a match
  gets 422 `no_value`, since a step leaves a float's range. Where that happens only in the other run,
  the search misses it. By the suggested `k^100/(rho^100*v^127*L^73)`, a run at 100 m/s didn't find
  one at 300 m/s that was 0.08% away, and counted it as `not_comparable`.
- **Whole exponents also tighten a tolerance, and nothing says so.** With `c` in `Pa*s/K^0.76`, it
  suggests `air^19*c^25/mu^25`. At the usual 5%, that leaves out a run whose `mu` is 1% higher.
- **Two ordinary formulas can't be used as a physicist would expect.** `1 - exp(-t/tau)`, with `tau`
  at 50 ms, is 1 for a `t` of 30 s and `undefined` for 60 s, so a match for 1 misses that run. The
  mean temperature `(wall-air)/ln(wall/air)` is refused in `K`, and shows as 299.9 `delta_K`.
- **A name can look just like someone else's.** Beside nora, a stranger joined as `nora` with a
  Cyrillic last letter (U+0430). Once a lead had appointed that account, its run had that name as
  `entered_by`.
- **After a crash, a data file that's cut short opens without its last runs.** I killed the server,
  and cut state.1 at the 51st of 100 runs. It started with 50, and its log spoke only of an incomplete
  line. After a clean stop, it refuses to start on the same cut, and says how many writes are gone.

### What else I tried, and found no bug in

- Storage: a second server on the same folder, a flipped bit, emptied and missing files, and a limit
  on file size. With 25 kills among 12,000 runs, which 8 callers retried under idempotency keys, each
  run was saved just once.
- Idempotency keys: another body, another caller, a restart, a demotion and a deleted run.
- Pages: runs deleted and added between pages, odd `from` and `skip`, and runs of 500 readings.
- Input: repeated and misspelled JSON keys, odd numbers and labels, and 24 odd expressions.
- 1,283 drawn matches over 600 runs, against exact fractions, with small differences of pressures and
  temperatures in 13 units. 146 had the right runs in another order, which is how I found bug 2. One
  took in a run that was within its noise of the edge, as NOTES.md allows.
- Load: 24 long searches at once over 99,000 runs. All were answered, and meanwhile a write took
  0.01 s and a usual search under 1 s. Chains of 500 units and of 330 formulas took 0.05 s.
- A stranger who joins under `ADMIN_NAME` before it's first set doesn't become an administrator. That
  name then adds no administrator at all.
