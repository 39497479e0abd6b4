# Reviews

## 2027-01-07, of 38c05d1

### Bugs, worst first

**1. A search misses runs that are within its tolerance, depending on the units they were entered
in.** It takes a small difference of large readings, as in a pressure coefficient at low speed.
Define the fields `p`, `p0` and `q` in `Pa`, and enter these runs:

| Run | Facility | `p` | `p0` | `q` | `(p-p0)/q`, exactly |
|-|-|-|-|-|-|
| a | north | 14.6961 psi | 14.696 psi | 0.001 psi | 0.1 |
| b | north | 101326 Pa | 101325 Pa | 10 Pa | 0.1 |
| same | south | 101326 Pa | 101325 Pa | 10 Pa | 0.1 |
| edge | south | 101325.95 Pa | 101325 Pa | 10 Pa | 0.095 |

Then post `{"run":ID,"groups":["(p-p0)/q"],"tolerance":T}` to `/search`, from a and from b.

- The right answer is the same from both: "same" at a tolerance of 0, and "same" and "edge" at 0.05.
  Rule 6 says "whatever units they were entered in", and the exact deviations are 0 and 0.05.
- From b, that's what the program gives. From a, it finds nothing at 0, and only "same" at 0.05,
  with a deviation of 1e-9. Nothing says that a run was left out. `POST /match` from a, with the
  same expression and a tolerance of 0.05, finds both, at distances of 0 and 1.

**2. A name that NOTES.md rules out can join. It does no harm that I could find.** `POST /join` with
the name `@x@y` should get 400 `bad_name`, since "any name with an @ after its first character"
counts as an email address. It got 200. That person can be appointed, given a password and dismissed.

### For the owner to decide

I saw each of these in the built server. The first four are gaps that NOTES.md or README.md names.

- **A lead can take over an account, and keep it.** nora appointed pat, who had no role, set pat's
  password, logged in as pat and dismissed pat. The administrator later made pat a lead at south, and
  dismissed nora. With pat's token, she then set the password of sam, south's lead, which locked him
  out. In another try, she was dismissed after setting tom's password, and entered a run as `tom`.
  She can also lock out another facility's researcher, by appointing them first.
- **Some differences are still accepted as temperatures.** With `air` at 20 degC, `wall` at 30 degC
  and `rise` at 5 delta_K, the formula `-air + rise + wall` in `degC` shows -258.15, for a difference
  of 15. `2*wall - 2*air` shows -253.15, and 5 delta_K/m times 2 m shows -263.15. The other way
  round, `air + speed^2/(2*cp)` is accepted in `delta_K`. In test/earlier_data, `spread` still shows
  -272.65 degC for a difference of 0.5.
- **Angles can still be wrong without warning.** A formula `omega` in `Hz` shows 314 for 314 rad/s.
  The run in test/earlier_data still shows its 50 Hz as 50 rad/s.
- **One facility can use up everyone's memory, well within its quota.** With `STET_MEMORY=1G`, it
  took 6,025 runs of 500 readings to get 507. At 400 MB, about 2,200 did, and south's runs got 507 too.
- **On a small server that's nearly full, nobody can set someone else's password.** With
  `STET_MEMORY=400M` or `256M`, filled as above, the PUT got 503 for a lead and for the
  administrator, even after a restart. The old password and sessions still worked, and so did
  `POST /password` and dismissing someone. At 512M and 1G, the PUT worked.
- **A read that's under way can outlast a change of password by about 3 seconds.** I sent the headers
  of a `POST /match` with tom's token, changed his password, entered a run, and then sent the body.
  Up to 2.5 s later, the reply had that run. From 3 s on, it was 503. Writes held that way got 401.

### What else I tried, and found no bug in

- Passwords: strangers, 33 odd names, passwords at the limits, malformed bodies, repeated
  idempotency keys, logins that race a change, a kill and a restart, and a data file cut by 40 bytes.
- About 75 odd formulas, and readings at the ends of a float's range.
- 4,000 drawn conversions and 500 drawn requests for combinations, against exact fractions.
- Deleting a unit while a run is entered in it, 100 times, and one run sent six times at once.
- Three full facilities, with 300,000 runs. A usual search took 0.2 s, and the longest allowed search
  and match took 5 s and 7 s.
