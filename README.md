# Wind tunnel quantity tables

An aeronautics center's tunnels record similar things in different units and at different model
sizes. This HTTP service finds the runs that are comparable anyway.

Each tunnel is a facility. Its leads define units, measured fields and formulas, and the service
checks their dimensions. Its technicians enter runs in any compatible unit. Researchers ask which
combinations of fields are unitless, and search the other facilities for runs with similar values.

## Running it

The server runs until you stop it with Ctrl-C, so give it a terminal of its own:

    stet build
    ADMIN_NAME=admin ADMIN_PASSWORD='a long password' tmp/main

It listens on 127.0.0.1:8080 and keeps its data in the folder `data`. You can change those by setting
`HOST`, `PORT` and `DATA`.

## Finding a comparable run

Run these commands in a second terminal, against a server that has no data yet. They need curl 7.82
or later. Each reply is shown as a comment, where `…` stands for an id or for what's left out.

First log in, and add two tunnels. In this example, the administrator leads both.

```sh
URL=http://127.0.0.1:8080
TOKEN=$(curl -s $URL/login --json '{"name":"admin","password":"a long password"}' |
  sed 's/.*"token":"\([^"]*\)".*/\1/')
api() { curl -s -w '\n' -X "$1" "$URL$2" -H "Authorization: Bearer $TOKEN" --json "$3"; }

api POST /facilities '{"name":"north"}'
# {"name":"north","description":""}
api POST /facilities '{"name":"south"}'
# {"name":"south","description":""}
api PUT /facilities/north/people/admin '{"role":"lead"}'
# {"name":"admin","role":"lead"}
api PUT /facilities/south/people/admin '{"role":"lead"}'
# {"name":"admin","role":"lead"}
```

Then define a unit, three fields and a formula. A formula that adds unlike dimensions is refused.

```sh
api POST /facilities/north/units '{"name":"kt","factor":1852,"base":"m/h"}'
# {"name":"kt",…"dimension":{"length":"1","mass":"0","time":"-1","temperature":"0"},…}
api POST /facilities/north/fields '{"name":"speed","unit":"m/s"}'
# {"name":"speed",…}
api POST /facilities/north/fields '{"name":"chord","unit":"m"}'
# {"name":"chord",…}
api POST /facilities/north/fields '{"name":"nu","unit":"m^2/s"}'
# {"name":"nu",…}
api POST /facilities/north/formulas '{"name":"transit","expression":"chord/speed","unit":"ms"}'
# {"name":"transit",…"dimension":{"length":"0","mass":"0","time":"1","temperature":"0"},…}
api POST /facilities/north/formulas '{"name":"bad","expression":"2 * (speed + chord)"}'
# {"error":"unlike_dimensions",…"part":"speed + chord","start":5}
```

Enter a run at each tunnel, in different units, and keep the first one's id in `RUN`.

```sh
RUN=$(api POST /facilities/north/runs '{"label":"full size","readings":{
  "speed":{"value":50,"unit":"m/s"}, "chord":{"value":0.6,"unit":"m"},
  "nu":{"value":1.5e-5,"unit":"m^2/s"}}}' | cut -d'"' -f4)
api POST /facilities/south/runs '{"label":"half size","readings":{
  "speed":{"value":190,"unit":"kt"}, "chord":{"value":12,"unit":"in"},
  "nu":{"value":15,"unit":"mm^2/s"}}}'
# {"id":"…","facility":"south",…"values":{"speed":{"value":97.7444444444,"unit":"m/s"},…}}
api GET /runs/$RUN
# {"id":"…","facility":"north",…"transit":{"value":12,"unit":"ms"}},"undefined":[]}
```

Ask for a unitless combination, which here is the Reynolds number, and search by it. The half-size
run is 0.7% away.

```sh
api POST /groups '{"fields":["nu","speed","chord"]}'
# {"groups":[{"expression":"speed*chord/nu",…}],"unused":[]}
api POST /search '{"run":"'$RUN'","groups":["speed*chord/nu"],"tolerance":0.02}'
# {"reference":[2000000],"total":1,"not_comparable":0,"matches":[{"id":"…","facility":"south",
#   "label":"half size","values":[1986167.11111],"deviation":0.006916444}]}
```

A match needs no run to start from, and has a window for each quantity. This one finds the same run,
and shows its transit time.

```sh
api POST /match '{"conditions":[
  {"expression":"speed*chord/nu", "target":2e6, "tolerance":0.05},
  {"expression":"chord", "unit":"in", "target":12, "within":1}], "show":[{"expression":"transit"}]}'
# {"total":1,…"matches":[{"id":"…","facility":"south","label":"half size",
#   "distance":0.138328889,"values":[1986167.11111,12],"shown":[3.11833579629]}]}
```

## Routes

Bodies are JSON. Joining or logging in gives a `token`, which other requests send as a bearer token.
Anyone can join, but sees nothing until they have a role at a facility: `lead`, `technician` or
`researcher`. Any role reads all of the center's data, and allows changes only at its own facility.

| Route | Body (`?` is optional) | Who |
|-|-|-|
| `POST /join`, `POST /login` | `name`, `password` | anyone |
| `POST /logout` | | any account |
| `POST /password` | `old_password`, `password` | any account |
| `GET /healthz` | | anyone |
| `POST /facilities` | `name`, `description?` | administrator |
| `PUT`, `DELETE /facilities/:facility/people/:name` | `role`, for PUT | administrator, lead |
| `PUT /facilities/:facility/people/:name/password` | `password` | administrator, lead |
| `POST /facilities/:facility/units` | `name`, `base`, `factor?`, `offset?`, `description?` | lead |
| `POST /facilities/:facility/fields` | `name`, `unit`, `description?` | lead |
| `POST /facilities/:facility/formulas` | `name`, `expression`, `unit?`, `description?` | lead |
| `DELETE /units/:name`, `/fields/:name`, `/formulas/:name` | | lead, while nothing uses it |
| `POST /facilities/:facility/runs` | `label`, `readings` | lead, technician |
| `DELETE /runs/:id` | | lead, technician |
| `GET /facilities`, `/facilities/:facility/people`, `/runs/:id` | | any role |
| `GET /units`, `/fields`, `/formulas`, `/facilities/:facility/runs` | | any role |
| `POST /convert` | `value`, `from`, `to` | any role |
| `POST /groups` | `fields`, which may name formulas too | any role |
| `POST /search` | `run`, `groups`, `tolerance?` (0.05), `skip?`, `limit?` | any role |
| `POST /match` | `conditions`, `run?`, `facilities?`, `show?`, `skip?`, `limit?` | any role |

The lists of units, fields, formulas and runs come in pages. Pass `?limit=` (50, and at most 200),
and a page's `next` as `?from=`. A search or a match takes `skip` and `limit` in its body instead.

A write that's repeated with the same `Idempotency-Key` header is saved once. A unit or a formula
that makes no sense gets 422, with an `error` code, a `message`, and where there is one, the `part`
at fault and its `start`, counted from 0.

## Units and formulas

A **unit** is names joined by `*`, `/` and `^`, as in `J/(kg*K)` or `m^(1/2)`, and `1` is a pure
number. `GET /units` lists the standard names. In a new unit, x is `factor * x + offset` of `base`.

A **formula** has fields, earlier formulas, numbers, constants such as `287.05 [J/(kg*K)]`,
`+ - * / ^`, and `sqrt`, `abs`, `ln`, `exp`, `sin`, `cos` and `tan`. A quantity that has a dimension
needs an exact exponent, such as `2`, `0.5` or `(1/3)`. Exponents are sent as text, such as `"-3/2"`.

**Temperatures** are in `K`, `degC`, `degF` or `degR`, and their **differences** are in `delta_K`,
`delta_degC` and so on. Neither is accepted for the other, even between `K` and `delta_K`. One
temperature minus another is a difference, as is `-air + wall`, and adding two is refused. A formula
whose degrees all come from differences, such as `sqrt(rise^2 + drift^2)`, is a difference too.

If a formula's result could still be either, as with `p/(density*R)` or `air + speed^2/(2*cp)`, its
`unit` has to say which. **Nothing checks that choice,** and the wrong one shows wrong values.

**Angles** are in `rad` or `deg`, which have a power of angle of 1. Every other standard unit has 0,
a new unit has its base's, and in a compound unit they combine as exponents do. A conversion, or a
reading for a field, gets `angle_mixup` unless both units have the same power. So `Hz` isn't accepted
for `rad/s`, and `rpm` should be defined as 360 of `deg/min`.

An angle is still no dimension. Formulas, their `unit`, combinations and searches take it as a pure
number of radians, **and don't check it.** A formula `omega` in `Hz` shows 314 for 3000 rpm, and
`omega/(360 [deg])` shows 50.

## Searching

`POST /search` finds the other facilities' runs whose values for some unitless expressions are all
within a `tolerance` of those in `run`. A run's `deviation` is the largest of |value / reference - 1|
over the expressions. The closest runs come first, and then the oldest. Runs that have no value for
some expression are counted as `not_comparable`.

**The tolerance applies to a whole expression, so large exponents tighten it.** `POST /groups` may
suggest `air^77*c^100/mu^100`, and 5% of that is only about 0.05% of `mu`. To allow about 5% of `mu`,
search by `air^0.77*c/mu`.

## Matching runs

`POST /match` takes 1 to 32 **`conditions`,** and finds the runs that are inside all of them.

| In a condition | |
|-|-|
| `expression` | It can have any dimension. It and its unit are checked as a formula's are. |
| `unit?` | By default, a name on its own is in its own unit, and anything else is in SI units. For a field's name, it needs the field's power of angle. |
| `target?` | This is in that unit. By default, it's the value in `run`. |
| `within` | This is how far either side of the target to go, in that unit. For `degF`, that's in `delta_degF`. |
| or `tolerance` | This gives that as a share of the target's size. A temperature counts from absolute zero, and a target of 0 gets `zero_target`. |

It searches the runs of `facilities`. Without that, it searches the other facilities' if there's a
`run`, and otherwise everyone's. `run` itself is left out. **`show`** lists up to 32 extra columns,
each with an `expression` and a `unit?`. Those are checked as a condition's are, and a 422 names its
item, as `conditions[2]` or `show[0]`.

| In the reply | |
|-|-|
| `total`, `not_comparable` | How many runs match, and how many have no value for some condition |
| `conditions` | Each one's `unit`, `target` and `within`, how many runs are `inside` that one window, and how many have `no_value` |
| `columns` | Each one's `unit`, and as `reference` its value in `run`, or null |
| `matches` | Each one's `id`, `facility`, `label`, `distance`, `values` for the conditions, and `shown` for the columns, with null for no value |

A run's `distance` is the largest of |value - target| / within over the conditions, so it's 0 at the
targets and 1 at a window's edge. As in a search, the closest runs come first, and then the oldest.

## What's proved, and what's tested

`stet prove` checks the proofs, and `stet test --scripts` runs the tests.

The proofs are about calls that return, and trust the libraries, such as the store. Those about a
formula or a unit start from what the parser made of its text. Most are about the function that does
a job. That a route gives it the right inputs and sends on its answer is only tested, unless a line
below says more.

**Exponents**
- It's proved that adding, multiplying or dividing them gives the exact fraction or no answer, and
  never a rounded one. They're in lowest terms, so two dimensions count as alike just if each
  exponent has the same value.
- Reading an exponent from text and writing one are only tested, as is that only a large one is
  refused.

**Formulas**
- It's proved that an accepted formula has no sum or difference of unlike dimensions, however deep,
  and that its unit has the dimension that follows from its parts. If its first mistake is such a
  sum, the refusal quotes that sum, with the `start` that the parser gave it.
- It's proved that the check of dimensions passes every formula whose dimension can be worked out,
  unless some part of it adds two temperatures, as in `(air + wall)/2`, or takes one from a
  difference.
- Only tests cover the parser and its positions, a compound unit's dimension, a refusal's `error`
  code, that a formula which passes is then accepted, and its value. Drawn formulas are compared with
  a model, in src/formula_model.tests. Values at or beside 0 are compared with exact arithmetic in
  src/zeros.tests, and those with a step that a float can't hold in src/extremes.tests.

**Temperatures and differences**
- It's proved that a unit is a temperature only if it's a scale's name on its own. That scale's
  `delta_` unit is a difference in degrees of the same size. A new unit measures what its base does.
- It's proved that in a formula, a temperature stays one on its own, or plus or minus a difference.
  `wall - air` and `-air + wall` are differences, and `abs` changes neither kind.
- It's proved that a formula in degrees that's built only from differences, and from parts with no
  temperature in their dimension, is a difference, and is never accepted as a temperature. That
  doesn't cover one with a field in `delta_K/m`.
- Finding which of the formulas that it names are themselves built that way is only tested, as is
  that those may be negative even if an earlier release saved them as temperatures.
- It's proved that any other formula in degrees needs a `unit`. **Nothing checks that it's the right
  kind,** even where the temperatures cancel, as in `2*wall - 2*air` or `-air + rise + wall`.
- It's proved that a conversion, or a reading for a field, is accepted only if the two units have the
  same dimension, and one isn't a temperature while the other is a difference. On its way to SI units
  a temperature is shifted and then scaled. A difference is only scaled, both there and back.
- Only tests cover each unit's size and zero, that a value is converted from the unit it was given
  in, shifting a temperature back to show it, and rounding.

**Angles**
- It's proved that the functions that convert a value and make a new run accept a unit only if the
  power of angle that was worked out for it is that of the other unit, or of the field's.
- Only tests cover working out those powers, the refusal's `error` code, and that the routes accept
  units with the same power. Drawn units are tried on both routes, in src/angles.tests.

**Combinations**
- It's proved that in each one, length, mass, time and temperature all have an exponent of exactly
  zero. Each has a field of its own to a positive power, which is in no other, and every field that
  can cancel with those before it gets one. The reply's `exponents` are those of just these
  combinations.
- Only tests cover that `expression` has the same exponents, that they're in lowest terms, `unused`,
  and that small exponents are never refused as too large.

**Searches**
- It's proved that a search accepts only unitless expressions. It finds every run of another facility
  whose deviation, as worked out, is within the tolerance, and no other run, with the closest first.
- Only tests cover working out values and deviations, the order of ties, that no run is listed twice,
  and the reply's counts and pages. The server's replies are compared with exact arithmetic, in
  src/search_model.tests, as are the edges for small differences of large readings in
  src/search.tests.

**Matches**
- It's proved that a match finds every searched run whose distance is at most 1 for each window, and
  no other run, with the closest first. The reply has the page that was asked for. Two requests that
  differ only in `show`, and are both answered, have the same `total` and the same runs in the same
  order.
- It's proved that a condition's or a column's unit has the dimension of its expression, and is a
  temperature or a difference as that is, wherever that can be told. `within` is only scaled on its
  way to SI units, even on a temperature scale.
- Only tests cover working out values, targets and distances, and so that the units make no
  difference. The same goes for reading the request, default units, angles, the order of ties, that
  no run is listed twice, and the other counts. The server's replies are compared with exact
  arithmetic in src/search_model.tests, as are the edges of narrow windows in src/window.tests.

**Saved data**
- It's proved for every route, and also checked at each change, that only the right people add or
  remove a facility, a role, a definition or a run. No run or definition is edited, and a definition
  that's in use stays.
- It's proved that on a server that began empty, every reading fits its field, and everything that a
  run or a definition lists as used exists.
- It's proved of today's routes that this list has every name in the run or the definition, and that
  a run keeps each reading's number and unit as they were entered.
- The quotas are checked at each change, and aren't proved.
- It's only tested that valid requests are accepted, and that saved runs survive crashes and disk
  failures.

**Access**
- It's proved that the two functions through which routes read and change the center's data refuse
  someone who has no role and isn't an administrator. The refusal is the same, whatever is saved.
- Routes for accounts, such as `POST /join` and `POST /password`, can reach that data without those
  functions. They don't use it, but nothing proves that.
- Only tests cover signing in, replies to a repeated `Idempotency-Key`, and that the whole server
  tells someone with no role nothing. That test and the one of each role try every route, including
  new ones. Which account names are taken isn't hidden, since anyone can try to join.

**Passwords**
- It's proved that only an administrator or a facility's lead can set the password of someone who has
  a role there, and never their own. A lead can't set an administrator's, or that of anyone who has a
  role at a facility that the lead doesn't lead. The check of roles passes every other such request.
- That goes by everyone's roles at that moment. Whoever set a password can still use it after being
  dismissed, or after the person gains a role.
- Only tests cover finding a person by name, the order of refusals, checking and saving the new
  password, all of `POST /password`, and that the old password and sessions stop working.
  src/passwords.tests tries that last one with restarts, crashes, disk failures and requests that
  race.

test/run.stet sends the built server its largest requests, and test/upgrade.stet starts it on data
that an earlier release wrote.

## Memory, speed and crashes

Every run is also kept in memory, where **a reading takes about 300 bytes.** So a facility's 100,000
runs need about 150 MB with 5 readings each, and 15 GB with 500. Once memory is three quarters full,
every facility's new runs get 507. On a small server whose memory is nearly full, setting someone's
password can get 503.

`slow/full_facility.py tmp/main` fills a facility with 100,000 runs. A usual search or match of those
took under 0.1 s, and the longest allowed took about 2 s, or 5 s with powers at the limit.

After a crash, a data file that's been cut short opens without its last runs.

## Passwords

`PUT /facilities/:facility/people/:name/password` sets a new password for one of that facility's
people, and replies 204. A name that has no role there gets 404, and the caller's own gets 403.

A lead may do that only if they lead every facility where the person has a role, and the person isn't
an administrator. Otherwise they get 403 `not_allowed`, and an administrator has to set it.

**Whoever sets a password can log in with it,** so the person should then choose their own, though
nothing makes them. Whoever set it can keep that account, even after being dismissed and with roles
that it gains later, until someone else sets its password. A lead can still appoint anyone who has
no role, and then set their password.

`POST /password` changes the caller's own password, and replies as logging in does, with a new token.
A wrong `old_password` gets 403 `bad_password`.

Either way, the old password stops working at once, and all of that person's earlier sessions end. A
read whose headers came before the change can still be answered for about 3 seconds more.

As at joining, a new password gets 400 `bad_password` if it has under 8 characters or over 4,096
bytes, is a well-known one, or is the person's name. `ADMIN_PASSWORD` is only the administrator's
first password, so a restart doesn't bring it back.

## The fine points of floats

Values are 64-bit floats, which are kept in SI units to 15 digits and shown to 12.

In a formula, a search, a match or a column, only the **result** has to fit in a float: it's 0, or
from about 2.2e-308 to 1.8e308 in size. A **step** on the way can be from 1e-1000000000 to
1e1000000000, and a formula that's named counts as written out. So for a `t` of 1,200 times `tau`,
`exp(-t/tau)` is `undefined`, and `1 - exp(-t/tau)` is 1.

A float's last digits are **noise.** In a search or a match, a value that's within its noise of the
target is at 0. Otherwise, one that's within its noise of the edge is found, with the tolerance as
its deviation, or 1 as its distance. Other deviations and distances are rounded to nine places.

**Noise can still reach those last places,** however wide the tolerance or the window. So the order
of runs that are exactly tied can depend on their units, above all for a small difference of large
readings, such as `(p - p0)/q`.

NOTES.md has the rules that must always hold, and the smaller rules and limits that aren't given here.
