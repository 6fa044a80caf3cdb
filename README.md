# Linked sick pay spells

A library, and a small command, for payroll clerks. It joins nearby absences into spells, labels each
missed working day with its pay level, says what's left for another absence, and prices each pay run.

    stet build
    tmp/main days samples/policy.json samples/ann.json
    tmp/main outlook samples/policy.json samples/ann.json 2027-03-29
    tmp/main pay samples/policy.json samples/ann-with-rates.json 2027-03-01 2027-03-31

`days` lists each spell, with its days and its allowance:

    Spell from 2027-03-01 to 2027-03-19

    2027-03-01 mon  waiting day
    2027-03-02 tue  waiting day
    2027-03-08 mon  waiting day
    2027-03-09 tue  full pay     self-certified
    2027-03-10 wed  full pay     self-certified
    2027-03-11 thu  full pay     self-certified
    2027-03-12 fri  full pay     self-certified
    2027-03-15 mon  withheld     certificate came too late (would be full pay)
    2027-03-16 tue  half pay     restored by a late certificate
    2027-03-17 wed  half pay     restored by a late certificate
    2027-03-19 fri  withheld     no certificate (would be half pay)

                                    Waiting  Full  Half
    Earned by 18 months of service              5     5
    Used earlier, since 2026-03-01              0     0
    At the start of the spell             3     5     5
    Left                                  0     0     2

A withheld day still uses allowance, so that a certificate can restore it without moving other days.
[NOTES.md](NOTES.md) has that and the other choices that an employer should check.

`outlook` shows the allowance left on a date, whether an absence from then would continue a spell, when
each level of pay would start, and when it would need a certificate. That's the first day whose pay
would be withheld, if the absence were full-time, went on without a break, and no further certificate
came. A certificate in the record counts even if it was received after the outlook's date. If no day
would be withheld, the last line is `No certificate needed`.

The command exits with 2 for bad input, 3 if its report or its help couldn't be written, and 141 if
the reader of a pipe went away.

## Pay runs
`pay POLICY EMPLOYEE FROM TO [--previous RECORD] [--previous-policy FILE]` prices the working days that
were missed from FROM to TO. TO is the cut-off, so a certificate that was received after it doesn't
count yet. A day is worth the rate on its own date at full pay, and half of that, rounded up to a
penny, at half pay.

Keep a copy of the record that each run used:

    $ tmp/main pay samples/policy.json samples/ann-with-rates.json 2027-03-01 2027-03-18
    Pay run from 2027-03-01 to 2027-03-18

    2027-03-01 mon  waiting day    0.00
    2027-03-02 tue  waiting day    0.00
    2027-03-08 mon  waiting day    0.00
    2027-03-09 tue  full pay     100.01
    2027-03-10 wed  full pay     100.01
    2027-03-11 thu  full pay     100.01
    2027-03-12 fri  full pay     100.01
    2027-03-15 mon  withheld       0.00
    2027-03-16 tue  withheld       0.00
    2027-03-17 wed  withheld       0.00

    Awaiting a certificate
    2027-03-15 mon  by 2027-03-20  100.01
    2027-03-16 tue  by 2027-03-21   50.01
    2027-03-17 wed  by 2027-03-22   60.00

    Full pay     4  400.04
    Half pay     0    0.00
    Not paid     6    0.00
    Adjustments  0    0.00
    Total           400.04
    $ cp samples/ann-with-rates.json tmp/last-run.json

Start the next run on the following day, and give it that copy. Ann's certificate came on the 21st,
which was in time for two of the three days:

    $ tmp/main pay samples/policy.json samples/ann-with-rates.json 2027-03-19 2027-03-21 \
        --previous tmp/last-run.json
    Pay run from 2027-03-19 to 2027-03-21

    2027-03-19 fri  withheld  0.00

    Earlier days
    2027-03-16 tue  was withheld, now half pay  50.01
    2027-03-17 wed  was withheld, now half pay  60.00

    Awaiting a certificate
    2027-03-19 fri  by 2027-03-24  60.00

    Full pay     0    0.00
    Half pay     0    0.00
    Not paid     1    0.00
    Adjustments  2  110.01
    Total           110.01

Each day before FROM is taken to have been paid as the previous record has it, at that record's rates,
with the certificates that were received before FROM. `Earlier days` has those whose level or worth now
differs, and the difference, which may be negative. `Awaiting a certificate` has the withheld days that
one could still restore, with the last date for that (9999-12-31 at most) and what each would be worth.
That list adds nothing to the total.

A run is refused for the first of these that applies:
1. TO is before FROM.
2. It needs `--previous`, and hasn't been given it. See "Paying on trust".
3. The policy has changed while a spell is open. See "Changing the policy".
4. Either record lacks a rate that it needs. The message names the earliest such date and its file. Old
   history needs no rates: a paid day before FROM is passed over if it has the same level in both
   records, and a rate in neither.

A pay run has these limits:
- The amounts are sick pay only. They leave out wages for the days that were worked, and deductions.
- Without `--previous`, the previous record is EMPLOYEE itself, so a late entry or a correction goes
  unnoticed. That includes a backdated rate, and a certificate that came before FROM but was entered
  after the last run.
- Without `--previous-policy`, a change of policy goes unnoticed. See "Changing the policy".

## Paying on trust
With `"pay_on_trust": true` in the policy, a day that's awaiting a certificate is paid now, at what it
would be worth. It's still listed as awaited, so that you can chase it. A day that no certificate could
still restore is withheld. The setting makes no difference to `days` or `outlook`.

    $ tmp/main pay samples/policy-on-trust.json samples/ann-with-rates.json 2027-03-01 2027-03-18
    Pay run from 2027-03-01 to 2027-03-18

    2027-03-01 mon  waiting day    0.00
    2027-03-02 tue  waiting day    0.00
    2027-03-08 mon  waiting day    0.00
    2027-03-09 tue  full pay     100.01
    2027-03-10 wed  full pay     100.01
    2027-03-11 thu  full pay     100.01
    2027-03-12 fri  full pay     100.01
    2027-03-15 mon  on trust     100.01
    2027-03-16 tue  on trust      50.01
    2027-03-17 wed  on trust      60.00

    Awaiting a certificate
    2027-03-15 mon  by 2027-03-20  100.01
    2027-03-16 tue  by 2027-03-21   50.01
    2027-03-17 wed  by 2027-03-22   60.00

    Full pay     4  400.04
    Half pay     0    0.00
    On trust     3  210.02
    Not paid     3    0.00
    Adjustments  0    0.00
    Total           610.06
    $ cp samples/ann-with-rates.json tmp/last-run.json

`On trust` counts the run's own days, which are in no other subtotal. Later runs settle them. A
certificate that comes in time adds nothing, since its day has been paid. **Without one, the run that
reaches the day's last date takes the money back,** even if that makes its total negative:

    $ tmp/main pay samples/policy-on-trust.json samples/ann-with-rates.json 2027-03-19 2027-03-21 \
        --previous tmp/last-run.json
    Pay run from 2027-03-19 to 2027-03-21

    2027-03-19 fri  on trust  60.00

    Earlier days
    2027-03-15 mon  was on trust, now withheld  -100.01
    2027-03-16 tue  was on trust, now half pay     0.00
    2027-03-17 wed  was on trust, now half pay     0.00

    Awaiting a certificate
    2027-03-19 fri  by 2027-03-24  60.00

    Full pay     0     0.00
    Half pay     0     0.00
    On trust     1    60.00
    Not paid     0     0.00
    Adjustments  3  -100.01
    Total            -40.01

If the last run paid on trust, a run takes every day that the previous record awaited on the day before
FROM to have been paid so, and needs its rate in that record. An absence that was entered late was
never paid, and only the previous record shows that. So **if either policy pays on trust, and EMPLOYEE
has a missed working day before FROM, a run without `--previous` is refused.**

## Changing the policy
Keep a copy of the policy that each employee's last run used, and give it to the next run as
`--previous-policy`. If you leave that out, the last run is taken to have used POLICY.

**`pay_on_trust` can change between any two runs.** Days before FROM were paid on trust only if the
previous policy says so, and `Earlier days` adjusts them to today's setting. Turning it on pays the
days that are still awaited, and turning it off takes them back until their certificate comes. So that
list may mention trust once it's off. The `On trust` subtotal goes by POLICY. Here it's turned off
after Ann's run to the 18th, which paid 610.06:

    $ tmp/main pay samples/policy.json samples/ann-with-rates.json 2027-03-19 2027-03-31 \
        --previous tmp/last-run.json --previous-policy samples/policy-on-trust.json
    Pay run from 2027-03-19 to 2027-03-31

    2027-03-19 fri  withheld  0.00

    Earlier days
    2027-03-15 mon  was on trust, now withheld  -100.01
    2027-03-16 tue  was on trust, now half pay     0.00
    2027-03-17 wed  was on trust, now half pay     0.00

    Full pay     0     0.00
    Half pay     0     0.00
    Not paid     1     0.00
    Adjustments  3  -100.01
    Total           -100.01

**Any other change has to wait until the employee has no open spell.** A spell is open if one of its
days awaited a certificate on the day before FROM, or if an absence from FROM would continue it. That's
checked under both policies and in both records. The order of bands is no change, and nor is leaving
out a false `pay_on_trust`. So, for each employee:
1. Run with the new policy as POLICY, and the old one as `--previous-policy`.
2. If a spell is open, the run is refused, and the message gives the first date of the earliest. Run it
   again with the old policy as POLICY, and try the new one next time. Until then, use the old one for
   `days` and `outlook` too. A change of `pay_on_trust` needn't wait: make it in a copy of the old one.
3. Otherwise the run goes ahead, and the change adjusts no earlier day. From then on, the new policy is
   the previous one too.

A policy has no dates, so there are limits:
- **Without `--previous-policy`, a change goes unnoticed.** It can then pay days twice, take back money
  that was never paid, or alter a spell that's under way.
- After a change, the new policy is used for the whole record. It counts the allowance that earlier
  spells used, and prices any correction to their days, as if it had always applied. `days` shows those
  spells by it too, which may not be how they were paid.

## The two files
Both are JSON, and samples/ has examples. A policy needs all of these but the last:

| Field | Meaning |
|-|-|
| `waiting_days` | The unpaid working days at the start of a spell |
| `link_gap_days` | Absences are one spell if at most this many calendar days lie between them |
| `rolling_months` | How far back a new spell looks for allowance that was used |
| `self_certified_days` | The calendar days at the start of an absence that need no certificate |
| `certificate_limit_days` | The most calendar days after a missed day that its certificate may arrive |
| `bands` | `full_days` and `half_days`, in working days, from `from_months` of service |
| `pay_on_trust` | `true` to pay the days that await a certificate. It's `false` if it's left out |

An employee's record needs the first two of these. `from` and `to` are both included, so for somebody
who's still away, make `to` the last day that you know of.

| Field | Meaning |
|-|-|
| `hired` | The first day of service |
| `works` | The working week, from `mon` to `sun` |
| `absences` | `from` and `to` |
| `partial_returns` | `from`, `to`, and in `works`, the weekdays worked in that time |
| `certificates` | `from`, `to`, and the date that it was `received` |
| `daily_rates` | `from`, and a day's full pay in `pence` (0 to 100,000,000) until the next rate starts |

A record is refused if an absence starts on any date of a partial return, and covers a day of the
working week that any partial return says was worked. That could be a relapse, or one week of a long
illness. The message gives the first date of the earliest such absence. For a relapse, take its dates
out of every partial return, including the later steps of a phased one: end each before the relapse,
start it afterwards, split it in two, or remove it. Otherwise, take the worked days out of the absence.

That check has a limit. An absence that starts outside every partial return and runs into one is
accepted, and gives way to its worked days: they get no pay level, and there's no warning.

## The library
It works on plain values, and reads no file or clock. Add it to a Stet project with
`stet add FOLDER employer/sickpay`, where the scope `employer` is yours to choose.
[sickpay.stet](sickpay.stet) lists its types, and its main calls are `assess`, `outlook_on` and
`pay_run`:

```stet
import employer/sickpay { Employee, Policy, assess, outlook_on, pay_run }
import io
import json
import time { Date }

// Only `decode_strict` refuses all that the command does.
pub fn read_policy(file: Path) -> Policy { json.decode_strict<Policy>(io.read(file)) }
pub fn read_employee(file: Path) -> Employee { json.decode_strict<Employee>(io.read(file)) }

pub fn show(policy: Policy, employee: Employee, today: Date) {
  for spell in assess(policy, employee) {
    for day in spell.days { Console.print("{day.date} {day.level}") }
  }

  Console.print("{outlook_on(policy, employee, today).left.full_days} days of full pay are left")
}

pub fn pence_to_pay(policy: Policy, employee: Employee, from: Date, to: Date, previous: Employee) -> Int {
  pay_run(policy, employee, from, to, previous).total_pence
}
```

**Read both files with `json.decode_strict`,** as above, and list them under `may read` in your
package.stet. `json.decode`, `json.try_decode` and the `decode` methods of parsed JSON skip a name that
they don't know, and so does `decode_strict` with `ignores_unknown_names`. With those, a record that has
`"certificate"` for `"certificates"` is read as having none, and is underpaid with no warning. A
misspelled `pay_on_trust` is read as false.

A `PayRun` has all of the report's lists and totals, in pence. A refusal is a `PayRefusal`, which has
the date and the record if a rate is missing.

`pay_run` takes the last run to have used the same policy. If that can change, call
`pay_run_with_previous_policy(policy, employee, from, to, previous, previous_policy)`, as the command
does. It can also fail with an `OpenSpell`, whose `began` is the date in the command's message.

Both calls always take a previous record, and can't tell whether it's the real one. If either policy
pays on trust and `has_missed_before(employee, from)`, don't pass `employee` in its place.

A day that's paid on trust keeps the level `uncertified`, and has `is_on_trust` set. An `Adjustment`
has that and `was_on_trust`. A run's `on_trust` subtotal is none unless the policy pays on trust.

An `Employee` can't hold values that the command refuses, such as a possible relapse: decoding them
fails, and building them panics. To find a possible relapse and its date beforehand, call
`first_possible_relapse`.

Time grows with the square of a record's entries. Fifty years with 9,000 absences and as many
certificates take about half a second, and a pay run takes twice as long as `assess`. One that
checks for open spells takes about six times as long.

## What's proved and what's tested
These are proved of `assess`, for every policy and record. A day is *due* the pay that the allowance
has for it, and it uses that allowance even if its pay is withheld.
- Every missed working day is listed once, with one pay level, and no other day is listed. A day is
  missed if it's in the working week, an absence or a partial return covers it, and no partial return
  says that it was worked.
- If an absence starts during a partial return, every working day in it is listed. That rests on the
  refusal above, which is checked whenever an `Employee` is read or built.
- Every absence is in a spell. Absences that are near enough share a spell, and an absence joins one
  only by being near an earlier absence. Two are near if at most `link_gap_days` lie between them, or
  if no working day does. A partial return counts as an absence here.
- A spell's first missed days are its waiting days, and there are never more than the policy says.
- A spell begins with the allowance for the service on its first day, less what earlier spells used
  in the window, which starts `rolling_months` calendar months before. Its days are due all of that
  full pay, then all of that half pay, and then nothing. What's used and what's left add up to what
  it began with.
- The rolling window that ends on a full-pay day holds no more full-pay days than the employee's
  service had earned when that day's spell began. The same goes for half pay.
- A day that's due pay gets it exactly when it's self-certified, or a certificate covers it and came
  within the limit. It's self-certified exactly when it's in the first `self_certified_days` of
  sickness that no return to work has broken.
- A day's `evidence` is true: the day was self-certified, or else a certificate for it came by that
  day, came later but within the limit, came only after the limit, or never came.
- Adding a certificate restores the withheld days that it covers within the limit. It changes no other
  day's pay, and no spell's dates or allowance.
- A day's pay doesn't depend on later sickness, or on how the same sickness is split into entries,
  so long as the record is accepted.

These are proved of `outlook_on`, which refuses a date exactly when it's before the date of hire.
They hold as long as the policy, the working week and the record's past stay the same:
- Sickness on the outlook's date continues the spell that it names, or begins a new one if it says so.
  That spell began with the allowance shown, and has what's shown as left on that morning.
- The date of `Certificate needed` is the first day of a full-time absence that would be due full or
  half pay, isn't self-certified, and has no certificate in the record that came within the limit.
  It's never earlier than the outlook's own date.
- A full-time absence from the outlook's date stays in that spell, and each of its days is due the
  level shown for it. If no further certificate comes, the first day withheld is the date of
  `Certificate needed`. None is withheld if there's no such date, or if the absence ends before it.
  With further certificates, no earlier day is withheld either. An absence isn't full-time if a partial
  return says that one of its working days was worked.

These are proved of `pay_run`, and of `pay_run_with_previous_policy` unless it refuses an open spell.
A day's level is the one that `assess` gives it, with only the certificates that count, and its rate is
the last in that record to have started by then.
- Its days, its adjustments and its awaited days are exactly those that "Pay runs", "Paying on trust"
  and "Changing the policy" describe, with those amounts and deadlines, once each and in date order.
  The subtotals and the total add them up.
- A day is on trust only if the policy says so, and a certificate that came the day after the cut-off
  would restore it. It's paid just what it would then be worth. Each of the run's own days on trust is
  listed as awaited, for the same amount.
- It's refused exactly when TO is before FROM, or a record lacks a rate that's needed. It names the
  earliest such date, and a record that lacks the rate.
- No day is paid twice or lost. This is proved of the totals, however `pay_on_trust` changes between
  runs, if the rest of the policy doesn't: a series of runs pays as much as one run over the whole time
  on the latest record and policy, if none is refused. The series and the single run both have to start
  by the date of hire, or by the earliest one if it was corrected.
- Sickness, rates and certificate arrivals after the cut-off, in either record, change neither a run
  nor its refusal, so long as the records are accepted.

These are proved of a change to more than `pay_on_trust` and the order of bands:
- Unless TO is before FROM, the run is refused for an open spell exactly when there is one, under either
  policy and in either record. It names the earliest. No other run is refused for that.
- If the run goes ahead and the record stays the same, neither it nor any later run pays, adjusts or
  awaits a day of a spell that began before its FROM. Nor would one have done by the old policy.

A run doesn't know what was really paid before. It works that out again, from the previous record,
today's rules and the previous `pay_on_trust`. So its adjustments, and the total of a series, are proved
right only if each run starts the day after the last one ended, and is given the record and the policy
that it used. **Nothing checks those things.** After a change of rules, a correction to an earlier spell
is priced by the new ones, so it may not match what was paid.

It's proved that `first_possible_relapse` finds an absence exactly when one starts during a partial
return and covers a working day that was worked, and that it gives the earliest. `has_missed_before`
is proved true exactly when a working day was missed before its date.

It's also proved that all six calls always end, and never panic, short of running out of memory.

The proofs stop at those six functions, and rely on the claims of Stet's `time` module for the
calendar. The rules about two ledgers are the `pub proof fn`s in src/ledger.stet, src/outlook.stet,
src/payrun.stet and src/change.stet, and their lemmas are in src/proofs/.

These are checked at run time, as a file is read or a value is built: dates don't end before they
start, sickness isn't before the date of hire, no absence is a possible relapse, a week has a day in
it, a policy has no negative number, a rate is in range, and no two bands or rates start together.

These are only tested:
- The spells and their days agree with a separate model that goes a day at a time. That is
  tried on generated records of two kinds: a few crowded months, and careers of many years
  with windows of 12 to 48 months and phased returns of 4 to 26 weeks.
- Pay runs agree with a separate model, on generated series of runs whose record is corrected between
  them, and whose `pay_on_trust` changes. Over such a series each single day gets what one run would
  give it. Without trust, a certificate gets the next run to pay just the awaited days whose deadline it
  meets. With it, each day is ahead at every cut-off by just what's awaited for it.
- That the open spells agree with that model and with `outlook_on`, that nothing after the cut-off opens
  or closes one, and that the order of bands changes no run.
- That rates and `pay_on_trust` make no difference to `assess` or `outlook_on`.
- That taking a relapse's dates out of every partial return gives each of its working days a level.
- That another project can add the library and call it, and that the example above refuses a misspelled
  field in either file.
- The command: reading the files, refusing bad ones, refusing a run that needs `--previous`, what's
  printed, and the exit codes.
