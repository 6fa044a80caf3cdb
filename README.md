# Linked sick pay spells

This program works out sick pay for payroll clerks. You give it the employer's policy and one
employee's record. It tells you what to pay for each working day that they missed, and what another
absence would get. It's a command, and also a library for other Stet programs.

Absences that are close together are joined into one *spell*. A spell starts with unpaid waiting
days, goes on to full pay and then half pay, and is unpaid once its allowance runs out. The
allowance depends on length of service, and recovers as old sickness leaves a rolling window. After
the first days of an absence, pay is *withheld* unless a certificate comes in time. A withheld day
still uses allowance, so that a certificate can restore it without moving other days.

Read [Limits](#limits) before you pay anybody. [NOTES.md](NOTES.md) has the finer rules, which an
employer should check.

## A month's pay run
Build the command with `stet build`, which writes tmp/main. Then do this for each employee, each
month:
1. Bring [their record](#the-two-files) up to date.
2. Run `pay POLICY EMPLOYEE FROM TO`, where FROM is the day after the last run ended. TO is the
   cut-off, so a certificate that was received after it doesn't count yet. If there was a last run,
   give the record that it used as `--previous`, and its policy as `--previous-policy`.
3. Pay the total, and chase the certificates that are awaited.
4. Keep a copy of the record and the policy for next month.

In this example, Ann's pay month ends on the 18th, and this is her first run. A day is worth the
rate on its own date at full pay, and half of that, rounded up to a penny, at half pay.

```console
$ tmp/main pay samples/policy.json samples/ann-with-rates.json 2027-02-19 2027-03-18
Pay run from 2027-02-19 to 2027-03-18

2027-03-01 mon  waiting day    0.00
2027-03-02 tue  waiting day    0.00
2027-03-08 mon  waiting day    0.00
2027-03-09 tue  full pay     100.01
2027-03-10 wed  full pay     100.01
2027-03-11 thu  full pay     100.01
2027-03-12 fri  full pay     100.01
2027-03-15 mon  withheld       0.00
2027-03-16 tue  withheld       0.00
2027-03-17 wed  withheld       0.00

Awaiting a certificate
2027-03-15 mon  by 2027-03-20  100.01
2027-03-16 tue  by 2027-03-21   50.01
2027-03-17 wed  by 2027-03-22   60.00

Full pay     4  400.04
Half pay     0    0.00
Not paid     6    0.00
Adjustments  0    0.00
Total           400.04
$ cp samples/ann-with-rates.json tmp/last-record.json
$ cp samples/policy.json tmp/last-policy.json
```

`Awaiting a certificate` lists the withheld days that one could still restore, with the last date
for that and what each would be worth. It adds nothing to the total. Ann's certificate came on the
21st, which was in time for two of the three days, so the next month's run pays them:

```console
$ tmp/main pay samples/policy.json samples/ann-with-rates.json 2027-03-19 2027-04-18 \
    --previous tmp/last-record.json --previous-policy tmp/last-policy.json
Pay run from 2027-03-19 to 2027-04-18

2027-03-19 fri  withheld  0.00

Earlier days
2027-03-16 tue  was withheld, now half pay  50.01
2027-03-17 wed  was withheld, now half pay  60.00

Full pay     0    0.00
Half pay     0    0.00
Not paid     1    0.00
Adjustments  2  110.01
Total           110.01
```

`Earlier days` lists the days before FROM whose level or worth has changed, or that have gone on or
off trust, with the difference, which may be negative. That's how a late entry or a correction is
settled too. Each of those days is taken to have been paid as the previous record has it, at that
record's rates, with the certificates that were received before FROM.

### When a run is refused
A run is refused for the first of these that applies:
1. TO is before FROM.
2. It has no `--previous`, either policy pays on trust, and a working day was missed before FROM. An
   absence that was entered late was never paid, and only the previous record shows that.
3. The policy has changed while a spell is open.
4. Either record lacks a rate that the run needs. The message names the earliest such date and its
   file.

The command exits with 2 for a refusal or other bad input, 3 if its report or its help couldn't be
written, and 141 if the reader of a pipe went away.

### Paying on trust
With `"pay_on_trust": true` in the policy, a day that's awaiting a certificate is paid now, at what
it would be worth. It's counted under `On trust` and in no other subtotal, and it's still listed as
awaited. A certificate that comes in time then adds nothing. **Without one, the run that reaches the
day's last date takes the money back,** even if that makes its total negative. Here are Ann's two
months on trust, with just the first one's totals and the second one's earlier days:

```console
$ tmp/main pay samples/policy-on-trust.json samples/ann-with-rates.json 2027-02-19 2027-03-18 | tail -n 6
Full pay     4  400.04
Half pay     0    0.00
On trust     3  210.02
Not paid     3    0.00
Adjustments  0    0.00
Total           610.06
$ tmp/main pay samples/policy-on-trust.json samples/ann-with-rates.json 2027-03-19 2027-04-18 \
    --previous tmp/last-record.json | grep was
2027-03-15 mon  was on trust, now withheld  -100.01
2027-03-16 tue  was on trust, now half pay     0.00
2027-03-17 wed  was on trust, now half pay     0.00
```

### Changing the policy
You can change `pay_on_trust` between any two runs. Turning it on pays the days that are still
awaited, and turning it off takes them back until their certificate comes.

**Any other change has to wait until the employee has no open spell.** A spell is open if one of its
days awaited a certificate on the day before FROM, or if an absence from FROM would continue it.
That's checked under both policies and in both records. So do this for each employee:
1. Run with the new policy as POLICY, and the old one as `--previous-policy`.
2. If a spell is open, the run is refused, and the message gives the first date of the earliest. Run
   it again with the old policy as POLICY, and try the new one next time. Until then, use the old
   one for `days` and `outlook` too. A change of `pay_on_trust` needn't wait, so make it in a copy
   of the old one.
3. Otherwise the run goes ahead, and the change adjusts no earlier day.

## Looking at spells
`days POLICY EMPLOYEE` lists each spell, with the reason for each day's pay and the allowance that's
left:

```console
$ tmp/main days samples/policy.json samples/ann.json | tail -n 11
2027-03-12 fri  full pay     self-certified
2027-03-15 mon  withheld     certificate came too late (would be full pay)
2027-03-16 tue  half pay     restored by a late certificate
2027-03-17 wed  half pay     restored by a late certificate
2027-03-19 fri  withheld     no certificate (would be half pay)

                                Waiting  Full  Half
Earned by 18 months of service              5     5
Used earlier, since 2026-03-01              0     0
At the start of the spell             3     5     5
Left                                  0     0     2
```

`outlook POLICY EMPLOYEE DATE` shows the allowance left on a date, and whether an absence from then
would continue a spell. It ends with when each level of pay would start, if the absence were
full-time and unbroken. `Certificate needed` gives the first day that would be withheld if no
further certificate came. In this example, Ann's pay would run out before she needed one:

```console
$ tmp/main outlook samples/policy.json samples/ann.json 2027-03-29 | tail -n 4
If it went on without a break:
Half pay            from 2027-03-29 mon
Unpaid              from 2027-03-31 wed
No certificate needed
```

## The two files
Both files are JSON, and samples/ has examples. A field that the command doesn't know is refused. A
policy needs all of these fields but the last:

| Field | Meaning |
|-|-|
| `waiting_days` | The unpaid working days at the start of a spell |
| `link_gap_days` | Absences are one spell if at most this many calendar days lie between them |
| `rolling_months` | How far back a new spell looks for allowance that was used |
| `self_certified_days` | The calendar days at the start of an absence that need no certificate |
| `certificate_limit_days` | The most calendar days after a missed day that its certificate may arrive |
| `bands` | `full_days` and `half_days`, in working days, from `from_months` of service |
| `pay_on_trust` | `true` to pay the days that await a certificate. It's `false` if it's left out |

An employee's record needs the first two of these. `from` and `to` are both included, so for
somebody who's still away, make `to` the last day that you know of.

| Field | Meaning |
|-|-|
| `hired` | The first day of service |
| `works` | The working week, from `mon` to `sun` |
| `absences` | `from` and `to` |
| `partial_returns` | `from`, `to`, and in `works`, the weekdays worked in that time |
| `certificates` | `from`, `to`, and the date that it was `received` |
| `daily_rates` | `from`, and a day's full pay in `pence` (0 to 100,000,000) until the next rate starts |

A record is refused if an absence starts on any date of a partial return, and covers a day of the
working week that any partial return says was worked. That could be a relapse, or one week of a long
illness. The message gives the first date of the earliest such absence. For a relapse, take its
dates out of every partial return, including the later steps of a phased one: end each before the
relapse, start it afterwards, split it in two, or remove it. Otherwise, take the worked days out of
the absence.

## Limits
The program gives no warning of any of these.

**A run doesn't know what was really paid.** It works that out again from the files that you give
it.
- Nothing checks that a run starts on the day after the last one ended. A gap loses days, and an
  overlap pays them twice.
- Nothing checks that `--previous` and `--previous-policy` are the files that the last run used, or
  even that `--previous` is the same person's record. Somebody else's is settled as if it were a
  correction.
- Without `--previous`, the last run is taken to have used EMPLOYEE, so a late entry or a correction
  goes unnoticed. That includes a backdated rate, and a certificate that came before FROM but was
  entered after the last run.
- Without `--previous-policy`, the last run is taken to have used POLICY, so a change goes
  unnoticed. It can then pay days twice, take back money that was never paid, or alter a spell
  that's under way.

**A policy and a working week have no dates.**
- After a change, the new policy is used for the whole record. It counts the allowance that earlier
  spells used, and prices any correction to their days, as if it had always applied. That, and what
  `days` shows for those spells, may not match how they were paid.
- Editing `works` reprices the past, as if the employee had always worked the new week.

**A record is taken at its word.**
- A public holiday is a working day, so leaving one out of an absence counts as a return to work.
  Self-certification then starts again, and days that would have been withheld are paid.
- A certificate is accepted however long before its days it was received, so a mistyped year in
  `received` goes unnoticed, and can make a late certificate count.
- An absence that starts outside every partial return and runs into one gives way to its worked
  days. They get no pay level, even if the return was only planned and didn't happen.

**The amounts are sick pay only.** They leave out wages for the days that were worked, and
deductions.

**Some records are slow.**
- An absence that ends far in the future, such as on 9999-12-31, makes pay runs slow, because every
  one of its days is worked out. With thousands of other entries, a run can take minutes.
- Time grows with the square of a record's entries. Fifty years with 9,000 absences and as many
  certificates take about half a second for `days`, and twice that for a pay run. A run that checks
  for open spells takes about six times as long as `days`.

## The library
The library works on plain values, and reads no file or clock. Add it to a Stet project with
`stet add FOLDER employer/sickpay`, where the scope `employer` is yours to choose.
[sickpay.stet](sickpay.stet) lists its types and its calls.

```stet
import employer/sickpay { Employee, Policy, assess, outlook_on, pay_run }
import io
import json
import time { Date }

// Only `decode_strict` refuses all that the command does.
pub fn read_policy(file: Path) -> Policy { json.decode_strict<Policy>(io.read(file)) }
pub fn read_employee(file: Path) -> Employee { json.decode_strict<Employee>(io.read(file)) }

pub fn show(policy: Policy, employee: Employee, today: Date) {
  for spell in assess(policy, employee) {
    for day in spell.days { Console.print("{day.date} {day.level}") }
  }

  Console.print("{outlook_on(policy, employee, today).left.full_days} days of full pay are left")
}

pub fn pence_to_pay(policy: Policy, employee: Employee, from: Date, to: Date, previous: Employee) -> Int {
  pay_run(policy, employee, from, to, previous).total_pence
}
```

**Read both files with `json.decode_strict`,** as above, and list them under `may read` in your
package.stet. `json.decode`, `json.try_decode` and the `decode` methods of parsed JSON skip a name
that they don't know, and so does `decode_strict` with `ignores_unknown_names`. With those, a
misspelled `certificates` or `pay_on_trust` is read as none or false, and somebody is underpaid with
no warning.

A `PayRun` has all of the report's lists and totals, in pence, and a refusal is a `PayRefusal`. A
day that's paid on trust keeps the level `uncertified`, and has `is_on_trust` set.

`pay_run` takes the last run to have used the same policy. If that can change, call
`pay_run_with_previous_policy`, as the command does, which can also fail with an `OpenSpell`.
Neither call can tell whether `previous` is the real previous record. If either policy pays on trust
and `has_missed_before(employee, from)`, don't pass `employee` in its place.

An `Employee` can't hold values that the command refuses, such as a possible relapse. Decoding them
fails, and building them panics, so call `first_possible_relapse` first.

## What's proved and what's tested
The proofs hold for every policy and record. They cover the library and not the command, and rely on
the claims of Stet's `time` module for the calendar. Below, a day is *due* the pay that the
allowance has for it, even if that pay is withheld.

### Proved of spells and their days (`assess`)
- Every missed working day is listed once, with one pay level, and no other day is listed. A day is
  missed if it's in the working week, an absence or a partial return covers it, and no partial
  return says that it was worked.
- If an absence starts during a partial return, every working day in it is listed. That rests on the
  refusal of a possible relapse, which is checked whenever an `Employee` is read or built.
- Every absence is in a spell. Absences that are near enough share a spell, and an absence joins one
  only by being near an earlier absence. Two are near if at most `link_gap_days` lie between them,
  or if no working day does. A partial return counts as an absence here.
- A spell's first missed days are its waiting days, and there are never more than the policy says.
- A spell begins with the allowance for the service on its first day, less what earlier spells used
  in the window, which starts `rolling_months` calendar months before. Its days are due all of that
  full pay, then all of that half pay, and then nothing. What's used and what's left add up to what
  it began with.
- The rolling window that ends on a full-pay day holds no more full-pay days than the employee's
  service had earned when that day's spell began. The same goes for half pay.
- A day that's due pay gets it exactly when it's self-certified, or a certificate covers it and came
  within the limit. It's self-certified exactly when it's in the first `self_certified_days` of
  sickness that no return to work has broken.
- A day's `evidence` is true: the day was self-certified, or else a certificate for it came by that
  day, came later but within the limit, came only after the limit, or never came.
- Adding a certificate restores the withheld days that it covers within the limit. It changes no
  other day's pay, and no spell's dates or allowance.
- A day's pay doesn't depend on later sickness, or on how the same sickness is split into entries,
  so long as the record is accepted.

### Proved of an outlook (`outlook_on`)
A date is refused exactly when it's before the date of hire. The rest holds as long as the policy,
the working week and the record's past stay the same.
- Sickness on the outlook's date continues the spell that it names, or begins a new one if it says
  so. That spell began with the allowance shown, and has what's shown as left on that morning.
- The date of `Certificate needed` is the first day of a full-time absence that would be due full or
  half pay, isn't self-certified, and has no certificate in the record that came within the limit.
  It's never earlier than the outlook's own date.
- A full-time absence from the outlook's date stays in that spell, and each of its days is due the
  level shown for it. If no further certificate comes, the first day withheld is the date of
  `Certificate needed`. None is withheld if there's no such date, or if the absence ends before it.
  With further certificates, no earlier day is withheld either. An absence isn't full-time if a
  partial return says that one of its working days was worked.

### Proved of pay runs (`pay_run` and `pay_run_with_previous_policy`)
These hold unless the run is refused for an open spell. A day's level is the one that `assess` gives
it, with only the certificates that count, and its rate is the last in that record to have started
by then.
- A run's days, its adjustments and its awaited days are exactly those that "A month's pay run" and
  NOTES.md describe, with those amounts and deadlines, once each and in date order. The subtotals
  and the total add them up.
- A day is on trust only if the policy says so, and a certificate that came the day after the
  cut-off would restore it. It's paid just what it would then be worth. Each of the run's own days
  on trust is listed as awaited, for the same amount.
- A run is refused exactly when TO is before FROM, or a record lacks a rate that's needed. It names
  the earliest such date, and a record that lacks the rate.
- No day is paid twice or lost, in that a series of runs pays as much in total as one run over the
  whole time on the latest record and policy. The record and `pay_on_trust` may change between runs,
  but the rest of the policy may not. Each run has to start the day after the last one ended and be
  given the files that it used, and none may be refused. The series and the single run both have to
  start by the date of hire, or by the earliest one if it was corrected.
- Sickness, rates and certificate arrivals after the cut-off, in either record, change neither a run
  nor its refusal, so long as the records are accepted.

### Proved of a change of policy
These are about a change to more than `pay_on_trust` and the order of bands.
- Unless TO is before FROM, the run is refused for an open spell exactly when there is one, under
  either policy and in either record. It names the earliest. No other run is refused for that.
- If the run goes ahead and the record stays the same, neither it nor any later run pays, adjusts or
  awaits a day of a spell that began before its FROM. Nor would one have done by the old policy.

### Proved of the other calls
- `first_possible_relapse` finds an absence exactly when one starts during a partial return and
  covers a working day that was worked, and it gives the earliest.
- `has_missed_before` is true exactly when a working day was missed before its date.
- These two and the four above always end, and never panic, short of running out of memory.

### Checked as a file is read or a value is built
Dates don't end before they start, sickness isn't before the date of hire, and no absence is a
possible relapse. A week has a day in it, a policy has no negative number, a rate is in range, and
no two bands or rates start together.

### Only tested
- The spells and their days agree with a separate model that goes a day at a time. That's tried on
  generated records of two kinds: a few crowded months, and careers of many years with windows of 12
  to 48 months and phased returns of 4 to 26 weeks.
- Pay runs agree with a separate model, on generated series of runs whose record is corrected
  between them, and whose `pay_on_trust` changes. Over such a series each single day gets what one
  run would give it. Without trust, a certificate gets the next run to pay just the awaited days
  whose deadline it meets. With it, each day is ahead at every cut-off by just what's awaited for
  it.
- The open spells agree with that model and with `outlook_on`, and nothing after the cut-off opens
  or closes one. The order of bands changes no run.
- Rates and `pay_on_trust` make no difference to `assess` or `outlook_on`.
- Taking a relapse's dates out of every partial return gives each of its working days a level.
- Another project can add the library and call it, and the code above refuses a misspelled field in
  either file.
- The command reads the files, refuses bad ones and a run that needs `--previous`, prints what the
  library worked out, and exits with the right code. The examples on this page run as shown.

To check all of this, run `stet prove --thorough` and then `stet test --thorough --scripts`.
[AGENTS.md](AGENTS.md) says where the code, the proofs and the tests are.
