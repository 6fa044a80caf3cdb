# Reviews
The bugs below have since been dealt with, as have gaps 1, 2, 7 and 8. README.md says what holds today.

## 2027-01-07, at 5246f6f
One bug was found. Below, Ann is samples/ann-with-rates.json, and dates are in 2027.

### What was tried
- A separate day-by-day model, on 3,000 generated records: `days`, 6,000 outlooks, and 18,000 pay runs
  in series, with and without trust, and with the record corrected between runs. They had month-end and
  leap-day hires, overlaps, partial returns, zero limits and odd pennies. Every answer agreed.
- Odd files: repeated, misspelled and null fields, fractions, bad dates, the largest integers, a byte
  order mark, CRLF, and files that were cut short, empty or swapped. Each was read rightly or refused.
  Full and closed output exit with 3.
- The largest inputs in test/largest.sh, shuffled entries, 9,000 identical entries, and an absence that
  ends in 9999. Fifty-year records take a second at most.
- README.md's library example from another project, and each gap that README.md or NOTES.md names.

### Bug: after a change of policy, a run that pays on trust takes back money that was never paid
The employer gives people longer to send a certificate. `pay_on_trust` is true throughout, the record
doesn't change, `--previous` is given, and the last run awaited nothing.

    ann=samples/ann-with-rates.json
    tmp/main pay samples/policy-on-trust.json $ann 2027-03-01 2027-03-31
    sed 's/limit_days": 5/limit_days": 14/' samples/policy-on-trust.json > tmp/longer.json
    tmp/main pay tmp/longer.json $ann 2027-04-01 2027-04-30 --previous $ann

March's run has `2027-03-19 fri  withheld  0.00`, and nothing on trust.

**The right answer** for April is a total of 0.00, as it is with the old policy, or else a refusal.
Nothing was paid for the 19th, and README.md says that "a change of policy adjusts no earlier day". Its
only warning, like the open question in NOTES.md, is about changing `pay_on_trust` itself.

**The program** exits with 0, and prints this, with a total of -60.00. `pay_run` gives the same.

    Earlier days
    2027-03-19 fri  was on trust, now withheld  -60.00

Ann has then had 450.05. One run over both months gives 510.05 by the old policy, and 610.06 by the new.

Two more cases of it:
- Run 03-01 to 03-21, which pays 60.00 on trust for the 19th. Raise the first band's `full_days` to 10,
  and run 03-22 to 03-31. It takes back 120.00 for that day, where 60.00 was paid.
- Run March with the limit at 14, which pays 60.00 on trust for the 19th, and April with it at 5. No
  certificate comes, but April's total is 0.00, so the 60.00 is never taken back.

### Gaps for the owner to decide
README.md or NOTES.md gives each of these rules, but each can cost somebody money with no warning.
1. **Leaving out `--previous`.** If Ann's sickness is entered only after the run to 03-18, the run from
   03-19 to 03-31 should pay 510.05. With trust and no `--previous`, it pays -100.01. Should `--previous`
   be required, at least with trust?
2. **Changing `pay_on_trust` while days are awaited.** Do it after Ann's run to 03-18. Turning it on
   leaves her 210.02 short, and turning it off overpays her by that, until it's corrected by hand.
3. **A new working week rewrites the past.** If Ann moves to Monday to Wednesday in June, and `works`
   is edited, June's run reprices her March and pays -90.02. A record can't say when a week changed, and
   README.md doesn't warn of it.
4. **Nothing checks that a run follows the last.** After Ann's run to 03-09, one from 03-11 loses the
   10th, and one from 03-09 pays the 9th twice. Given Ann's record as `--previous`, an April run for
   somebody with another date of hire and no sickness pays -510.05.
5. **An absence that runs into a partial return loses days.** With an absence from 03-01 to 03-12, and
   a return on Mondays to Wednesdays from 03-08, the 8th to the 10th get no pay level. That's wrong if
   the return was planned and didn't happen.
6. **A day that's never paid still uses allowance.** Ann was paid 4 of her 5 full days in March, but
   her outlook for 06-01 has none left, although no certificate could still restore the fifth.

## 2027-01-07, a second review, at deb5f2d
Two bugs were found. The first is like the one above, which is still open, but it needs no trust. Ann
and the dates are as above. *Bob* was hired on 2020-01-06, and works Monday to Friday at 100.00 a day.
The policy is samples/policy.json, unless a change is given.

### What was tried
- Changing the policy between runs with trust off, and in the middle of a spell.
- README.md's correction by hand for a change of `pay_on_trust`, on 1,000 generated series of five
  runs, with 426 corrections. Every series added up.
- Links, pipes, a slow pipe, one pipe given twice, the program's own output, a record written out
  twice, UTF-16, odd file names, other ways to write a date, a weekday or an amount, and `--previous`
  empty, misspelled or misplaced. Each was read rightly or refused. Of two `--previous`, the last counts.
- From another project: saving a record and a policy as JSON and reading them back, decoding bad
  records, and editing an `Employee` into a relapse, which panics as building one does.
- Following the advice in the relapse refusal, public holidays, and a long record with an open end.

### Bug 1: without trust, a change of policy pays a day twice, or never
The employer cuts self-certification from 14 days to 7. The record doesn't change, the runs follow each
other, `--previous` is given, and the first run awaits nothing.

    ann=samples/ann-with-rates.json
    sed 's/self_certified_days": 7/self_certified_days": 14/' samples/policy.json > tmp/fortnight.json
    tmp/main pay tmp/fortnight.json $ann 2027-03-01 2027-03-18
    tmp/main pay samples/policy.json $ann 2027-03-19 2027-03-31 --previous $ann

The first run pays half pay for the 16th and the 17th, 50.01 and 60.00.

**The right answer** for the second is a total of 0.00, or else a refusal. Rule 9 in NOTES.md is that no
day is paid twice, and README.md says that "a change of policy adjusts no earlier day". Its proved
section does assume one policy, but the only harm that it names is with `pay_on_trust`.

**The program** exits with 0, and pays both days again, with a total of 110.01:

    Earlier days
    2027-03-16 tue  was withheld, now half pay  50.01
    2027-03-17 wed  was withheld, now half pay  60.00

With the two policies swapped, those days are lost. The first run awaits them, their certificate comes
in time, and both policies say that they're due, but the second run doesn't mention them. Ann gets
460.04 in all. One run gives 510.05 by the old policy, and 670.06 by the new.

### Bug 2: the library decodes a record that the command refuses, and underpays
Spell `"certificates"` as `"certificate"` in Ann's file. In another project, read it with
`json.decode<Employee>`, and give it to `pay_run` for 03-01 to 03-31.

**The right answer** is that decoding fails. README.md says "An `Employee` can't hold a record that the
command refuses: decoding one fails", and NOTES.md says that an unknown field is refused. The command
does refuse this file.

**The program** decodes it with no certificates, and `total_pence` is 40004, where her record should
give 51005. With `"absence"` for `"absences"` it's 0, and a policy with `"pay_on_trust"` misspelled is
read as false. Nothing tells a caller that only `json.decode_strict` refuses these.

### More gaps for the owner to decide
7. **The relapse refusal's advice can lead into gap 5.** Bob is off from 03-01 to 03-05, with a
   certificate on file for all of his sickness. His return has two steps: Mondays and Tuesdays from
   03-08 to 03-12, and Mondays to Wednesdays from 03-15 to 03-26. A relapse from 03-10 to 03-19 is
   refused, with "end the partial return before it". End the first step on 03-09, and the record is
   accepted, but the 15th to the 17th get no pay level. March pays 900.00, where 1200.00 is due.
8. **New bands change a spell that's under way.** SPEC.md says that a spell keeps the allowance it began
   with, but a policy has no dates. Bob is off from 03-15 to 04-30, with a certificate. If his band's
   `full_days` is cut from 20 to 10 after March's run, April pays 1000.00 in place of 1600.00, and `days`
   says that the spell began with 10. README.md doesn't say to keep the old policy for such a spell.
9. **A public holiday that's left out of an absence counts as a return to work.** Bob is off from 03-19
   to 04-05, with no certificate, and gets 200.00. If that's entered as two absences, without Good Friday
   and Easter Monday (03-26 and 03-29), self-certification starts again, and he gets 700.00.
10. **A certificate may be received any time before its days.** Mistype the year of Ann's `received` as
    2026, or 0027, and it's in time for the 15th. March pays 610.06 in place of 510.05.
11. **An absence that ends on 9999-12-31 makes every pay run slow.** README.md says to give the last
    known day, but accepts this. March's run takes 190 MB, and 1.4 s with 60 earlier absences and as many
    certificates, 8 s with 500, and 138 s with 9,000. If the absence ends on 03-31, the last of those
    gives the same report in 0.3 s.
