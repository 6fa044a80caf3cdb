# Reviews

## 2027-01-07, at 5246f6f
One bug was found. Below, Ann is samples/ann-with-rates.json, and dates are in 2027.

### What was tried
- A separate day-by-day model, on 3,000 generated records: `days`, 6,000 outlooks, and 18,000 pay runs
  in series, with and without trust, and with the record corrected between runs. They had month-end and
  leap-day hires, overlaps, partial returns, zero limits and odd pennies. Every answer agreed.
- Odd files: repeated, misspelled and null fields, fractions, bad dates, the largest integers, a byte
  order mark, CRLF, and files that were cut short, empty or swapped. Each was read rightly or refused.
  Full and closed output exit with 3.
- The largest inputs in test/largest.sh, shuffled entries, 9,000 identical entries, and an absence that
  ends in 9999. Fifty-year records take a second at most.
- README.md's library example from another project, and each gap that README.md or NOTES.md names.

### Bug: after a change of policy, a run that pays on trust takes back money that was never paid
The employer gives people longer to send a certificate. `pay_on_trust` is true throughout, the record
doesn't change, `--previous` is given, and the last run awaited nothing.

    ann=samples/ann-with-rates.json
    tmp/main pay samples/policy-on-trust.json $ann 2027-03-01 2027-03-31
    sed 's/limit_days": 5/limit_days": 14/' samples/policy-on-trust.json > tmp/longer.json
    tmp/main pay tmp/longer.json $ann 2027-04-01 2027-04-30 --previous $ann

March's run has `2027-03-19 fri  withheld  0.00`, and nothing on trust.

**The right answer** for April is a total of 0.00, as it is with the old policy, or else a refusal.
Nothing was paid for the 19th, and README.md says that "a change of policy adjusts no earlier day". Its
only warning, like the open question in NOTES.md, is about changing `pay_on_trust` itself.

**The program** exits with 0, and prints this, with a total of -60.00. `pay_run` gives the same.

    Earlier days
    2027-03-19 fri  was on trust, now withheld  -60.00

Ann has then had 450.05. One run over both months gives 510.05 by the old policy, and 610.06 by the new.

Two more cases of it:
- Run 03-01 to 03-21, which pays 60.00 on trust for the 19th. Raise the first band's `full_days` to 10,
  and run 03-22 to 03-31. It takes back 120.00 for that day, where 60.00 was paid.
- Run March with the limit at 14, which pays 60.00 on trust for the 19th, and April with it at 5. No
  certificate comes, but April's total is 0.00, so the 60.00 is never taken back.

### Gaps for the owner to decide
README.md or NOTES.md gives each of these rules, but each can cost somebody money with no warning.
1. **Leaving out `--previous`.** If Ann's sickness is entered only after the run to 03-18, the run from
   03-19 to 03-31 should pay 510.05. With trust and no `--previous`, it pays -100.01. Should `--previous`
   be required, at least with trust?
2. **Changing `pay_on_trust` while days are awaited.** Do it after Ann's run to 03-18. Turning it on
   leaves her 210.02 short, and turning it off overpays her by that, until it's corrected by hand.
3. **A new working week rewrites the past.** If Ann moves to Monday to Wednesday in June, and `works`
   is edited, June's run reprices her March and pays -90.02. A record can't say when a week changed, and
   README.md doesn't warn of it.
4. **Nothing checks that a run follows the last.** After Ann's run to 03-09, one from 03-11 loses the
   10th, and one from 03-09 pays the 9th twice. Given Ann's record as `--previous`, an April run for
   somebody with another date of hire and no sickness pays -510.05.
5. **An absence that runs into a partial return loses days.** With an absence from 03-01 to 03-12, and
   a return on Mondays to Wednesdays from 03-08, the 8th to the 10th get no pay level. That's wrong if
   the return was planned and didn't happen.
6. **A day that's never paid still uses allowance.** Ann was paid 4 of her 5 full days in March, but
   her outlook for 06-01 has none left, although no certificate could still restore the fifth.
