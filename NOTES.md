# Notes

## Rules that always hold
1. Every working day that I miss gets exactly one pay level, and no other day gets one.
2. Absences that are close enough together are one spell, and others never are.
3. I serve waiting days once in a spell, at its start, however often I go back to work.
4. A spell keeps the allowance it began with, even past a service anniversary: what my service
   earned on its first day, less what I used in the rolling window before it. I get all of that,
   full pay first, and no more.
5. A late certificate restores only days that it covers, and only within the time limit. It changes
   no other day.
6. An absence gets what its outlook said, if my record shows no work during it. If no further
   certificate comes, the first day withheld is the one that the outlook named, and if it named
   none, no day is withheld.
7. If I enter an absence that starts during a partial return, either every working day in it gets a
   pay level or the record is refused.
8. No day is paid twice or lost, if pay runs follow each other without a gap from my date of hire,
   and each is given the record and the policy that the last one used. However my record and
   `pay_on_trust` change, their totals add up to that of one run over the whole time on the latest
   record and policy.
9. While my record stays the same, no change of policy but `pay_on_trust` alters the pay for a spell
   that began before it, if each run is given the record and the policy that the last one used.
10. Sickness, rates and certificate arrivals after a run's cut-off never change that run.
11. Neither my rates nor `pay_on_trust` make any difference to `days` or `outlook`.
12. A rate is never guessed. A run that needs one that a record lacks is refused.
13. A day is paid on trust only if the policy says so and a certificate could still restore it, and
    for just what it would then be worth. If the policy doesn't say so, a report mentions trust only
    for earlier days that the previous policy paid that way.

## Other rules
### Absences
- Absences may overlap and be in any order. In a record that's accepted, only the dates that they
  cover matter.
- Sickness on days off counts for linking, and can begin a spell. It serves no waiting day.
- The dates of a partial return count as sickness, with or without an absence around them, so it
  doesn't start self-certification again.
- A partial return is made of whole days, and a day with any work on it isn't missed. Where two
  overlap, a day was worked if either says so. Work outside the working week makes up for no missed
  day.
- An outlook ignores sickness on or after its date, but counts a certificate that was received after
  it.

### Allowance and certificates
- Waiting days need no certificate, and use no allowance.
- Full-pay and half-pay days drain and recover separately. A spell never starts with less than none,
  and somebody who hasn't reached the lowest band has none.
- Service is counted in whole months. If a month lacks the day of hire, as February lacks the 31st,
  that month of service is completed on the 1st of the next.
- The rolling window starts on the same day of the month, `rolling_months` earlier, or on that
  month's last day if it's too short. A day that was used on that date still counts.
- Where certificates overlap, the first to arrive counts.

### Pay runs
- A rate may start before the date of hire. A rate of 0 is a rate, and its days count as full or
  half pay.
- A run needs a rate for a day at full or half pay, and for an awaited day, even one before FROM. A
  day that was paid on trust needs its rate in the previous record. If both records lack a rate on
  the earliest such date, the refusal names EMPLOYEE's file.
- Old history needs no rates: a paid day before FROM is passed over if it has the same level in both
  records, and a rate in neither. One with a rate in only one of them is refused, not adjusted.
- No certificate can arrive after 9999-12-31, so no deadline is later, and a run with that cut-off
  awaits nothing.
- If the previous policy pays on trust, every day that the previous record awaited on the day before
  FROM is taken to have been paid on trust. The `On trust` subtotal has only the run's own days, and
  is there just when POLICY pays on trust.
- An earlier day that's newly on trust, as when an absence is entered late, is paid as an
  adjustment. One that stays on trust is adjusted only if its worth changes.
- With trust, any missed day before FROM calls for `--previous`, even a waiting day or one from
  years ago. Sickness on days off alone doesn't.
- Policies are compared as they're written. A change that couldn't affect this employee, such as to
  another band, is still refused while a spell is open. The order of bands is no change, and nor is
  leaving out a false `pay_on_trust`.
