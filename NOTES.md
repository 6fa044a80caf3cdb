# Notes

## Open questions
SPEC.md is silent on these, and each one changes what somebody is paid.

1. **Does a day that's unpaid for want of a certificate use up allowance?** Here it does: it holds
   its place, so that a certificate can restore it. Otherwise a late certificate would move the pay
   of days that it doesn't cover, and change the allowance that a later spell began with. The cost
   falls on an employee who never sends one, and loses those days until they leave the rolling window.
2. **Does allowance recover during a spell?** Here it doesn't, and nor does a service anniversary
   raise it, since "a spell keeps the allowance it began with". So somebody whose absences keep
   linking recovers nothing until they've been back for longer than the linking gap.
3. **What does the certificate time limit run from?** Here it runs from each missed day, so a very
   late certificate still restores the last days that it covers. It isn't void as a whole.
4. **Can a partial return be part of a day?** Here it can't. It names the weekdays that were worked,
   and a day with any work on it isn't a missed day.

## Rules that always hold
1. Every working day that I miss gets exactly one pay level, and no other day gets one.
2. Absences that are close enough together are one spell, and others never are.
3. I serve waiting days once in a spell, at its start, however often I go back to work.
4. A spell keeps the allowance it began with: what my service earned on its first day, less what I
   used in the rolling window before it. I get all of that, full pay first, and no more.
5. A late certificate restores only days that it covers, and only within the time limit. It changes
   no other day.
6. What I'm told that another absence would get is what it gets when it happens.
