#!/bin/sh
# Runs the built program on the longest absence that dates allow, and on a crowded 50-year record.
set -eu

cat > policy.json <<'END'
{"waiting_days": 0, "link_gap_days": 0, "rolling_months": 12, "self_certified_days": 0,
 "certificate_limit_days": 5, "bands": [{"from_months": 0, "full_days": 100, "half_days": 50}]}
END
every_day='"works": ["mon", "tue", "wed", "thu", "fri", "sat", "sun"]'

cat > longest.json <<END
{"hired": "0000-01-01", $every_day, "absences": [{"from": "0000-01-01", "to": "9999-12-31"}]}
END
test "$("$PROGRAM" days policy.json longest.json | grep -c '^[0-9]')" = 3652425
"$PROGRAM" outlook policy.json longest.json 9999-12-31 > out
grep -q '^Unpaid  *from 9999-12-31' out

# Prints a one-day span for 14 days of every month. With an argument, each is a certificate.
spans() {
  awk -v is_certificate="$#" 'BEGIN {
    for (year = 1980; year < 2030; year++) for (month = 1; month <= 12; month++) for (day = 1; day < 28; day += 2) {
      date = sprintf("\"%d-%02d-%02d\"", year, month, day)
      printf "%s{\"from\": %s, \"to\": %s%s}", comma, date, date, is_certificate ? ", \"received\": " date : ""
      comma = ","
    }
  }'
}

cat > crowded.json <<END
{"hired": "1980-01-01", $every_day, "absences": [$(spans)], "certificates": [$(spans received)]}
END
"$PROGRAM" days policy.json crowded.json > out
test "$(grep -c '^Spell' out)" = 8400
test "$(grep -c '^1980.*full pay  *certified' out)" = 100
test "$(grep -c '^1980.*half pay  *certified' out)" = 50
"$PROGRAM" outlook policy.json crowded.json 2030-01-01 > out
grep -q 'would begin a new spell' out

# Every absence starts in a partial return, so each is checked against all of them.
cat > phased.json <<END
{"hired": "1980-01-01", "works": ["mon", "tue", "wed", "thu", "fri"], "absences": [$(spans)],
 "partial_returns": [$(spans | sed 's/}/, "works": ["sat", "sun"]}/g')]}
END
"$PROGRAM" outlook policy.json phased.json 2030-01-01 > out
grep -q 'would begin a new spell' out

# Pay never runs out, and the last of many certificates covers every date.
sed 's/"full_days": 100/"full_days": 9999999/' policy.json > unlimited.json
cat > covered.json <<END
{"hired": "0000-01-01", $every_day, "certificates": [$(spans received),
 {"from": "0000-01-01", "to": "9999-12-31", "received": "0000-01-01"}]}
END
"$PROGRAM" outlook unlimited.json covered.json 0000-01-01 > out
test "$(tail -n 1 out)" = 'No certificate needed'

# Every date is paid at the highest rate, and then all of that is taken back.
sed 's/"self_certified_days": 0/"self_certified_days": 9999999/' unlimited.json > generous.json
sed 's/^{/{"daily_rates": [{"from": "0000-01-01", "pence": 100000000}], /' longest.json > priced.json
"$PROGRAM" pay generous.json priced.json 0000-01-01 9999-12-31 | tail -n 5 > out
grep -q '^Full pay  *3652425  3652425000000.00$' out
echo "{\"hired\": \"0000-01-01\", $every_day}" > well.json
"$PROGRAM" pay generous.json well.json 9999-12-31 9999-12-31 --previous priced.json | tail -n 5 > out
grep -q '^Adjustments  3652424  -3652424000000.00$' out

# Every date but the last is paid on trust, and the run for the last date takes all of that back.
sed 's/"certificate_limit_days": 5/"certificate_limit_days": 9999999, "pay_on_trust": true/' \
  unlimited.json > trusting.json
"$PROGRAM" pay trusting.json priced.json 0000-01-01 9999-12-30 | tail -n 6 > out
grep -q '^On trust  *3652424  3652424000000.00$' out
"$PROGRAM" pay trusting.json priced.json 9999-12-31 9999-12-31 --previous priced.json | tail -n 6 > out
grep -q '^Adjustments  3652424  -3652424000000.00$' out

# Expects a run to be refused, with the first argument in its message.
refused() {
  message=$1 code=0
  shift
  "$PROGRAM" pay "$@" 2> err || code=$?
  test "$code" = 2
  grep -qe "$message" err
}

refused --previous trusting.json priced.json 9999-12-31 9999-12-31
refused 'spell from 0000-01-01' trusting.json priced.json 9999-12-31 9999-12-31 \
  --previous priced.json --previous-policy policy.json

# The crowded record has a rate for each absence, and each of them rises by a penny.
for pence in 100 101; do
  cat > "rates$pence.json" <<END
{"hired": "1980-01-01", $every_day, "absences": [$(spans)], "certificates": [$(spans received)],
 "daily_rates": [$(spans | sed "s/\"to\": \"[0-9-]*\"/\"pence\": $pence/g")]}
END
done
"$PROGRAM" pay unlimited.json rates101.json 2030-01-01 2030-01-31 --previous rates100.json > out
grep -q '^Adjustments  8400  84.00$' out

# The rules change too, so both records are searched for an open spell under both policies.
"$PROGRAM" pay unlimited.json rates101.json 2030-01-01 2030-01-31 --previous rates100.json \
  --previous-policy policy.json > out
grep -q '^Adjustments  8400  84.00$' out
