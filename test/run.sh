#!/bin/sh
# Tests the output and exit codes of the built program, $PROGRAM. It runs in an empty folder.
set -eu

cat > policy.json <<'END'
{"waiting_days": 1, "link_gap_days": 14, "rolling_months": 12, "self_certified_days": 7,
 "certificate_limit_days": 5, "bands": [{"from_months": 0, "full_days": 1, "half_days": 5}]}
END
cat > employee.json <<'END'
{"hired": "2020-01-01", "works": ["mon", "tue"],
 "absences": [{"from": "2027-03-01", "to": "2027-03-01"}, {"from": "2027-03-08", "to": "2027-03-09"}]}
END

cat > expected <<'END'
2027-03-01 mon  waiting day
2027-03-08 mon  full pay     self-certified
2027-03-09 tue  half pay     self-certified
END
"$PROGRAM" days policy.json employee.json > out
grep '^2027' out | diff expected -

code=0
"$PROGRAM" days policy.json missing 2> err || code=$?
test "$code" = 2
grep -qF 'no such file or folder' err

# Standard output is open only for reading here, so nothing can be written to it.
for command in --help 'days policy.json employee.json' 'outlook policy.json employee.json 2027-04-01' \
    'pay policy.json employee.json 2027-04-01 2027-04-30'; do
  code=0
  "$PROGRAM" $command 1< expected 2> err || code=$?
  test "$code" = 3
  grep -q '^sickpay: the output is incomplete: ' err
done

# The same goes for every command line of these words that prints anything.
for first in '' days outlook pay help; do
  for second in '' days outlook pay 'policy.json employee.json'; do
    for third in '' 2027-04-01 -h --help --version '--completions bash'; do
      "$PROGRAM" $first $second $third > out 2> err || true
      test -s out || continue
      code=0
      "$PROGRAM" $first $second $third 1< expected 2> err || code=$?
      test "$code" = 3 || { echo sickpay $first $second $third exited with "$code"; exit 1; }
      grep -q '^sickpay: the output is incomplete: ' err
    done
  done
done
