#!/bin/sh
# Reads the two files from another project, with the library code that README.md shows.
set -eu

. "$(dirname "$0")/other-project.inc"
sed 's/^limits src\/main.stet$/&\n  may read policy.json, ann.json/' package.stet > limited
mv limited package.stet
awk '/^```/ { is_code = ($0 == "```stet"); next } is_code' "$library/README.md" > src/example.stet

cat > src/main.stet <<'END'
import time { Date }
import ./example { pence_to_pay, read_employee, read_policy }

fn main() {
  policy = read_policy("policy.json") catch e { return Console.print("policy: {e}") }
  ann = read_employee("ann.json") catch e { return Console.print("record: {e}") }
  from = Date { year: 2027, month: 3, day: 1 }
  Console.print("{pence_to_pay(policy, ann, from, Date { ..from, day: 31 }, ann)} pence")
}
END

# Expects the first argument to be printed, once the second has edited the samples.
prints() {
  sed "$2" "$library/samples/policy-on-trust.json" > policy.json
  sed "$2" "$library/samples/ann-with-rates.json" > ann.json
  stet run > printed
  grep -q "$1" printed
}

prints '^51005 pence$' ''
prints '^51005 pence$' '/pay_on_trust/d'
prints "^record: .* certificate isn't allowed" 's/"certificates"/"certificate"/'
prints "^record: .* absence isn't allowed" 's/"absences"/"absence"/'
prints "^policy: .* pay_on_trsut isn't allowed" 's/"pay_on_trust"/"pay_on_trsut"/'
