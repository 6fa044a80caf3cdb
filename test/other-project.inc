# The scripts that play somebody's payroll program source this. It makes a project that has the
# library, and goes into it.
library=$(cd "$(dirname "$0")/.." && pwd)
stet new payroll tool empty
cd payroll
stet add "$library" employer/sickpay
