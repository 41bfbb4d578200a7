// The rules that span many calls are proved in these modules, which the package itself doesn't use.

import ./src/agreement
import ./src/screening
