// The rules that span many calls are proved in these modules, which the package itself doesn't use.

import ./src/proofs/screen_agrees
import ./src/proofs/stages_agree
