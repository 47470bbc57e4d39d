// Checks that heaps with the default options don't wear out. turnover_jobs.sh has the other trials.

import quarantine { Options }
import ../test_programs/trials

fn main() -> u8 {
  if trials.mixes_last(Options {}) { 0 } else { 1 }
}
