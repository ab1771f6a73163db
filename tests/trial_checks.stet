// The checks that the straight-line trials and the nested ones share.

import ../stackgen { Bytecode, Reach }
import ./entries
import ../src/checker
import ../src/flowchart { Flowchart }
import ../src/listing { Listing }
import ../src/loader

// Why a trial fails.
pub data Broken { reason: Text }

pub fn check_depth(code: Bytecode, input_count: Size) fails Broken {
  if code.greatest_depth != entries.most(code.bytes, input_count) {
    fail Broken { reason: "the greatest depth is misreported" }
  }
}

pub fn check_within(bytes: [u8], input_count: Size, stack_limit: Int?) fails Broken {
  if stack_limit is some(most) and entries.most(bytes, input_count) > most {
    fail Broken { reason: "the stack gets deeper than its limit" }
  }
}

// `compile` panics if the checker refuses its code, even if that code is right.
pub fn check_accepted(code: Listing, chart: Flowchart, reach: Reach) fails Broken {
  decoded = loader.load(listing.encode(code.lines)) catch e { fail Broken { reason: "{e}" } }
  if not checker.accepts(chart, reach, listing.local_count(code.lines), decoded, code) {
    fail Broken { reason: "the checker refuses code that ran correctly" }
  }
}
