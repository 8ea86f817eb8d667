// A correction notice, which tells clients that one released table replaces another.
import time { Date }

pub type Reason = Text where it.size <= 1_000

// Released tables never change, so the changes between these two are worked out when they're
// wanted.
pub data Notice { old_table: Text, new_table: Text, issued_on: Date, reason: Reason }
