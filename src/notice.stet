// A correction notice, which tells clients that one released table replaces another.
import time { Date }

pub type Reason = Text
  where it.size <= 1_000,
    not it.chars.any(char => char.is_unsafe_to_print()), "must be one printable line"

// Released tables never change, so the changes between these two are worked out when they're
// wanted.
pub data Notice { old_table: Text, new_table: Text, issued_on: Date, reason: Reason }
