// What a specialist writes to describe a table.
import json { Json }
import ./formula { Formula }
import ./money { Cents, WageRange }

// Which deduction a table is for, such as "income-tax". Only one spelling is allowed, so that a
// capital or a stray space can't part a correction from the table that it corrects.
pub type Name = Text
  where 1 <= it.size <= 100,
    it.bytes.all(byte => byte is 'a'..='z' | '0'..='9' | '-'), "may only have a-z, 0-9 and -"

pub type Period =
  | daily
  | weekly
  | fortnightly
  | semimonthly
  | four_weekly
  | monthly
  | quarterly
  | yearly

pub data Definition {
  name: Name,
  period: Period,
  formula: Formula,
  wages: WageRange,
  permitted_error: Cents,  // in either direction
}

pub Definition is Json

// The tables that share a name and a period follow one another, as editions of one series.
pub data Series { name: Name, period: Period }

pub fn Definition.series(self) -> Series { Series { name: @name, period: @period } }
