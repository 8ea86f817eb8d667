// Finds which of the released tables is in force on a payday. The claims look at every release,
// and never at the index that the code searches.
part of state

// Whether this is a table of the series, whose first payday has come.
pub spec fn State.has_begun(self, id: Text, series: Series, payday: Date) -> Bool {
  @releases.row(id) is some(released)
    and released.content.definition.name == series.name
    and released.content.definition.period == series.period
    and released.payday <= payday
}

// Of the tables that have begun, it has the latest payday, and of several, the latest edition.
pub spec fn State.is_in_force(self, id: Text, series: Series, payday: Date) -> Bool {
  @has_begun(id, series, payday) and every other: Text {
    if @has_begun(other, series, payday)
        and @releases.row(other) is some(rival)
        and @releases.row(id) is some(chosen) {
      rival.payday < chosen.payday
        or (rival.payday == chosen.payday and rival.edition <= chosen.edition)
    }
  }
}

// No table of the series begins after `payday` and by `later`.
pub spec fn State.has_no_newcomer(self, series: Series, payday: Date, later: Date) -> Bool {
  every id: Text {
    if @has_begun(id, series, later) { @has_begun(id, series, payday) }
  }
}

// It's in force on the first day after `payday` on which any table of the series begins.
pub spec fn State.comes_next(self, id: Text, series: Series, payday: Date) -> Bool {
  @releases.row(id) is some(next)
    and next.payday > payday
    and @is_in_force(id, series, next.payday)
    and every day: Date {
      if day < next.payday { @has_no_newcomer(series, payday, day) }
    }
}

// Returns the id of the table to use on a payday.
pub fn State.in_force(self, series: Series, payday: Date) -> Text? {
  claim if result is some(id) { @is_in_force(id, series, payday) }
  claim if result is none {
    every id: Text { not @has_begun(id, series, payday) }
  }

  @last_through(series.name, series.period.name, payday.day_number())
}

// Returns the id of the table to use on the day before a payday.
pub fn State.in_force_before(self, series: Series, payday: Date) -> Text? {
  claim if result is some(id) {
    every eve: Date {
      if eve.day_number() + 1 == payday.day_number() { @is_in_force(id, series, eve) }
    }
  }

  claim if result is none {
    every id: Text {
      every day: Date {
        if day < payday { not @has_begun(id, series, day) }
      }
    }
  }

  @last_through(series.name, series.period.name, payday.day_number() - 1)
}

pub fn State.edition_count(self, series: Series) -> Int {
  @releases.all_by(it => it.timeline).under((series.name, series.period.name)).count()
}

// Returns the id of the next table that will come into force after a payday.
pub fn State.next_in_force(self, series: Series, payday: Date) -> Text? {
  claim if result is some(id) { @comes_next(id, series, payday) }
  claim if result is none {
    every later: Date { @has_no_newcomer(series, payday, later) }
  }

  first = try @first_after(series.name, series.period.name, payday.day_number())
  @in_force(series, @release(first).payday)
}

// Returns the id of the table to use in place of this one, or else after it.
pub fn State.replacement_for(self, id: Str) -> Text? {
  // A client who uses this table from its payday until its replacement's always has the right one.
  claim @releases.row(id) is some(own) and every day: Date {
    if own.payday <= day
        and not (result is some(other)
          and @releases.row(other) is some(next)
          and next.payday <= day) {
      @is_in_force(id, own.content.definition.series(), day)
    }
  }

  // They're then sent to another table, which is in force on its payday.
  claim if result is some(other) {
    other != id
      and @releases.row(id) is some(own)
      and @releases.row(other) is some(next)
      and own.payday <= next.payday
      and @is_in_force(other, own.content.definition.series(), next.payday)
  }

  released = @release(id)
  series = released.content.definition.series()
  current = @in_force(series, released.payday)
  if current == id { @next_in_force(series, released.payday) } else { current }
}

fn timeline_key(released: Release) -> TimelineKey {
  definition = released.content.definition
  (definition.name, definition.period.name, released.payday.day_number(), released.edition)
}

// The start of the keys of the tables that begin on a day.
fn day_key(name: Text, period: Text, day: Int) -> store.Prefix<TimelineKey> { (name, period, day) }

// A table's day number and edition, or none if it isn't in this series.
spec fn State.place(self, id: Text, name: Text, period: Text) -> (Int, Int)? {
  key = timeline_key(try @releases.row(id))
  if key.0 == name and key.1 == period { (key.2, key.3) } else { none }
}

fn State.last_through(self, name: Text, period: Text, day: Int) -> Text? {
  claim if result is some(id) { @place(id, name, period) is some(found) and found.0 <= day }
  claim every other: Text {
    if @place(other, name, period) is some(rival) and rival.0 <= day {
      result is some(id) and @place(id, name, period) is some(found) and rival <= found
    }
  }

  proof @day_splits_series(name, period, day)
  editions = @releases.all_by(it => it.timeline).under((name, period))
  editions.through(day_key(name, period, day)).reversed().limit(1).keys().first()
}

fn State.first_after(self, name: Text, period: Text, day: Int) -> Text? {
  claim if result is some(id) { @place(id, name, period) is some(found) and found.0 > day }
  claim every other: Text {
    if @place(other, name, period) is some(rival) and rival.0 > day {
      result is some(id) and @place(id, name, period) is some(found) and found.0 <= rival.0
    }
  }

  proof @day_splits_series(name, period, day)
  editions = @releases.all_by(it => it.timeline).under((name, period))
  editions.after(day_key(name, period, day)).limit(1).keys().first()
}
