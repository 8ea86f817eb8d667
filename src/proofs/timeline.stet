part of state

// Within a series, the store compares a key with a `day_key` as we would compare their days.
proof fn day_splits_keys(name: Text, period: Text, day: Int, key: TimelineKey) {
  require key.0 == name, key.1 == period
  claim day_key(name, period, day).covers(key) == (key.2 == day)
  claim day_key(name, period, day).follows(key) == (key.2 < day)
}

proof fn State.day_splits_series(self, name: Text, period: Text, day: Int) {
  claim every id: Text {
    if @releases.row(id) is some(released)
        and timeline_key(released).0 == name
        and timeline_key(released).1 == period {
      (day_key(name, period, day).follows(timeline_key(released))
          or day_key(name, period, day).covers(timeline_key(released)))
        == (timeline_key(released).2 <= day)
    }
  } by {
    if @releases.row(id) is some(r) { day_splits_keys(name, period, day, timeline_key(r)) }
  }
}
