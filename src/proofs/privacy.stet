part of privacy

proof fn same_table_is_in_force(one: State, other: State, series: Series, payday: Date) {
  require differ_only_in_secrets(one, other), has_no_ties(one)
  claim one.in_force(series, payday) == other.in_force(series, payday)
}

proof fn same_table_comes_next(one: State, other: State, series: Series, payday: Date) {
  require differ_only_in_secrets(one, other), has_no_ties(one)
  claim one.next_in_force(series, payday) == other.next_in_force(series, payday)
}

proof fn same_table_replaces(one: State, other: State, id: Str) {
  require differ_only_in_secrets(one, other), has_no_ties(one)
  claim if one.replacement_for(id) returns first {
    if other.replacement_for(id) returns second { first == second }
  }

  if one.releases.row(id) is some(released) {
    // If another table is in force on its payday, that one replaces it.
    same_table_is_in_force(one, other, released.content.definition.series(), released.payday)

    // If the table is the one in force on its payday, it's the next one that replaces it.
    same_table_comes_next(one, other, released.content.definition.series(), released.payday)
  }
}

proof fn same_page_is_printed(one: State, other: State, id: Str) {
  require differ_only_in_secrets(one, other), has_no_ties(one)
  claim if tables.page(one, id) returns first {
    if tables.page(other, id) returns second { first == second }
  }

  same_table_replaces(one, other, id)
  if one.releases.row(id) is some(first) and other.releases.row(id) is some(second) {
    pages_match(first, second, none, none)
    if one.replacement_for(id) is some(next) {
      pages_match(first, second, one.releases.row(next), other.releases.row(next))
    }
  }
}

proof fn pages_match(
  one: Release,
  other: Release,
  next: Frozen<Release>?,
  other_next: Frozen<Release>?,
) {
  require look_alike(one, other),
    next?.payday == other_next?.payday,
    next?.edition == other_next?.edition
  claim printing.table_page(one, next) == printing.table_page(other, other_next)
}

proof fn same_table_ends_notice(one: State, other: State, id: Str) {
  require differ_only_in_secrets(one, other), has_no_ties(one)
  claim if one.notices.row(id) is some(notice) {
    if one.replacement_for(notice.new_table) returns first {
      if other.replacement_for(notice.new_table) returns second { first == second }
    }
  }

  if one.notices.row(id) is some(notice) { same_table_replaces(one, other, notice.new_table) }
}

proof fn same_notice_is_printed(one: State, other: State, id: Str) {
  require differ_only_in_secrets(one, other), has_no_ties(one)
  claim if corrections.page(one, id) returns first {
    if corrections.page(other, id) returns second { first == second }
  }

  same_table_ends_notice(one, other, id)
  if one.notices.row(id) is some(notice)
      and one.releases.row(notice.old_table) is some(was)
      and one.releases.row(notice.new_table) is some(now)
      and other.releases.row(notice.old_table) is some(other_was)
      and other.releases.row(notice.new_table) is some(other_now) {
    notices_match(notice, was, now, none, other_was, other_now, none)
    if one.replacement_for(notice.new_table) is some(next_id) {
      notices_match(
        notice,
        was,
        now,
        one.releases.row(next_id),
        other_was,
        other_now,
        other.releases.row(next_id),
      )
    }
  }
}

proof fn notices_match(
  notice: Notice,
  was: Release,
  now: Release,
  next: Frozen<Release>?,
  other_was: Release,
  other_now: Release,
  other_next: Frozen<Release>?,
) {
  require look_alike(was, other_was), look_alike(now, other_now)
  require next?.payday == other_next?.payday, next?.edition == other_next?.edition
  claim printing.notice_page(notice, was, now, next)
    == printing.notice_page(notice, other_was, other_now, other_next)
}
