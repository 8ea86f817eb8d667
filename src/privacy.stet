// Proves that clients can't learn anything about drafts, worked examples or who released a table.
// Nothing calls this code. Each function makes one route's reply from two states that differ only
// in those, and a new public route needs one too.
import error
import time { Date }
import ./definition { Series }
import ./notice { Notice }
import ./printing
import ./release { Release }
import ./routes/corrections
import ./routes/paging { PageQuery }
import ./routes/tables { Question }
import ./state { State }

part proofs/privacy

// This lists what's public, so a field that's added to a Release is secret until it's added here.
spec fn look_alike(one: Release, other: Release) -> Bool {
  identical(one.content, other.content)
    and one.payday == other.payday
    and one.edition == other.edition
    and one.released_on == other.released_on
}

spec fn differ_only_in_secrets(one: State, other: State) -> Bool {
  identical(one.notices, other.notices) and every id: Text {
    match (one.releases.row(id), other.releases.row(id)) {
      (some(first), some(second)) => look_alike(first, second)
      (none, none) => true
      else => false
    }
  }
}

// The store sees to this, since the timeline is a unique index.
spec fn has_no_ties(state: State) -> Bool {
  every id: Text {
    every other_id: Text {
      if state.releases.row(id) is some(one)
          and state.releases.row(other_id) is some(other)
          and one.content.definition.name == other.content.definition.name
          and one.content.definition.period == other.content.definition.period
          and one.payday == other.payday
          and one.edition == other.edition {
        id == other_id
      }
    }
  }
}

// A refusal can give a secret away too, so it's compared like a reply.
type Outcome<T> = replied(T) | refused(error.Error)

fn outcome<T>(reply: fn() -> T fails error.Error) -> Outcome<T> {
  :replied(reply() catch refusal { return :refused(refusal) })
}

pub fn lookup_is_the_same(one: State, other: State, question: Question) -> ProofOnly<Bool>
    fails nothing {
  proved require differ_only_in_secrets(one, other), has_no_ties(one)
  claim result

  proof same_table_is_in_force(one, other, question.series(), question.payday)
  first = outcome(() => tables.answer(one, question))
  second = outcome(() => tables.answer(other, question))
  proof_only(identical(first, second))
}

pub fn table_is_the_same(one: State, other: State, id: Str) -> ProofOnly<Bool> fails nothing {
  proved require differ_only_in_secrets(one, other), has_no_ties(one)
  claim result

  first = outcome(() => tables.view(one, id))
  second = outcome(() => tables.view(other, id))
  proof same_table_replaces(one, other, id)
  proof_only(identical(first, second))
}

pub fn table_page_is_the_same(one: State, other: State, id: Str) -> ProofOnly<Bool> fails nothing {
  proved require differ_only_in_secrets(one, other), has_no_ties(one)
  claim result

  first = outcome(() => tables.page(one, id))
  second = outcome(() => tables.page(other, id))
  proof same_page_is_printed(one, other, id)
  proof_only(identical(first, second))
}

pub fn notice_is_the_same(one: State, other: State, id: Str) -> ProofOnly<Bool> fails nothing {
  proved require differ_only_in_secrets(one, other), has_no_ties(one)
  claim result

  first = outcome(() => corrections.view(one, id))
  second = outcome(() => corrections.view(other, id))
  proof same_table_ends_notice(one, other, id)
  proof_only(identical(first, second))
}

pub fn notice_page_is_the_same(one: State, other: State, id: Str) -> ProofOnly<Bool> fails nothing {
  proved require differ_only_in_secrets(one, other), has_no_ties(one)
  claim result

  first = outcome(() => corrections.page(one, id))
  second = outcome(() => corrections.page(other, id))
  proof same_notice_is_printed(one, other, id)
  proof_only(identical(first, second))
}

pub fn notice_list_is_the_same(one: State, other: State, query: PageQuery) -> ProofOnly<Bool>
    fails nothing {
  proved require differ_only_in_secrets(one, other)
  claim result

  first = outcome(() => corrections.listing(one, query))
  second = outcome(() => corrections.listing(other, query))
  proof_only(identical(first, second))
}

// A proof can't tell that two tables give the same page of rows. So for the list of tables, this
// covers just the drafts, and the lemma below covers each item.
pub fn table_list_is_the_same(one: State, other: State, query: PageQuery) -> ProofOnly<Bool>
    fails nothing {
  proved require identical(one.releases, other.releases), identical(one.notices, other.notices)
  claim result

  first = outcome(() => tables.listing(one, query))
  second = outcome(() => tables.listing(other, query))
  proof_only(identical(first, second))
}

pub proof fn listed_table_is_the_same(id: Str, one: Release, other: Release) {
  require look_alike(one, other)
  claim identical(tables.summary(id, one), tables.summary(id, other))
}
