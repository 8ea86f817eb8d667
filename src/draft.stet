// A table that is still being worked on.
import server/store
import ./definition { Definition }
import ./example { Examples }
import ./release { Release }

pub type Draft {
  pub readonly definition: Definition,
  pub readonly revision: Int,  // A release names this, so that a manager releases what they read.
  pub examples: Examples = Map(),
  pub readonly copied_from: Text? = none,  // a released table's id
}

pub Draft is store.Row, Equal

pub fn Draft.new(definition: Definition) -> Draft { Draft { definition, revision: 1 } }

// The examples keep their approvals, so that a correction can't quietly break what was right.
pub fn Draft.copy_of(table_id: Str, released: Release) -> Draft {
  definition = released.content.definition
  Draft { definition, revision: 1, examples: released.worked_examples(), copied_from: table_id }
}

pub fn Draft.revise(edit self, definition: Definition) {
  @definition = definition
  @revision += 1
}
