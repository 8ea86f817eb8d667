// A table that is still being worked on.
import server/store
import ./definition { Definition }
import ./example { Examples }

pub type Draft {
  pub readonly definition: Definition,
  pub readonly revision: Int,  // A release names this, so that a manager releases what they read.
  pub examples: Examples = Map(),
}

pub Draft is store.Row, Equal

pub fn Draft.new(definition: Definition) -> Draft { Draft { definition, revision: 1 } }

pub fn Draft.revise(edit self, definition: Definition) {
  @definition = definition
  @revision += 1
}
