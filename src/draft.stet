// A table that is still being worked on.
import ./definition { Definition }

pub data Draft { definition: Definition }
