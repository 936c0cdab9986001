// A map of byte keys and values that survives the loss of any one of its shards.

pub module
