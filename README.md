# paritymap
A map spread over several shards with parity records, so that the entries of any one lost shard can
be read and rebuilt without keeping full copies.
