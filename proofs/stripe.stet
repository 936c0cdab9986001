// The lemmas about exclusive-or that stripe.stet's proofs use.

part of stripe

// Byte `i` of the exclusive-or of some entries.
spec fn xor_at(entries: [Entry], i: Int) -> u8 {
  last = entries.last() else return 0
  xor_at(entries[..entries.size - 1], i) ^ byte_at(last.bytes, i)
}

// The same, of the members that aren't lost.
spec fn held_xor(members: [Member], i: Int) -> u8 {
  last = members.last() else return 0
  rest = held_xor(members[..members.size - 1], i)
  if last.bytes is some(bytes) { rest ^ byte_at(bytes, i) } else { rest }
}

proof fn xor_with(entries: [Entry], last: Entry, i: Int) {
  claim xor_at(entries + [last], i) == xor_at(entries, i) ^ byte_at(last.bytes, i)
}

proof fn xor_without(entries: [Entry], at: Int, i: Int) {
  require 0 <= at < entries.size
  claim xor_at(entries.without(at), i) == xor_at(entries, i) ^ byte_at(entries[at].bytes, i)

  if at < entries.size - 1 {
    xor_without(entries[..entries.size - 1], at, i)
    prove entries.without(at)
      == entries[..entries.size - 1].without(at) + [entries[entries.size - 1]]
    xor_with(entries[..entries.size - 1].without(at), entries[entries.size - 1], i)
  }
}

proof fn xor_past_the_end(entries: [Entry], i: Int) {
  require every entry in entries { entry.bytes.size <= i }
  claim xor_at(entries, i) == 0
}

proof fn held_xor_with_none_lost(members: [Member], written: [Entry], i: Int) {
  require match_written(members, written), every member in members { not member.is_lost() }
  claim held_xor(members, i) == xor_at(written, i)

  if members.size > 0 {
    held_xor_with_none_lost(members[..members.size - 1], written[..written.size - 1], i)
  }
}

proof fn held_xor_with_one_lost(members: [Member], written: [Entry], at: Int, i: Int) {
  require match_written(members, written), 0 <= at < members.size
  require every j, member in members { member.is_lost() == (j == at) }
  claim held_xor(members, i) == xor_at(written, i) ^ byte_at(written[at].bytes, i)

  last = members.size - 1
  if at == last {
    held_xor_with_none_lost(members[..last], written[..last], i)
  } else {
    held_xor_with_one_lost(members[..last], written[..last], at, i)

    // These steps keep the search short, for importers who have to prove it again.
    next = byte_at(written[last].bytes, i)
    prove held_xor(members, i) == held_xor(members[..last], i) ^ next
    prove xor_at(written, i) == xor_at(written[..last], i) ^ next

    // The lost member's byte trades places with the last one's.
    xor_in_any_order(xor_at(written[..last], i), byte_at(written[at].bytes, i), next)
  }
}

proof fn xor_in_any_order(a: u8, b: u8, c: u8) { claim (a ^ b) ^ c == (a ^ c) ^ b }
