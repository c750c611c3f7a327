// How the proofs see a summary's rows. None of this is built.

import ./group { SpecResponse }

// A row, reduced to the key of its group and the value that it adds there.
pub spec data Member { key: List<Int>, value: SpecResponse }

// The values of one group's rows.
pub spec fn values_in(members: [Member], key: [Int]) -> [SpecResponse] {
  members.filter(member => member.key == key).map(member => member.value)
}

// Takes out one copy of a member, if there is one.
pub spec fn without_one(members: [Member], member: Member) -> [Member] {
  if members.find(member) is some(at) { members.without(at) } else { members }
}

pub proof fn values_after_joining(members: [Member], member: Member, key: [Int]) {
  claim values_in(members + [member], key)
    == if member.key == key {
      values_in(members, key) + [member.value]
    } else {
      values_in(members, key)
    }
}

pub proof fn values_after_leaving(members: [Member], member: Member, key: [Int]) {
  require members.has(member)

  spec rest = values_in(without_one(members, member), key)
  spec all = values_in(members, key)
  claim if member.key == key { is_permutation(rest + [member.value], all) } else { rest == all }

  if members.find(member) is some(at) {
    values_of_both(members[..at] + [member], members[at + 1..], key)
    values_of_both(members[..at], members[at + 1..], key)
    values_after_joining(members[..at], member, key)
  }
}

proof fn values_of_both(a: [Member], b: [Member], key: [Int]) {
  claim values_in(a + b, key) == values_in(a, key) + values_in(b, key)
}

// A key has values just when some member has that key.
pub proof fn values_need_members(members: [Member], key: [Int]) {
  claim (values_in(members, key).size > 0) == any member in members { member.key == key }
}

pub proof fn values_after_reordering(a: [Member], b: [Member], key: [Int]) {
  require is_permutation(a, b)
  claim is_permutation(values_in(a, key), values_in(b, key))
}
