// How the proofs see a summary's rows. None of this is built.

import ./group { SpecResponse }

// A row, reduced to the key of its group and the response that it adds there.
pub spec data Member { key: List<Int>, response: SpecResponse }

// The responses of one group's rows.
pub spec fn responses_in(members: [Member], key: [Int]) -> [SpecResponse] {
  members.filter(member => member.key == key).map(member => member.response)
}

// Takes out one copy of a member, if there is one.
pub spec fn without_one(members: [Member], member: Member) -> [Member] {
  if members.find(member) is some(at) { members.without(at) } else { members }
}

pub proof fn responses_after_joining(members: [Member], member: Member, key: [Int]) {
  claim responses_in(members + [member], key)
    == if member.key == key {
      responses_in(members, key) + [member.response]
    } else {
      responses_in(members, key)
    }
}

pub proof fn responses_after_leaving(members: [Member], member: Member, key: [Int]) {
  require members.has(member)

  spec rest = responses_in(without_one(members, member), key)
  spec all = responses_in(members, key)
  claim if member.key == key { is_permutation(rest + [member.response], all) } else { rest == all }

  if members.find(member) is some(at) {
    responses_of_both(members[..at] + [member], members[at + 1..], key)
    responses_of_both(members[..at], members[at + 1..], key)
    responses_after_joining(members[..at], member, key)
  }
}

proof fn responses_of_both(a: [Member], b: [Member], key: [Int]) {
  claim responses_in(a + b, key) == responses_in(a, key) + responses_in(b, key)
}

// A key has responses just when some member has that key.
pub proof fn responses_need_members(members: [Member], key: [Int]) {
  claim (responses_in(members, key).size > 0) == any member in members { member.key == key }
}

pub proof fn responses_after_reordering(a: [Member], b: [Member], key: [Int]) {
  require is_permutation(a, b)
  claim is_permutation(responses_in(a, key), responses_in(b, key))
}
