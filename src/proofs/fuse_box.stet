// Why counting fuses is enough: a box has a plan just when it takes no more fuses than it has.
part of fuse_box

spec fn is_consistent(numbered: [Nights?], in_use: [Nights]) -> Bool {
  in_use.all_distinct(circuit => circuit) and every entry in numbered {
    if entry is some(circuit) { in_use.has(circuit) }
  }
}

spec fn fuses_taken(numbered: [Nights?], in_use: [Nights]) -> Int {
  numbered.count(entry => entry is not none) + in_use.count(circuit => not numbered.has(circuit))
}

spec fn is_plan_for(plan: [Nights], numbered: [Nights?], in_use: [Nights]) -> Bool {
  plan.size == numbered.size
    and (every at, entry in numbered { entry is none or entry == plan[at] })
    and every circuit in in_use { plan.has(circuit) }
}

proof fn order_is_ignored(numbered: [Nights?], in_use: [Nights], sorted: [Nights]) {
  require is_permutation(sorted, in_use), is_consistent(numbered, in_use)
  claim fuses_taken(numbered, sorted) == fuses_taken(numbered, in_use)
  claim is_consistent(numbered, sorted)
  claim every circuit: Nights { sorted.has(circuit) == in_use.has(circuit) }
}

proof fn numbering_is_ignored(numbered: [Nights?], shuffled: [Nights?], in_use: [Nights]) {
  require is_permutation(shuffled, numbered)
  claim fuses_taken(shuffled, in_use) == fuses_taken(numbered, in_use)
}

proof fn one_less_unnumbered(before: [Nights?], after: [Nights?], in_use: [Nights], added: Nights) {
  require every each: Nights { after.has(each) == (each == added or before.has(each)) }
  require in_use.all_distinct(each => each)
  claim in_use.count(each => not before.has(each)) - in_use.count(each => not after.has(each))
    == if in_use.has(added) and not before.has(added) { 1 } else { 0 }

  if in_use.size > 0 {
    one_less_unnumbered(before, after, in_use[..in_use.size - 1], added)
  }
}

// Giving a number to a circuit in use only takes another fuse if it already has one.
proof fn numbering_takes(numbered: [Nights?], in_use: [Nights], at: Int, circuit: Nights) {
  require 0 <= at < numbered.size and numbered[at] is none
  require in_use.all_distinct(each => each), in_use.has(circuit)
  claim fuses_taken(numbered.with_item_at(at, circuit), in_use)
    == fuses_taken(numbered, in_use) + if numbered.has(circuit) { 1 } else { 0 }

  one_less_unnumbered(numbered, numbered.with_item_at(at, circuit), in_use, circuit)
}

proof fn plan_has_room(plan: [Nights], numbered: [Nights?], in_use: [Nights]) {
  require is_plan_for(plan, numbered, in_use), in_use.all_distinct(each => each)
  claim fuses_taken(numbered, in_use) <= plan.size
  decreases numbered.count(entry => entry is none)

  if in_use.first_where(each => not numbered.has(each)) is some(circuit)
      and plan.find(circuit) is some(at) {
    // Numbering a circuit as the plan does takes no more fuses.
    numbering_takes(numbered, in_use, at, circuit)
    plan_has_room(plan, numbered.with_item_at(at, circuit), in_use)
  }
}

spec fn plan_for(numbered: [Nights?], in_use: [Nights]) -> [Nights] {
  require fuses_taken(numbered, in_use) <= numbered.size, in_use.all_distinct(each => each)
  claim is_plan_for(result, numbered, in_use)
  decreases numbered.count(entry => entry is none)

  if in_use.first_where(each => not numbered.has(each)) is some(circuit)
      and numbered.find(none) is some(at) {
    proof numbering_takes(numbered, in_use, at, circuit)
    return plan_for(numbered.with_item_at(at, circuit), in_use)
  }

  numbered.map(entry => entry else 0)
}

pub spec fn FuseBox.some_plan(self) -> [Nights] {
  claim @allows(result)

  plan_for(@numbered[..@size], @circuits[..@circuit_count])
}

pub proof fn full_box_has_every_circuit(box: FuseBox, plan: [Nights], circuit: Nights) {
  require box.is_full(), box.allows(plan), plan.has(circuit)
  claim box.in_use().has(circuit)

  if not box.in_use().has(circuit) {
    plan_has_room(plan, box.numbered[..box.size], box.in_use() + [circuit])
  }
}
