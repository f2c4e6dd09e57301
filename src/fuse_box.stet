// What the start of a row has settled about the fuses, while a search wires the rest.
//
// A circuit only gets a fuse's number when the draft gives it one, so wirings that differ only in
// how the other fuses are numbered have equal boxes, and are tried once.
import ./night_sets { Nights }
import ./sign { Fuse, FuseCount, max_fuses }

part proofs/fuse_box

// This is narrow because a search keeps many boxes.
type Count = u8 where it <= max_fuses

pub type FuseBox {
  pub readonly size: Count,
  spare: Count,
  // The circuit of each fuse that the draft has used.
  numbered: [Nights?; max_fuses] = [none; max_fuses],
  // The different circuits in use. They're kept in order, so that equal boxes compare equal.
  circuits: [Nights; max_fuses] = [0; max_fuses],
  circuit_count: Count = 0,
}
  claim is_consistent(@numbered[..@size], @circuits[..@circuit_count])
  claim @spare + fuses_taken(@numbered[..@size], @circuits[..@circuit_count]) == @size
  claim @spare + @circuit_count <= @size

// A plan has a circuit for each fuse, starting with fuse 1. This one keeps all that's settled.
pub spec fn FuseBox.allows(self, plan: [Nights]) -> Bool {
  is_plan_for(plan, @numbered[..@size], @circuits[..@circuit_count])
}

// The plan has a fuse for a letter on this circuit, which is the draft's fuse if it has one.
pub spec fn has_fuse_for(plan: [Nights], circuit: Nights, entry: Fuse?) -> Bool {
  if entry is some(fuse) { plan.get(fuse - 1) == circuit } else { plan.has(circuit) }
}

pub fn FuseBox.new(size: FuseCount) -> FuseBox {
  claim result.size == size
  claim every plan: List<Nights> { result.allows(plan) == (plan.size == size) }

  FuseBox { size: u8(size), spare: u8(size) }
}

pub fn FuseBox.in_use(self) -> [Nights] { @circuits[..@circuit_count] }

pub fn FuseBox.circuit_of(self, fuse: Fuse) -> Nights? { @numbered[fuse - 1] }

pub fn FuseBox.is_full(self) -> Bool { @spare == 0 }

// Makes room for a letter on this circuit, and on the draft's fuse if it has one.
pub fn FuseBox.with_letter(self, circuit: Nights, entry: Fuse?) -> FuseBox? {
  proved require if entry is some(fuse) { fuse <= @size }
  claim if result is some(box) { box.size == @size }
  claim every plan: List<Nights> {
    (result is some(box) and box.allows(plan))
      == (@allows(plan) and has_fuse_for(plan, circuit, entry))
  }

  is_new = not @in_use().has(circuit)
  var numbered = @numbered, takes_fuse = is_new
  if entry is some(fuse) {
    if numbered[fuse - 1] is some(settled) {
      return if settled == circuit { self } else { none }
    }

    takes_fuse = is_new or numbered[..@size].has(circuit)
    numbered[fuse - 1] = circuit
  }

  spec in_use = if is_new { @in_use() + [circuit] } else { @in_use() }
  prove fuses_taken(numbered[..@size], in_use)
      == @size - @spare + (if takes_fuse { 1 } else { 0 }) by {
    if entry is some(fuse) {
      numbering_takes(@numbered[..@size], in_use, fuse - 1, circuit)
    }
  }

  if takes_fuse and @is_full() {
    prove every plan: List<Nights> {
      if @allows(plan) and has_fuse_for(plan, circuit, entry) { false }
    } by {
      plan_has_room(plan, numbered[..@size], in_use)
    }

    return none
  }

  var circuits = @circuits, circuit_count = @circuit_count
  if is_new {
    circuits[circuit_count] = circuit
    circuit_count += 1
    circuits[..circuit_count].sort()
  }

  prove is_permutation(circuits[..circuit_count], in_use)
  proof order_is_ignored(numbered[..@size], in_use, circuits[..circuit_count])
  spare = if takes_fuse { @spare - 1 } else { @spare }
  FuseBox { size: @size, spare, numbered, circuits, circuit_count }
}

// Fuses with no circuit come first.
pub fn FuseBox.is_in_order(self, one: Fuse, other: Fuse) -> Bool {
  first = @numbered[one - 1] else return true
  @numbered[other - 1] is some(second) and first <= second
}

pub spec fn swapped_plan(plan: [Nights], one: Fuse, other: Fuse) -> [Nights] {
  if one > plan.size or other > plan.size { return plan }
  plan.with_item_at(one - 1, plan[other - 1]).with_item_at(other - 1, plan[one - 1])
}

pub fn FuseBox.swapped(self, one: Fuse, other: Fuse) -> FuseBox {
  proved require one <= @size and other <= @size
  claim result.size == @size
  claim every plan: List<Nights> {
    @allows(plan) == result.allows(swapped_plan(plan, one, other))
      and result.allows(plan) == @allows(swapped_plan(plan, one, other))
  }

  var numbered = @numbered
  numbered[..@size].swap(one - 1, other - 1)
  proof numbering_is_ignored(@numbered[..@size], numbered[..@size], @in_use())
  FuseBox { ..self, numbered }
}
