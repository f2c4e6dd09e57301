// What the start of a row has settled about the fuses, while a search wires the rest.
//
// A circuit only gets a fuse's number when the draft gives it one, so wirings that differ only in
// how the other fuses are numbered have equal boxes, and are tried once.
import ./night_sets { max_messages }
import ./sign { Fuse, FuseCount, max_fuses }

// The nights on which one fuse is lit. These types are narrow because a search keeps many boxes.
pub type Circuit = u16 where it < 1 << max_messages
type Count = u8 where it <= max_fuses

pub type FuseBox {
  pub readonly size: Count,
  spare: Count,
  // The circuit of each fuse that the draft has used.
  numbered: [Circuit?; max_fuses] = [none; max_fuses],
  // The different circuits in use. They're kept in order, so that equal boxes compare equal.
  circuits: [Circuit; max_fuses] = [0; max_fuses],
  circuit_count: Count = 0,
}

pub fn FuseBox.new(size: FuseCount) -> FuseBox { FuseBox { size: u8(size), spare: u8(size) } }

pub fn FuseBox.in_use(self) -> [Circuit] { @circuits[..@circuit_count] }

pub fn FuseBox.circuit_of(self, fuse: Fuse) -> Circuit? { @numbered[fuse - 1] }

pub fn FuseBox.is_full(self) -> Bool { @spare == 0 }

// Makes room for a letter on this circuit, and on the draft's fuse if it has one.
pub fn FuseBox.with_letter(self, circuit: Circuit, entry: Fuse?) -> FuseBox? {
  is_new = not @in_use().has(circuit)
  var numbered = @numbered, takes_fuse = is_new
  if entry is some(fuse) {
    if numbered[fuse - 1] is some(settled) {
      return if settled == circuit { self } else { none }
    }

    takes_fuse = is_new or numbered[..@size].has(circuit)
    numbered[fuse - 1] = circuit
  }

  if takes_fuse and @is_full() { return none }
  var circuits = @circuits, circuit_count = @circuit_count
  if is_new {
    circuits[circuit_count] = circuit
    circuit_count += 1
    circuits[..circuit_count].sort()
  }

  spare = if takes_fuse { @spare - 1 } else { @spare }
  FuseBox { size: @size, spare, numbered, circuits, circuit_count }
}

// Fuses with no circuit come first.
pub fn FuseBox.is_in_order(self, one: Fuse, other: Fuse) -> Bool {
  first = @numbered[one - 1] else return true
  @numbered[other - 1] is some(second) and first <= second
}

pub fn FuseBox.swapped(self, one: Fuse, other: Fuse) -> FuseBox {
  var numbered = @numbered
  numbered.swap(one - 1, other - 1)
  FuseBox { ..self, numbered }
}
