// Which thing in the scene each pointer has hold of. A pointer is known by its id.

pub type Grip = jug | hand | ice | spoon | strip

// No two pointers hold the same thing.
var holders = Map<Grip, Int>()

pub fn is_held(grip: Grip) -> Bool { @holders.has(grip) }

pub fn held_by(pointer: Int) -> Grip? {
  Grip.all.first_where(grip => @holders.get(grip) == pointer)
}

// Returns false if another pointer has it.
pub fn take_hold(pointer: Int, grip: Grip) -> Bool {
  if is_held(grip) { return false }
  @holders[grip] = pointer
  true
}

// Returns false if no pointer had it.
pub fn release(grip: Grip) -> Bool { @holders.swap_remove(grip) is not none }
