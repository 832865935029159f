// How many of each size are wanted, and which size is loaded next.
part of wheel

fn in_progress(pallets: [Pallet], line: Int) -> Int {
  pallets.count(pallet => pallet is :sound(shirt) and shirt.line == line)
}

// The size's shirts that are good, or will be unless they're spoiled.
pub fn Wheel.committed(self, line: Size) -> Int {
  require line < @good.size

  @good[line] + in_progress(@pallets, line)
}

// Returns the first size that's short. A spoiled shirt makes its size short again, which is how it
// gets replaced.
fn Wheel.line_to_load(self) -> Size? {
  claim if result is some(line) {
    line < @good.size and @good[line] + in_progress(@pallets, line) < @wanted[line]
  }

  for line, wanted in @wanted {
    if @committed(line) < wanted { return line }
  }

  none
}

pub fn Wheel.is_filled(self) -> Bool {
  every line in 0..@good.size { @good[line] == @wanted[line] }
}

// Sets how many of a size are wanted in all. Returns false if that's too few, since the shirts on
// the wheel are finished whatever is wanted.
pub fn Wheel.set_wanted(edit self, line: Size, count: Count) -> Bool {
  require line < @wanted.size

  claim result == (count >= @good[line] + in_progress(@pallets, line))
  claim every at in 0..@wanted.size {
    @wanted[at] == if result and at == line { count } else { (old @wanted)[at] }
  }

  // No shirt is touched, and nor is the batch or a stop.
  claim @differs_only_in_wanted(old self)

  if count < @committed(line) { return false }
  @wanted[line] = count
  true
}
