// Maps inches to pixels along an axis.

pub type Scale { low: F64, high: F64, step: F64, left: F64, right: F64 }

const most_steps = 10.0

// The axis has some room beyond the lowest and the highest value.
pub fn Scale.new(lowest: F64, highest: F64, left: F64, right: F64) -> Scale {
  room = max((highest - lowest) * 0.03, 0.25)
  step = round_step((highest - lowest + 2.0 * room) / most_steps)
  Scale { low: lowest - room, high: highest + room, step, left, right }
}

// The least of 0.1, 0.2, 0.5, 1, 2, 5, 10 and so on that's no less than `rough`.
fn round_step(rough: F64) -> F64 {
  var power = 1.0
  loop {
    for tenths in [1.0, 2.0, 5.0] {
      step = tenths * power / 10.0
      if step >= rough { return step }
    }

    power *= 10.0
  }
}

pub fn Scale.x(self, inches: F64) -> F64 {
  @left + (inches - @low) / (@high - @low) * (@right - @left)
}

// Each tick's place and label.
pub fn Scale.ticks(self) -> List<(F64, Text)> {
  var ticks = List<(F64, Text)>(), multiple = (@low / @step).floor() + 1.0
  while multiple * @step <= @high {
    inches = multiple * @step
    ticks.push((@x(inches), inches.to_fixed(1).without_trailing_zeros()))
    multiple += 1.0
  }

  ticks
}

fn labels(lowest: F64, highest: F64) -> Text {
  Scale(lowest, highest, 0.0, 100.0).ticks().map(tick => tick.1).join(" ")
}

test labels {
  30.0, 68.5 => "30 35 40 45 50 55 60 65"
  -1.0, 2.0  => "-1 -0.5 0 0.5 1 1.5 2"
  14.0, 14.0 => "13.8 13.9 14 14.1 14.2"
}
