// The straight line that the lattice follows from one stop of the load to the next.

import ./bonds { Bond }
import ./forecast { blend, load_at_share, share_until_overload }
import ./outlook { Outlook }
import ./springs { Elasticity }

// It runs from `start` toward `ahead`, as far as the load `stop`.
pub data Course { start: Outlook, ahead: Outlook, stop: F64 }

// It stops where a bond is just overloaded, or else at `ahead`.
pub fn Course.new(
  bonds: [Bond],
  elasticity: Elasticity,
  take start: Outlook,
  take ahead: Outlook,
) -> Course {
  proved require 0.0 <= start.load < ahead.load <= 1e15

  share = share_until_overload(bonds, elasticity, start.movements, ahead.movements)
  stop = load_at_share(start.load, ahead.load, share)
  Course { start, ahead, stop }
}

// Puts every point where the line has it at this load.
pub fn Course.move_points(self, load: F64, edit movements: [F64]) {
  taken = (load - @start.load) / (@ahead.load - @start.load)
  for place, target in @ahead.movements {
    movements[place] = blend(@start.movements[place], target, taken)
  }
}
