// The machine, as the controller sees it.
import ./wheel { Action }

pub port Press {
  // Has a station act on the pallet in front of it, and answers when the work is over.
  fire(cycle: Int, station: Size, action: Action) within 1m -> done | fault

  // Whether the station is out of the wheel's way right now.
  is_clear(cycle: Int, station: Size) -> Bool

  // Moves each pallet on to the next station.
  turn() within 1m -> turned | stuck

  // Lets one second go by on the press's own clock.
  stand() within 1m -> stood
}
