// The settings and the figures that the page shows in words.
import ./gravel { Ledger }
import ./hand { Tool }
import ./shovel
import ./survey { Ripples }
import ./vehicle { Kind }
import ./world { Pace, Speed, World }

// `fleet` has the kind of each vehicle on the road, and `airborne` is a share from 0 to 1.
pub data Report {
  tool: Tool,
  pace: Pace,
  speed: Speed,
  is_riding: Bool,
  fleet: List<Kind>,
  ripples: Ripples?,
  airborne: F32,
  liters: Ledger,
  are_shoulders_bare: Bool,
}

pub fn Report.of(world: World) -> Report {
  Report {
    tool: world.hand.tool,
    pace: world.pace,
    speed: world.speed,
    is_riding: world.is_riding,
    fleet: world.road.traffic.drivers.map(driver => driver.vehicle.kind),
    ripples: survey.measure(world.road.gravel),
    airborne: world.road.traffic.airborne,
    liters: world.road.gravel.liters(),
    are_shoulders_bare: not shovel.has_enough_for_bump(world.road.gravel),
  }
}

pub fn Report.count(self, kind: Kind) -> Int { @fleet.count(other => other == kind) }
