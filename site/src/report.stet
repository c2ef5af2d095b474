// The settings and the figures that the page shows in words.
import ./hand { Tool }
import ./vehicle { Kind }
import ./world { Pace, Speed, World }

// `fleet` has the kind of each vehicle on the road.
pub data Report { tool: Tool, pace: Pace, speed: Speed, fleet: List<Kind> }

pub fn Report.of(world: World) -> Report {
  Report {
    tool: world.hand.tool,
    pace: world.pace,
    speed: world.speed,
    fleet: world.road.traffic.drivers.map(driver => driver.vehicle.kind),
  }
}

pub fn Report.count(self, kind: Kind) -> Int { @fleet.count(other => other == kind) }
