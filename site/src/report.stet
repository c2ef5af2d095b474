// The settings and the figures that the page shows in words.
import ./gravel { Ledger }
import ./hand { Tool }
import ./lanes { Choice }
import ./shovel
import ./survey { Ripples }
import ./vehicle { Kind }
import ./world { Pace, Speed, World }

// `speeds` and `fleet` are those of the chosen lanes, and `airborne` is a share from 0 to 1.
pub data Report {
  tool: Tool,
  pace: Pace,
  choice: Choice,
  speeds: List<Speed>,
  is_riding: Bool,
  fleet: List<Kind>,
  ripples: Ripples?,
  airborne: F32,
  liters: Ledger,
  are_shoulders_bare: Bool,
}

pub fn Report.of(world: World) -> Report {
  Report {
    tool: world.hand.tool,
    pace: world.pace,
    choice: world.choice,
    speeds: world.choice.lanes().map(lane => world.speeds.of(lane)),
    is_riding: world.is_riding,
    fleet: world.road.traffic.fleet(world.choice),
    ripples: survey.measure(world.road.gravel),
    airborne: world.road.traffic.airborne,
    liters: world.road.gravel.liters(),
    are_shoulders_bare: not shovel.has_enough_for_bump(world.road.gravel),
  }
}

pub fn Report.count(self, kind: Kind) -> Int { @fleet.count(other => other == kind) }
