// The settings and the figures that the page shows in words.
import ./gravel { Ledger }
import ./hand { Tool }
import ./lanes { Choice, PerLane, Speed }
import ./record { Record }
import ./road { Readings }
import ./shovel
import ./vehicle { Kind }
import ./world { Pace, World }

// `speeds` and `fleet` are those of the chosen lanes.
pub data Report {
  tool: Tool,
  pace: Pace,
  choice: Choice,
  speeds: List<Speed>,
  is_riding: Bool,
  fleet: List<Kind>,
  readings: PerLane<Readings>,
  open_record: Record?,
  liters: Ledger,
  are_shoulders_bare: Bool,
}

pub fn Report.of(world: World) -> Report {
  Report {
    tool: world.hand.tool,
    pace: world.pace,
    choice: world.choice,
    speeds: world.choice.lanes().map(lane => world.speeds.of(lane)),
    is_riding: world.ride.is_on,
    fleet: world.road.traffic.fleet(world.choice),
    readings: lanes.per_lane(lane => world.road.readings(lane)),
    open_record: if world.is_record_open { world.record } else { none },
    liters: world.road.gravel.liters(),
    are_shoulders_bare: not shovel.has_enough_for_bump(world.road.gravel),
  }
}

pub fn Report.count(self, kind: Kind) -> Int { @fleet.count(other => other == kind) }
