// The keyboard's shortcuts, each of which a control can give too, and the keys that move the hand.
import shading { Vec2, vec2 }
import widgets/shortcuts { Command }
import ./world { Order, Pace }

// `pace` is the present one, so that pressing its key again goes back to real time.
pub fn commands(pace: Pace) -> List<Command<Order>> {
  [
    Command { id: :take_tool(:bump), label: "Take the shovel, for bumps", keys: "1" },
    Command { id: :take_tool(:pothole), label: "Take the shovel, for potholes", keys: "2" },
    Command { id: :take_tool(:blade), label: "Take the blade", keys: "3" },
    Command { id: :choose_next, label: "Choose the next lane", keys: "l" },
    Command { id: :add(:car), label: "Add a car", keys: "c" },
    Command { id: :add(:truck), label: "Add a truck", keys: "t" },
    Command { id: :add(:square), label: "Add square wheels", keys: "q" },
    Command { id: toggle(:paused, pace), label: "Pause", keys: "p" },
    Command { id: toggle(:slow, pace), label: "Slow motion", keys: "s" },
    Command { id: toggle(:fast, pace), label: "Time-lapse", keys: "f" },
    Command { id: :toggle_ride, label: "Ride along", keys: "r" },
    Command { id: :new_road_or_lane, label: "New road, or new lane", keys: "n" },
    Command { id: :toggle_record, label: "Open or close the record", keys: "e" },
  ]
}

// The key that gives an order, for a control's tooltip.
pub fn key_for(order: Order) -> Text? {
  keyed: Order = if order is :choose(_) { :choose_next } else { order }
  commands(:normal).first_where(command => command.id == keyed)?.keys.upper_ascii()
}

fn toggle(wanted: Pace, present: Pace) -> Order {
  :set_pace(if wanted == present { :normal } else { wanted })
}

pub table direction_of(key: Str) -> Vec2? {
  "ArrowLeft"  => vec2(-1, 0)
  "ArrowRight" => vec2(1, 0)
  "ArrowUp"    => vec2(0, -1)
  "ArrowDown"  => vec2(0, 1)
  else         => none
}
