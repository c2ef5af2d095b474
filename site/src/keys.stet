// The keyboard's shortcuts. Each is an order that a control can give too.
import widgets/shortcuts { Command }
import ./world { Order, Pace }

// `pace` is the present one, so that pressing its key again goes back to real time.
pub fn commands(pace: Pace) -> List<Command<Order>> {
  [
    Command { id: :take_tool(:bump), label: "Take the shovel, for bumps", keys: "1" },
    Command { id: :take_tool(:pothole), label: "Take the shovel, for potholes", keys: "2" },
    Command { id: :take_tool(:blade), label: "Take the blade", keys: "3" },
    Command { id: :add(:car), label: "Add a car", keys: "c" },
    Command { id: :add(:truck), label: "Add a truck", keys: "t" },
    Command { id: :add(:square), label: "Add square wheels", keys: "q" },
    Command { id: toggle(:paused, pace), label: "Pause", keys: "p" },
    Command { id: toggle(:slow, pace), label: "Slow motion", keys: "s" },
    Command { id: toggle(:fast, pace), label: "Time-lapse", keys: "f" },
    Command { id: :toggle_ride, label: "Ride along", keys: "r" },
    Command { id: :resurface, label: "New road", keys: "n" },
  ]
}

// The key that gives an order, for a control's tooltip.
pub fn key_for(order: Order) -> Text? {
  commands(:normal).first_where(command => command.id == order)?.keys.upper_ascii()
}

fn toggle(wanted: Pace, present: Pace) -> Order {
  :set_pace(if wanted == present { :normal } else { wanted })
}
