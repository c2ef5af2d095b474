// What passes between the page's controls and the world. The controls leave orders here, and the
// world takes them once a frame.
import ./hand { Tool }
import ./world { Order }

pub var tool = Tool.bump

var orders: List<Order> = []

pub fn send(order: Order) { @orders.push(order) }

pub fn take_orders() -> List<Order> { replace(edit @orders, []) }

pub fn choose_tool(chosen: Tool) {
  @tool = chosen
  send(:take_tool(chosen))
}
