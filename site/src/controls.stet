// What passes between the page's controls and the world. The controls leave orders here, which the
// world takes once a frame, and they show the report that it leaves in return.
import ./report { Report }
import ./world { Order }

pub var report: Report? = none

var orders: List<Order> = []

pub fn send(order: Order) { @orders.push(order) }

pub fn take_orders() -> List<Order> { replace(edit @orders, []) }

pub fn publish(latest: Report) { @report = latest }
