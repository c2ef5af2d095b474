// What passes between the page's controls and the world. The controls leave orders here, which the
// world takes once a frame, and they show the report that it leaves in return.
import ./report { Report }
import ./world { Order }

pub var report: Report? = none

// The clock is kept apart from the report, which comes too seldom for it to tick evenly.
pub var second = 0

var orders: List<Order> = []

pub fn send(order: Order) { @orders.push(order) }

pub fn take_orders() -> List<Order> { replace(edit @orders, []) }

pub fn publish(latest: Report) { @report = latest }

pub fn set_clock(latest: Int) { @second = latest }
