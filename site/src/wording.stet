// How hours and figures are put into words, wherever they're shown.
import ../../share/flow { Flow, whole }
import ../../share/slots { Hours, slots_per_hour, span_label }

pub fn hour_span(position: Size, hours: Hours) -> Text {
  start = hours.first_slot() + position
  span_label(start, start + slots_per_hour)
}

pub fn vehicles(flow: Flow) -> Text { whole(flow.parts()).with_noun("vehicle", "vehicles") }

pub fn motor_vehicles(number: Int) -> Text { number.with_noun("motor vehicle", "motor vehicles") }

pub fn people(number: Int) -> Text { number.with_noun("person", "people") }

pub fn children(number: Int) -> Text { number.with_noun("child", "children") }
