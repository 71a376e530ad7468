// Reads printed conflicts back, as an engineer would.
import ./model
import ./plan { Plan }
import ./show { Carrier }
import ./survey { Conflict }

pub fn number(digits: Str) -> Int {
  digits.replace(".", "").to_int() else panic("expected a number")
}

// Understands a printed conflict, if it only blames `others`, and gives their true frequencies.
pub fn read_conflict(plan: Plan, others: [Carrier], id: Int, text: Str) -> Conflict {
  outside = if plan.show.spacing.band_edge == 0 { "outside" } else { "outside or at the edge of" }
  if text == "{outside} the permitted bands" { return :outside_bands }

  for index, channel in plan.show.occupied {
    edges = "{model.printed(channel.band.low)}-{model.printed(channel.band.high)}"
    band = if channel.band.low == channel.band.high {
      model.printed(channel.band.low)
    } else {
      edges
    }

    if text == "in or beside {channel.name} ({band})" { return :occupied(index) }
  }

  var with_ids = text.replace("this device", "{id}")
  for other in others {
    name = "{plan.show.devices[other.device].name} ({model.printed(other.frequency)})"
    with_ids = with_ids.replace(name, "{other.device}")
  }

  match with_ids.words().list() {
    ["too", "close", "to", a] => :too_close(number(a))
    ["2", "x", a, "-", b, "hits", victim] =>
      :mixing(:third_order(number(a), number(b)), number(victim))
    ["3", "x", a, "-", "2", "x", b, "hits", victim] =>
      :mixing(:fifth_order(number(a), number(b)), number(victim))
    [a, "+", b, "-", c, "hits", victim] =>
      :mixing(:three_way(number(a), number(b), number(c)), number(victim))
    else => panic("expected a conflict")
  }
}
