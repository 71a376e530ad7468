// Show files and saved plans, as text, for the tests that run the command.

pub const cup_final: Str = embed "../examples/cup-final.json"
pub const cup_final_sheets: Str = embed "../examples/cup-final.txt"

pub const cup_final_plan = """
  \{"devices": [
    \{"name": "Lead mic", "mhz": 470.100, "spares": [534.000, 501.775]},
    \{"name": "Lead ear", "mhz": 554.000, "spares": [607.900, 581.500]},
    \{"name": "Analyst mic", "mhz": 470.500, "spares": [533.650, 502.125]},
    \{"name": "Analyst ear", "mhz": 554.350, "spares": [607.550, 581.150]},
    \{"name": "Referee", "mhz": 518.500, "spares": []},
    \{"name": "Reporter mic", "mhz": 471.000, "spares": [533.300, 502.475]},
    \{"name": "Reporter ear", "mhz": 554.800, "spares": [607.200, 580.800]},
    \{"name": "Stadium host", "mhz": 519.050, "spares": []},
    \{"name": "Interview mic", "mhz": 470.100, "spares": [534.000, 502.125]}
  ]}

  """

pub const old_plan = plan_file([entry("Runner", "540")])

// Unlike `replace`, this fails the test if there's nothing to change.
pub fn edited(text: Str, before: Str, after: Str) -> Text {
  expect text.contains(before)
  text.replace(before, after)
}

pub fn with_occupied(show: Str, occupied: Str) -> Text {
  edited(show, `"occupied": [`, "\"occupied\": [{occupied},")
}

pub fn cup_final_with_bad_lock() -> Text { edited(cup_final, "519.05", "518.6") }

// The commentator's lowest frequency is the only one that the guest has.
pub fn tight_fit(
  low: Str = "500",
  high: Str = "501",
  limit: Int = 350,
  guest: Str = "Guest",
) -> Text {
  """
    \{
      "bands": [\{ {range(low, high)} }],
      "occupied": [],
      "spacing_khz": \{
        "transmitter": {limit}, "occupied": {limit},
        "third_order": {limit}, "three_way": {limit}, "fifth_order": {limit}
      },
      "areas": ["Booth"],
      "in_range": [],
      "devices": [
        {microphone(guest, range(low, low), 1, area: "booth")},
        {commentator("Lead", range(low, high), 1, area: "BOOTH")}
      ]
    }
    """
}

// A show that has only a booth, and no occupied channels.
pub fn derby(bands: [Text], devices: [Text], band_edge: Int? = none) -> Text {
  show_file(bands, [], band_edge, `"areas": ["Booth"], "in_range": []`, devices)
}

// A show that has one wide band, and a pitch in range of the booth.
pub fn match_day(devices: [Text], occupied: [Text] = [], band_edge: Int? = none) -> Text {
  areas = `"areas": ["Booth", "Pitch"], "in_range": [["Booth", "Pitch"]]`
  show_file([range("470", "608")], occupied, band_edge, areas, devices)
}

fn show_file(
  bands: [Text],
  occupied: [Text],
  band_edge: Int?,
  areas: Str,
  devices: [Text],
) -> Text {
  band_list = bands.map(band => "\{ {band} }").join(", ")
  margin = if band_edge is some(khz) { ", \"band_edge\": {khz}" } else { "" }
  """
    \{
      "title": "Derby", "bands": [{band_list}], "occupied": [{occupied.join(", ")}],
      "spacing_khz": \{
        "transmitter": 350, "occupied": 250{margin},
        "third_order": 100, "three_way": 50, "fifth_order": 50
      },
      {areas}, "devices": [{devices.join(", ")}]
    }
    """
}

pub fn range(from_mhz: Str, to_mhz: Str) -> Text {
  "\"from_mhz\": {from_mhz}, \"to_mhz\": {to_mhz}"
}

pub fn channel(name: Str, band: Str) -> Text { "\{ \"name\": \"{name}\", {band} }" }

pub fn drone(mhz: Str) -> Text { channel("Drone", range(mhz, mhz)) }

pub fn microphone(
  name: Str,
  tuning: Str,
  step_khz: Int = 25,
  area: Str = "Booth",
  lock: Str? = none,
) -> Text {
  device(
    name,
    tuning,
    step_khz,
    area,
    if lock is some(mhz) { ", \"locked_mhz\": {mhz}" } else { "" },
  )
}

pub fn commentator(name: Str, tuning: Str, step_khz: Int = 25, area: Str = "Booth") -> Text {
  device(name, tuning, step_khz, area, `, "commentator": true`)
}

pub fn on_pitch(name: Str, tuning: Str, step_khz: Int = 25) -> Text {
  microphone(name, tuning, step_khz, area: "Pitch")
}

pub fn locked_on_pitch(name: Str, mhz: Str) -> Text {
  microphone(name, range("470", "534"), area: "Pitch", lock: mhz)
}

// `more` is any further fields, each after a comma.
fn device(name: Str, tuning: Str, step_khz: Int, area: Str, more: Str) -> Text {
  """
    \{ "name": "{name}", "kind": "microphone", "area": "{area}",
      "tuning": \{ {tuning}, "step_khz": {step_khz} }{more} }
    """
}

pub fn plan_file(entries: [Text]) -> Text { "\{\"devices\": [{entries.join(", ")}]}" }

// One device of a saved plan. `spares` is JSON, so that a test can get it wrong.
pub fn entry(name: Str, mhz: Str, spares: Str? = none) -> Text {
  listed = if spares is some(list) { ", \"spares\": {list}" } else { "" }
  "\{\"name\": \"{name}\", \"mhz\": {mhz}{listed}}"
}
