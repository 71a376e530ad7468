{
  "title": "Cup final",
  "bands": [{ "from_mhz": 470, "to_mhz": 608 }],
  "occupied": [
    { "name": "TV 15", "from_mhz": 476, "to_mhz": 482 },
    { "name": "TV 21", "from_mhz": 512, "to_mhz": 518 },
    { "name": "TV 30", "from_mhz": 566, "to_mhz": 572 }
  ],
  "spacing_khz": {
    "transmitter": 350, "occupied": 250, "third_order": 100, "three_way": 50, "fifth_order": 50,
    "band_edge": 100
  },
  "areas": ["Booth", "Pitch", "Tunnel"],
  "in_range": [["Booth", "Pitch"], ["Pitch", "Tunnel"]],
  "devices": [
    { "name": "Lead mic", "kind": "microphone", "area": "Booth", "commentator": true,
      "tuning": { "from_mhz": 470, "to_mhz": 534, "step_khz": 25 } },
    { "name": "Lead ear", "kind": "earpiece", "area": "Booth", "commentator": true,
      "tuning": { "from_mhz": 554, "to_mhz": 608, "step_khz": 25 } },
    { "name": "Analyst mic", "kind": "microphone", "area": "Booth", "commentator": true,
      "tuning": { "from_mhz": 470, "to_mhz": 534, "step_khz": 25 } },
    { "name": "Analyst ear", "kind": "earpiece", "area": "Booth", "commentator": true,
      "tuning": { "from_mhz": 554, "to_mhz": 608, "step_khz": 25 } },
    { "name": "Referee", "kind": "microphone", "area": "Pitch", "locked_mhz": 518.5,
      "tuning": { "from_mhz": 470, "to_mhz": 534, "step_khz": 25 } },
    { "name": "Reporter mic", "kind": "microphone", "area": "Pitch",
      "tuning": { "from_mhz": 470, "to_mhz": 534, "step_khz": 25 } },
    { "name": "Reporter ear", "kind": "earpiece", "area": "Pitch",
      "tuning": { "from_mhz": 554, "to_mhz": 608, "step_khz": 25 } },
    { "name": "Goal mic", "kind": "microphone", "area": "Pitch",
      "tuning": { "from_mhz": 517.5, "to_mhz": 519.6, "step_khz": 300 } },
    { "name": "Stadium host", "kind": "microphone", "area": "Tunnel", "locked_mhz": 519.05,
      "tuning": { "from_mhz": 470, "to_mhz": 534, "step_khz": 25 } },
    { "name": "Interview mic", "kind": "microphone", "area": "Tunnel",
      "tuning": { "from_mhz": 470, "to_mhz": 534, "step_khz": 25 } }
  ]
}
