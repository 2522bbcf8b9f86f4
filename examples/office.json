{
  "channels": [
    {"channel": 36, "width": 20, "range": {"low": 5170, "high": 5190}},
    {"channel": 40, "width": 20, "range": {"low": 5190, "high": 5210}},
    {"channel": 44, "width": 20, "range": {"low": 5210, "high": 5230}},
    {"channel": 48, "width": 20, "range": {"low": 5230, "high": 5250}},
    {"channel": 52, "width": 20, "range": {"low": 5250, "high": 5270}},
    {"channel": 38, "width": 40, "range": {"low": 5170, "high": 5210}},
    {"channel": 46, "width": 40, "range": {"low": 5210, "high": 5250}},
    {"channel": 42, "width": 80, "range": {"low": 5170, "high": 5250}}
  ],
  "forbidden": [{"low": 5250.001, "high": 5350}],
  "radios": [
    {"name": "lobby", "current": {"channel": 36, "width": 20}, "pinned": true,
     "hears": {"lab": -55, "cafe": -62, "attic": -90}},
    {"name": "lab", "current": {"channel": 52, "width": 20},
     "hears": {"lobby": -58, "cafe": -48}},
    {"name": "cafe",
     "hears": {"lobby": -60, "lab": -85, "attic": -80}},
    {"name": "attic", "current": {"channel": 42, "width": 80},
     "hears": {"lab": -88}}
  ],
  "replan": ["lab", "cafe"]
}
