{
  "channels": [
    {"channel": 36, "width": 20, "range": {"low": 5170, "high": 5190}},
    {"channel": 40, "width": 20, "range": {"low": 5190, "high": 5210}},
    {"channel": 52, "width": 20, "range": {"low": 5250, "high": 5270}}
  ],
  "forbidden": [{"low": 5250, "high": 5350}],
  "radios": [
    {"name": "hall", "current": {"channel": 36, "width": 20}, "pinned": true,
     "hears": {"lab": -55, "cafe": -85}},
    {"name": "lab", "current": {"channel": 52, "width": 20},
     "hears": {"hall": -58, "cafe": -50}},
    {"name": "cafe", "hears": {"lab": -52}}
  ]
}
