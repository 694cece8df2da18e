{"entries": {
  "lesson interlock": {"hints": 0, "trials": [{"words": ["onion"], "grip": 1, "outcome": "perfect"}]},
  "lesson nest": {"hints": 0, "trials": [{"words": ["redder"], "grip": 0, "outcome": "adrift"}]},
  "2027-02-06 noon": {"hints": 0, "trials": [
    {"words": ["fair", "swift", "marsh"], "grip": 8, "outcome": "perfect"}
  ]},
  "2027-03-01 dawn": {"hints": 0, "trials": [
    {"words": ["honest", "sheet"], "grip": 4, "outcome": "moored"},
    {"words": ["hoist", "honest"], "grip": 6, "outcome": "perfect"},
    {"words": ["old"], "grip": 0, "outcome": "adrift"}
  ]},
  "2027-03-01 noon": {"hints": 3, "trials": [
    {"words": ["pearl", "knot", "parrot"], "grip": 10, "outcome": "perfect"}
  ]},
  "2027-03-01 night": {"hints": 2, "trials": [
    {"words": ["aloft", "last", "wade", "rower"], "grip": 10, "outcome": "moored"},
    {"words": ["wade", "last", "rower", "aloft"], "grip": 14, "outcome": "moored"},
    {"words": ["trawler", "aloft", "wade"], "grip": 11, "outcome": "moored"}
  ]}
}}
