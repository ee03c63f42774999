{
  "phrase": ["ti", "rest", "dha"],
  "cycle": {"sections": [{"beats": 2}, {"beats": 3}, {"beats": 2, "is_khali": true}, {"beats": 3}]},
  "subdivision": 2,
  "tempo": 75,
  "held": {"start": 19}
}
