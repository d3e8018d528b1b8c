{
  "wfc": {
    "science": [
      {"kind": "flat", "count": 2, "same": ["binning", "filter"], "max_days": 7},
      {"kind": "bias", "count": 2, "same": ["binning"], "max_days": 3}
    ],
    "flat": [
      {"kind": "bias", "count": 2, "same": ["binning"], "max_days": 3}
    ],
    "bias": []
  }
}
