{
  "brightness": { "min": 20000, "max": 40000 },
  "mount_move": 3,
  "cameras": [
    {
      "name": "wide",
      "exposure": { "min": 1, "max": 20 },
      "readout": 6,
      "filter_change": 4,
      "filters": [
        { "name": "L", "pictures": 5, "sensitivity": 3 },
        { "name": "R", "pictures": 5, "sensitivity": 0.7 },
        { "name": "G", "pictures": 5, "sensitivity": 1 },
        { "name": "B", "pictures": 5, "sensitivity": 1.4 }
      ]
    },
    {
      "name": "deep",
      "exposure": { "min": 2, "max": 30 },
      "readout": 14,
      "filter_change": 6,
      "filters": [
        { "name": "U", "pictures": 4, "sensitivity": 0.08 },
        { "name": "V", "pictures": 4, "sensitivity": 0.6 },
        { "name": "I", "pictures": 4, "sensitivity": 0.3 }
      ]
    },
    {
      "name": "narrow",
      "exposure": { "min": 1, "max": 20 },
      "readout": 10,
      "filter_change": 5,
      "filters": [
        { "name": "Ha", "pictures": 9, "sensitivity": 0.025 },
        { "name": "OIII", "pictures": 9, "sensitivity": 0.035 },
        { "name": "SII", "pictures": 9, "sensitivity": 0.02 }
      ]
    }
  ],
  "simulation": { "sky": 160000, "halving_time": 200, "noise": 0.01, "sensitivity_error": 0.1 }
}
