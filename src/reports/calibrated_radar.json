{
  "disagreements": [],
  "pairings": [],
  "balances": [
    {
      "of": {
        "kind": "vat",
        "name": "A",
        "from": "2026-10-01 08:00",
        "to": "2026-10-02 08:00"
      },
      "opening": 5000,
      "inflow": 0,
      "outflow": 0,
      "loss": 0,
      "unexplained": 0,
      "closing": 5000,
      "in_doubt": false
    }
  ],
  "withheld": [],
  "quantities": [
    {
      "name": "A at 2026-10-01 08:00",
      "reconciled": 5000,
      "measurements": [
        {
          "source": "radar, readings.csv:2",
          "recorded": 4950.000,
          "adjusted": 5000.000,
          "uncertainty": 10.900,
          "correction": 0.000,
          "permitted": 32.700,
          "flagged": false,
          "standing": "checked"
        },
        {
          "source": "dip, readings.csv:3",
          "recorded": 5000.000,
          "uncertainty": 25.000,
          "correction": 0.000,
          "permitted": 75.000,
          "flagged": false,
          "standing": "checked"
        }
      ]
    },
    {
      "name": "A at 2026-10-02 08:00",
      "reconciled": 5000,
      "measurements": [
        {
          "source": "radar, readings.csv:4",
          "recorded": 5002.500,
          "adjusted": 5000.000,
          "uncertainty": 11.005,
          "correction": 0.000,
          "permitted": 33.015,
          "flagged": false,
          "standing": "checked"
        }
      ]
    },
    {
      "name": "loss in A from 2026-10-01 08:00 to 2026-10-02 08:00",
      "reconciled": 0,
      "measurements": [
        {
          "source": "none expected",
          "recorded": 0.000,
          "uncertainty": 0.001,
          "correction": 0.000,
          "permitted": 1.000,
          "flagged": false,
          "standing": "checked"
        }
      ]
    }
  ],
  "flagged_spread_losses": []
}
