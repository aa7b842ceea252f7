{
  "disagreements": [],
  "pairings": [],
  "balances": [
    {
      "of": {
        "kind": "vat",
        "name": "A",
        "from": "2026-10-01 08:00",
        "to": "2026-10-02 08:00"
      },
      "opening": 900,
      "inflow": 0,
      "outflow": 0,
      "loss": 10,
      "unexplained": 28,
      "closing": 862,
      "in_doubt": true
    },
    {
      "of": {
        "kind": "vat",
        "name": "A",
        "from": "2026-10-02 08:00",
        "to": "2026-10-03 08:00"
      },
      "opening": 862,
      "inflow": 0,
      "outflow": 0,
      "loss": 10,
      "unexplained": 28,
      "closing": 824,
      "in_doubt": true
    }
  ],
  "withheld": [],
  "quantities": [
    {
      "name": "A at 2026-10-01 08:00",
      "reconciled": 900,
      "measurements": [
        {
          "source": "scale, readings.csv:2",
          "recorded": 900.000,
          "uncertainty": 0.100,
          "correction": 0.000,
          "permitted": 1.000,
          "flagged": false,
          "standing": "checked"
        }
      ]
    },
    {
      "name": "A at 2026-10-02 08:00",
      "reconciled": 862,
      "measurements": [
        {
          "source": "scale, readings.csv:3",
          "recorded": 862.000,
          "uncertainty": 0.100,
          "correction": 0.000,
          "permitted": 1.000,
          "flagged": false,
          "standing": "checked"
        }
      ]
    },
    {
      "name": "loss in A from 2026-10-01 08:00 to 2026-10-02 08:00",
      "reconciled": 38,
      "measurements": [
        {
          "source": "losses.csv:2",
          "recorded": 10.000,
          "uncertainty": 9.899,
          "correction": 28.000,
          "permitted": 29.697,
          "flagged": false,
          "standing": "checked"
        }
      ]
    },
    {
      "name": "A at 2026-10-03 08:00",
      "reconciled": 824,
      "measurements": [
        {
          "source": "scale, readings.csv:4",
          "recorded": 824.000,
          "uncertainty": 0.100,
          "correction": 0.000,
          "permitted": 1.000,
          "flagged": false,
          "standing": "checked"
        }
      ]
    },
    {
      "name": "loss in A from 2026-10-02 08:00 to 2026-10-03 08:00",
      "reconciled": 38,
      "measurements": [
        {
          "source": "losses.csv:2",
          "recorded": 10.000,
          "uncertainty": 9.899,
          "correction": 28.000,
          "permitted": 29.697,
          "flagged": false,
          "standing": "checked"
        }
      ]
    },
    {
      "name": "B at 2026-10-01 08:00",
      "reconciled": null,
      "measurements": []
    }
  ],
  "flagged_spread_losses": [
    {
      "name": "loss spread over A from 2026-10-01 08:00 to 2026-10-03 08:00",
      "reconciled": 76,
      "measurements": [
        {
          "source": "losses.csv:2",
          "recorded": 20.000,
          "uncertainty": 14.000,
          "correction": 56.000,
          "permitted": 42.000,
          "flagged": true,
          "standing": "checked"
        }
      ]
    }
  ],
  "stock": {
    "vats": [
      {
        "vat": "A",
        "from": "2026-10-01 08:00",
        "to": "2026-10-03 08:00",
        "opening": 900,
        "inflow": 0,
        "outflow": 0,
        "loss": 20,
        "unexplained": 56,
        "closing": 824,
        "in_doubt": true
      },
      {
        "vat": "B",
        "from": "2026-10-01 08:00",
        "to": "2026-10-01 08:00",
        "opening": null,
        "inflow": null,
        "outflow": null,
        "loss": null,
        "unexplained": null,
        "closing": null,
        "in_doubt": false
      }
    ],
    "all_vats": {
      "opening": null,
      "inflow": null,
      "outflow": null,
      "loss": null,
      "unexplained": null,
      "closing": null,
      "in_doubt": true
    }
  }
}
