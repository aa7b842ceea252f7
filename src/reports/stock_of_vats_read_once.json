{
  "disagreements": [],
  "pairings": [],
  "balances": [
    {
      "of": {
        "kind": "vat",
        "name": "A",
        "from": null,
        "to": "2026-10-03 08:00"
      },
      "opening": 3500,
      "inflow": 2500,
      "outflow": 0,
      "loss": 0,
      "unexplained": 0,
      "closing": 6000,
      "in_doubt": false
    },
    {
      "of": {
        "kind": "vat",
        "name": "A",
        "from": "2026-10-03 08:00",
        "to": "2026-10-08 08:00"
      },
      "opening": 6000,
      "inflow": 0,
      "outflow": 0,
      "loss": 0,
      "unexplained": 0,
      "closing": 6000,
      "in_doubt": false
    },
    {
      "of": {
        "kind": "vat",
        "name": "A",
        "from": "2026-10-08 08:00",
        "to": null
      },
      "opening": 6000,
      "inflow": 0,
      "outflow": 1000,
      "loss": 0,
      "unexplained": 0,
      "closing": 5000,
      "in_doubt": false
    },
    {
      "of": {
        "kind": "vat",
        "name": "B",
        "from": "2026-10-03 08:00",
        "to": null
      },
      "opening": 0,
      "inflow": 996,
      "outflow": 0,
      "loss": 0,
      "unexplained": 0,
      "closing": 996,
      "in_doubt": false
    },
    {
      "of": {
        "kind": "transfer",
        "name": "T1",
        "from": "2026-10-02 08:00",
        "to": "2026-10-02 08:00"
      },
      "opening": 0,
      "inflow": 2500,
      "outflow": 2500,
      "loss": 0,
      "unexplained": 0,
      "closing": 0,
      "in_doubt": false
    },
    {
      "of": {
        "kind": "transfer",
        "name": "T2",
        "from": "2026-10-09 08:00",
        "to": "2026-10-09 08:00"
      },
      "opening": 0,
      "inflow": 1000,
      "outflow": 996,
      "loss": 4,
      "unexplained": 0,
      "closing": 0,
      "in_doubt": false
    }
  ],
  "withheld": [],
  "quantities": [
    {
      "name": "A at the start",
      "reconciled": 3500,
      "measurements": []
    },
    {
      "name": "A at 2026-10-03 08:00",
      "reconciled": 6000,
      "measurements": [
        {
          "source": "radar, readings.csv:2",
          "recorded": 6000.000,
          "uncertainty": 10.000,
          "correction": 0.000,
          "permitted": 30.000,
          "flagged": false,
          "standing": "checked"
        }
      ]
    },
    {
      "name": "loss in A from the start to 2026-10-03 08:00",
      "reconciled": 0,
      "measurements": [
        {
          "source": "none expected",
          "recorded": 0.000,
          "uncertainty": 0.001,
          "correction": 0.000,
          "permitted": 1.000,
          "flagged": false,
          "standing": "unchecked"
        }
      ]
    },
    {
      "name": "A at 2026-10-08 08:00",
      "reconciled": 6000,
      "measurements": [
        {
          "source": "radar, readings.csv:3",
          "recorded": 6000.000,
          "uncertainty": 10.000,
          "correction": 0.000,
          "permitted": 30.000,
          "flagged": false,
          "standing": "checked"
        }
      ]
    },
    {
      "name": "loss in A from 2026-10-03 08:00 to 2026-10-08 08:00",
      "reconciled": 0,
      "measurements": [
        {
          "source": "none expected",
          "recorded": 0.000,
          "uncertainty": 0.001,
          "correction": 0.000,
          "permitted": 1.000,
          "flagged": false,
          "standing": "checked"
        }
      ]
    },
    {
      "name": "A at the end",
      "reconciled": 5000,
      "measurements": []
    },
    {
      "name": "loss in A from 2026-10-08 08:00 to the end",
      "reconciled": 0,
      "measurements": [
        {
          "source": "none expected",
          "recorded": 0.000,
          "uncertainty": 0.001,
          "correction": 0.000,
          "permitted": 1.000,
          "flagged": false,
          "standing": "unchecked"
        }
      ]
    },
    {
      "name": "C at 2026-10-05 08:00",
      "reconciled": 750,
      "measurements": [
        {
          "source": "dip, readings.csv:4",
          "recorded": 750.000,
          "uncertainty": 25.000,
          "correction": 0.000,
          "permitted": 75.000,
          "flagged": false,
          "standing": "unchecked"
        }
      ]
    },
    {
      "name": "B at 2026-10-03 08:00",
      "reconciled": 0,
      "measurements": [
        {
          "source": "radar, readings.csv:5",
          "recorded": 0.000,
          "uncertainty": 10.000,
          "correction": 0.000,
          "permitted": 30.000,
          "flagged": false,
          "standing": "unchecked"
        }
      ]
    },
    {
      "name": "B at the end",
      "reconciled": 996,
      "measurements": []
    },
    {
      "name": "loss in B from 2026-10-03 08:00 to the end",
      "reconciled": 0,
      "measurements": [
        {
          "source": "none expected",
          "recorded": 0.000,
          "uncertainty": 0.001,
          "correction": 0.000,
          "permitted": 1.000,
          "flagged": false,
          "standing": "unchecked"
        }
      ]
    },
    {
      "name": "T1 leaving outside",
      "reconciled": 2500,
      "measurements": []
    },
    {
      "name": "T1 reaching A",
      "reconciled": 2500,
      "measurements": [
        {
          "source": "meter, transfers.csv:2",
          "recorded": 2500.000,
          "uncertainty": 6.000,
          "correction": 0.000,
          "permitted": 18.000,
          "flagged": false,
          "standing": "unchecked"
        }
      ]
    },
    {
      "name": "loss in transfer T1",
      "reconciled": 0,
      "measurements": [
        {
          "source": "none expected",
          "recorded": 0.000,
          "uncertainty": 0.001,
          "correction": 0.000,
          "permitted": 1.000,
          "flagged": false,
          "standing": "unchecked"
        }
      ]
    },
    {
      "name": "T2 leaving A",
      "reconciled": 1000,
      "measurements": [
        {
          "source": "meter, transfers.csv:3",
          "recorded": 1000.000,
          "uncertainty": 3.000,
          "correction": 0.000,
          "permitted": 9.000,
          "flagged": false,
          "standing": "checked"
        }
      ]
    },
    {
      "name": "T2 reaching B",
      "reconciled": 996,
      "measurements": [
        {
          "source": "meter, transfers.csv:3",
          "recorded": 996.000,
          "uncertainty": 2.992,
          "correction": 0.000,
          "permitted": 8.976,
          "flagged": false,
          "standing": "checked"
        }
      ]
    },
    {
      "name": "loss in transfer T2",
      "reconciled": 4,
      "measurements": [
        {
          "source": "transfers.csv:3",
          "recorded": 4.000,
          "uncertainty": 2.000,
          "correction": 0.000,
          "permitted": 6.000,
          "flagged": false,
          "standing": "checked"
        }
      ]
    }
  ],
  "flagged_spread_losses": [],
  "stock": {
    "vats": [
      {
        "vat": "A",
        "from": null,
        "to": null,
        "opening": 3500,
        "inflow": 2500,
        "outflow": 1000,
        "loss": 0,
        "unexplained": 0,
        "closing": 5000,
        "in_doubt": false
      },
      {
        "vat": "C",
        "from": "2026-10-05 08:00",
        "to": "2026-10-05 08:00",
        "opening": 750,
        "inflow": 0,
        "outflow": 0,
        "loss": 0,
        "unexplained": 0,
        "closing": 750,
        "in_doubt": false
      },
      {
        "vat": "B",
        "from": "2026-10-03 08:00",
        "to": null,
        "opening": 0,
        "inflow": 996,
        "outflow": 0,
        "loss": 0,
        "unexplained": 0,
        "closing": 996,
        "in_doubt": false
      }
    ],
    "all_vats": {
      "opening": 4250,
      "inflow": 3496,
      "outflow": 1000,
      "loss": 0,
      "unexplained": 0,
      "closing": 6746,
      "in_doubt": false
    }
  }
}
