{
  "instruments": [
    {
      "instrument": "radar A",
      "figures": 6,
      "percent": null,
      "verdict": "no_sign",
      "rivals": []
    },
    {
      "instrument": "radar B",
      "figures": 6,
      "percent": null,
      "verdict": "no_sign",
      "rivals": []
    },
    {
      "instrument": "meter",
      "figures": 5,
      "percent": 2.50,
      "verdict": "off",
      "rivals": []
    },
    {
      "instrument": "dip",
      "figures": 5,
      "percent": 1.27,
      "verdict": "off",
      "rivals": [
        "hose"
      ]
    },
    {
      "instrument": "hose",
      "figures": 4,
      "percent": -1.25,
      "verdict": "off",
      "rivals": [
        "dip"
      ]
    }
  ]
}
