{
  "day_rate": 480,
  "outer_hour_rate": 150,
  "trusted_harbor_minutes": 720,
  "least_voyage_minutes": 480,
  "harbors": [
    {"name": "Myre", "outline": [[-600, -500], [700, -500], [700, 400], [0, 700], [-600, 400]]},
    {"name": "Andenes", "outline": [[19400, 54500], [20600, 54500], [20600, 55600], [19400, 55600]]}
  ],
  "zones": [
    {
      "name": "Coast",
      "outline": [[-30000, -150000], [200000, -150000], [200000, 200000], [30000, 200000],
                  [-5000, 60000], [-22000, 0]]
    },
    {
      "name": "Bank",
      "hour_rate": 25,
      "outline": [[-30000, -150000], [-22000, 0], [-5000, 60000], [30000, 200000],
                  [-20000, 200000], [-70000, 0], [-80000, -150000]]
    }
  ]
}
