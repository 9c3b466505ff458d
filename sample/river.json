{
  "name": "River Arle",
  "start": "2027-04-12T00:00:00Z",
  "dams": [
    {
      "name": "High Tarn",
      "shape": [[580, 0], [595, 9], [605, 22], [612, 36], [616, 46]],
      "lower_level": 598, "upper_level": 614, "start_level": 610.5,
      "turbine_capacity": 180, "min_flow": 12,
      "travel_minutes": 180, "spread_minutes": 75
    },
    {
      "name": "Alder Gorge",
      "shape": [[402, 0], [412, 2.5], [418, 6], [423, 10.5]],
      "lower_level": 413, "upper_level": 421, "start_level": 418.6,
      "turbine_capacity": 210, "min_flow": 15,
      "travel_minutes": 330, "spread_minutes": 120
    },
    {
      "name": "Kettle Falls",
      "shape": [[231, 0], [238, 4], [243, 10], [247, 17]],
      "lower_level": 239, "upper_level": 246, "start_level": 242.8,
      "turbine_capacity": 320, "min_flow": 25,
      "travel_minutes": 240, "spread_minutes": 100
    },
    {
      "name": "Saltford",
      "shape": [[48, 0], [53, 3], [56, 7], [58, 11]],
      "lower_level": 53.5, "upper_level": 57, "start_level": 55.4,
      "turbine_capacity": 260, "min_flow": 30
    }
  ]
}
