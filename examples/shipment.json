{
  "destination": {"country": "GB", "postcode": "BT1 5GS"},
  "parcel": {
    "box": {"name": "long", "sides": [300, 800, 250], "wall": 5, "grams": 700},
    "items": [
      {"name": "drill", "grams": 1800, "sides": [300, 220, 80], "contents": {"lithium_wh": 72}},
      {"name": "battery", "grams": 650, "sides": [120, 80, 70], "contents": {"lithium_wh": 90}},
      {"name": "paint", "grams": 420, "sides": [200, 65, 65], "contents": {"aerosol_ml": 400}},
      {"name": "gloves", "grams": 90, "sides": [220, 120, 30]}
    ]
  }
}
