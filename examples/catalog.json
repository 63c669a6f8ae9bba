{
  "postcode_formats": {"GB": ["A9 9AA", "A99 9AA", "AA9 9AA", "AA99 9AA", "A9A 9AA", "AA9A 9AA"]},
  "boxes": [
    {"name": "small", "sides": [250, 180, 120], "wall": 3, "grams": 120, "max_load_grams": 5000},
    {"name": "medium", "sides": [450, 350, 160], "wall": 4, "grams": 350, "max_load_grams": 15000},
    {"name": "large", "sides": [600, 400, 400], "wall": 6, "grams": 900}
  ],
  "services": [
    {
      "name": "Ground",
      "countries": ["GB", "IE"],
      "max_grams": 30000,
      "min_sides": [140, 90, 10],
      "standard": {"max_sides": [600, 450, 450]},
      "oversize": {"max_length": 1750, "max_length_plus_girth": 3000},
      "carries": {"lithium_wh": {"max_per_parcel": 300}, "aerosol_ml": {"max_per_parcel": 1000}},
      "rates": [
        {
          "countries": ["GB"],
          "bands": [
            {"up_to_grams": 2000, "price": 520},
            {"up_to_grams": 10000, "price": 1150},
            {"up_to_grams": 30000, "price": 1690}
          ],
          "oversize_surcharge": 1200,
          "goods_surcharges": {"lithium_wh": 400}
        },
        {"countries": ["IE"], "bands": [{"up_to_grams": 30000, "price": 2400}]}
      ]
    },
    {
      "name": "Express",
      "countries": ["GB", "IE", "FR"],
      "banned_areas": [{"country": "GB", "postcode_prefix": "ZE"}],
      "max_grams": 10000,
      "standard": {"max_length": 600, "max_girth": 1200},
      "carries": {"lithium_wh": {"max_per_parcel": 200}, "aerosol_ml": {"max_per_parcel": 500}},
      "keep_apart": [["lithium_wh", "aerosol_ml"]],
      "rates": [
        {
          "countries": ["GB", "IE"],
          "bands": [{"up_to_grams": 2000, "price": 690}, {"up_to_grams": 10000, "price": 1290}],
          "goods_surcharges": {"aerosol_ml": 300}
        }
      ]
    },
    {
      "name": "Air",
      "countries": ["GB", "IE", "FR", "US"],
      "max_grams": 20000,
      "standard": {"max_length_plus_girth": 3000},
      "carries": {
        "lithium_wh": {"max_per_parcel": 200},
        "aerosol_ml": {"banned_areas": [{"country": "GB", "postcode_prefix": "BT"}]}
      },
      "rates": [
        {
          "countries": ["GB", "IE", "FR"],
          "bands": [
            {"up_to_grams": 2000, "price": 600},
            {"up_to_grams": 6000, "price": 840},
            {"up_to_grams": 20000, "price": 2100}
          ],
          "volumetric_divisor": 5000
        }
      ]
    }
  ]
}
