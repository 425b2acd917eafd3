{
  "start": "2027-01",
  "years": 4,
  "winter": "Nov-Feb",
  "families": [
    {
      "name": "Cereals",
      "gap_months": 12
    },
    {
      "name": "Legumes",
      "gap_months": 36
    },
    {
      "name": "Brassicas",
      "gap_months": 36
    },
    {
      "name": "Beets",
      "gap_months": 24
    },
    {
      "name": "Maize",
      "gap_months": 12
    },
    {
      "name": "Grasses",
      "gap_months": 0
    }
  ],
  "crops": [
    {
      "name": "Wheat",
      "family": "Cereals",
      "windows": "Sep-Oct",
      "months": 11,
      "feed": 8.00
    },
    {
      "name": "Barley",
      "family": "Cereals",
      "windows": "Mar-Apr",
      "months": 6,
      "feed": 5.50
    },
    {
      "name": "Beans",
      "family": "Legumes",
      "windows": "Feb-Mar, Oct-Nov",
      "months": 8,
      "feed": 4.00
    },
    {
      "name": "Kale",
      "family": "Brassicas",
      "windows": "May-Jul",
      "months": 8,
      "feed": 9.00
    },
    {
      "name": "Fodder beet",
      "family": "Beets",
      "windows": "Apr-May",
      "months": 7,
      "feed": 16.00
    },
    {
      "name": "Maize",
      "family": "Maize",
      "windows": "Apr-May",
      "months": 6,
      "feed": 14.00
    },
    {
      "name": "Grass ley",
      "family": "Grasses",
      "windows": "Mar-Apr, Aug-Sep",
      "months": 12,
      "feed": 10.00
    },
    {
      "name": "Cover rye",
      "family": "Grasses",
      "windows": "Sep-Nov",
      "months": 5,
      "feed": 0.00
    }
  ],
  "fields": [
    {
      "name": "Top Field",
      "area": 6.00,
      "height": 14.50,
      "past": [
        {
          "crop": "Wheat",
          "sown": "2026-09",
          "harvested": "2027-07"
        }
      ],
      "lane": [
        {
          "sow": "Kale"
        },
        {
          "sow": "Fodder beet"
        },
        {
          "sow": "Cover rye"
        },
        {
          "sow": "Barley"
        },
        {
          "sow": "Wheat"
        }
      ]
    },
    {
      "name": "Church Piece",
      "area": 4.50,
      "height": 9.00,
      "past": [
        {
          "crop": "Beans",
          "sown": "2026-02",
          "harvested": "2026-09"
        }
      ],
      "lane": [
        {
          "sow": "Barley"
        },
        {
          "sow": "Grass ley"
        },
        {
          "sow": "Beans"
        },
        {
          "sow": "Wheat"
        },
        {
          "sow": "Grass ley"
        }
      ]
    },
    {
      "name": "Long Meadow",
      "area": 8.00,
      "height": 3.20,
      "past": [
        {
          "crop": "Barley",
          "sown": "2026-03",
          "harvested": "2026-08"
        }
      ],
      "lane": [
        {
          "sow": "Maize"
        },
        {
          "sow": "Wheat"
        },
        {
          "rest": 6
        },
        {
          "sow": "Fodder beet"
        },
        {
          "sow": "Cover rye"
        },
        {
          "sow": "Maize"
        }
      ]
    },
    {
      "name": "River Ham",
      "area": 10.00,
      "height": 1.80,
      "past": [
        {
          "crop": "Grass ley",
          "sown": "2026-04",
          "harvested": "2027-03"
        }
      ],
      "lane": [
        {
          "sow": "Grass ley"
        },
        {
          "sow": "Maize"
        },
        {
          "sow": "Cover rye"
        },
        {
          "sow": "Kale"
        },
        {
          "sow": "Barley"
        }
      ]
    }
  ]
}
