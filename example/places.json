{
  "website": {"url": "http://127.0.0.1:8700/website/menu.html"},
  "services": [
    {
      "name": "Dashly",
      "url": "http://127.0.0.1:8700/Dashly",
      "markup": {"percent": 15, "rounding": "each_price"},
      "limits": {
        "max_allergy_note_length": 200,
        "option_allergy_notes": true,
        "priced_options": true,
        "multiple_picks": true,
        "hours": true,
        "pauses": "options"
      }
    },
    {
      "name": "Forkful",
      "url": "http://127.0.0.1:8700/Forkful",
      "markup": {"percent": 10, "per_dish": 0.25},
      "limits": {
        "max_allergy_note_length": 30,
        "priced_options": true,
        "multiple_picks": true,
        "max_choices": 1,
        "pauses": "listings"
      }
    },
    {
      "name": "TownEats",
      "url": "http://127.0.0.1:8700/TownEats",
      "markup": {},
      "limits": {"max_allergy_note_length": 80, "hours": true, "max_choices": 0, "max_listings": 15}
    }
  ]
}
