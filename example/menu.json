{
  "restaurant": "Rosa's Kitchen",
  "dishes": [
    {
      "name": "Minestrone",
      "section": "Starters",
      "description": "Beans and garden vegetables, simmered all morning.",
      "price": 6.50,
      "allergy_note": "Contains celery."
    },
    {
      "name": "Green salad",
      "section": "Starters",
      "description": "Leaves, cucumber, lemon and olive oil.",
      "price": 5.25
    },
    {
      "name": "Pizza",
      "section": "Mains",
      "description": "Tomato, mozzarella and basil, from the wood oven.",
      "price": 10.00,
      "allergy_note": "Contains wheat and milk.",
      "choices": [
        {"name": "Size", "options": [{"name": "Small"}, {"name": "Large", "price": 4.00}]},
        {"name": "Crust", "options": [{"name": "Thin"}, {"name": "Stuffed", "price": 2.00}]},
        {
          "name": "Extras",
          "min": 0,
          "max": 3,
          "options": [
            {"name": "Olives", "price": 1.00},
            {"name": "Mushrooms", "price": 1.50},
            {"name": "Anchovies", "price": 2.00, "allergy_note": "Contains fish."}
          ]
        }
      ],
      "forbidden": [["Small", "Stuffed"]]
    },
    {
      "name": "Lunch for one",
      "section": "Lunch",
      "description": "A starter and a small pizza.",
      "price": 13.00,
      "hours": {"from": "11:30", "until": "14:30"},
      "choices": [
        {
          "name": "Starter",
          "options": [
            {"name": "Soup", "price": 0.50, "serves": {"dish": "Minestrone"}},
            {"name": "Salad", "serves": {"dish": "Green salad"}}
          ]
        },
        {
          "name": "Main",
          "options": [
            {"name": "Plain pizza", "serves": {"dish": "Pizza", "options": ["Small", "Thin"]}},
            {
              "name": "Anchovy pizza",
              "price": 1.50,
              "serves": {"dish": "Pizza", "options": ["Small", "Thin", "Anchovies"]}
            }
          ]
        }
      ]
    },
    {
      "name": "Almond cake",
      "section": "Desserts",
      "description": "Rosa's grandmother's recipe.",
      "price": 5.75,
      "allergy_note": "Contains almonds, eggs and milk, and is baked beside peanuts and sesame."
    }
  ]
}
