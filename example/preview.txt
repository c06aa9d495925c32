Dashly: 6 listings
  Minestrone  $7.48
    Contains celery.
  Green salad  $6.04
  Pizza (Small, Thin)  $11.50
    Contains wheat and milk.
    Extras, up to 3: Olives +$1.15, Mushrooms +$1.73, Anchovies +$2.30 (Contains fish.)
  Pizza (Large)  $16.10
    Contains wheat and milk.
    Crust, pick 1: Thin, Stuffed +$2.30
    Extras, up to 3: Olives +$1.15, Mushrooms +$1.73, Anchovies +$2.30 (Contains fish.)
  Lunch for one  $14.95
    Served from 11:30 until 14:30.
    Starter, pick 1: Soup +$0.58 (Contains celery.), Salad
    Main, pick 1: Plain pizza (Contains wheat and milk.), Anchovy pizza +$1.73 (Contains wheat and milk. Contains fish.)
  Almond cake  $6.61
    Contains almonds, eggs and milk, and is baked beside peanuts and sesame.

Forkful: 5 listings
  Minestrone  $7.40
    Contains celery.
  Green salad  $6.03
  Pizza (Small, Thin)  $11.25
    Contains wheat and milk.
    Extras, up to 2: Olives +$1.10, Mushrooms +$1.65
  Pizza (Large, Thin)  $15.65
    Contains wheat and milk.
    Extras, up to 2: Olives +$1.10, Mushrooms +$1.65
  Pizza (Large, Stuffed)  $17.85
    Contains wheat and milk.
    Extras, up to 2: Olives +$1.10, Mushrooms +$1.65
  left out: Pizza (Anchovies): its allergy note can't be shown
  left out: Lunch for one: its hours can't be set
  left out: Almond cake: its allergy note can't be shown

TownEats: 13 listings
  Minestrone  $6.50
    Contains celery.
  Green salad  $5.25
  Pizza (Small, Thin, Olives)  $11.00
    Contains wheat and milk.
  Pizza (Small, Thin)  $10.00
    Contains wheat and milk.
  Pizza (Large, Stuffed, Olives)  $17.00
    Contains wheat and milk.
  Pizza (Large, Stuffed)  $16.00
    Contains wheat and milk.
  Pizza (Large, Thin, Olives)  $15.00
    Contains wheat and milk.
  Pizza (Large, Thin)  $14.00
    Contains wheat and milk.
  Lunch for one (Soup, Plain pizza)  $13.50
    Served from 11:30 until 14:30.
    Contains celery. Contains wheat and milk.
  Lunch for one (Soup, Anchovy pizza)  $15.00
    Served from 11:30 until 14:30.
    Contains celery. Contains wheat and milk. Contains fish.
  Lunch for one (Salad, Plain pizza)  $13.00
    Served from 11:30 until 14:30.
    Contains wheat and milk.
  Lunch for one (Salad, Anchovy pizza)  $14.50
    Served from 11:30 until 14:30.
    Contains wheat and milk. Contains fish.
  Almond cake  $5.75
    Contains almonds, eggs and milk, and is baked beside peanuts and sesame.
  left out: Pizza (Mushrooms): it would take too many listings
  left out: Pizza (Anchovies): it would take too many listings
