{
  "month": "2027-02",
  "hour_value": 25,
  "parent": {"name": "Mom", "money": 1400},
  "siblings": [
    {"name": "Ann", "money": 200, "hours": 30, "travel_hours": 0.5},
    {"name": "Ben", "money": 1200, "hours": 10, "travel_hours": 4},
    {"name": "Cara", "money": 450, "hours": 14, "travel_hours": 1}
  ],
  "essential": [
    {"type": "bill", "name": "Rent", "amount": 1650},
    {"type": "bill", "name": "Medicine", "amount": 212.40, "paid_by": "Ann"},
    {"type": "task", "name": "Doctor", "hours": 3, "times": 2},
    {"type": "task", "name": "Bathing", "hours": 1, "times": 8, "hire_price": 45, "only": ["Ann"]},
    {"type": "task", "name": "Groceries", "hours": 1.5, "times": 4, "hire_price": 70},
    {"type": "task", "name": "Paperwork", "hours": 3, "remote": true}
  ],
  "optional": [
    {"type": "task", "name": "Sunday lunch", "hours": 3, "times": 4},
    {"type": "bill", "name": "Cable TV", "amount": 79.99},
    {"type": "bill", "name": "Lift chair", "amount": 1500}
  ]
}
