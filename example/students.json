[
  {"name": "Ann Lee", "classes": ["pottery", "drawing", "French"], "fee": 120},
  {"name": "Bob Ray", "classes": ["chess"], "discount": 10}
]
