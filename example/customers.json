{
  "today": "2027-01-07",
  "recipients": [
    {
      "name": "Ann Lee",
      "invoices": [{"amount": 1234.5, "due": "2026-12-09"}, {"amount": "734.7", "due": "2027-01-04"}]
    },
    {"name": "Bob Ray", "invoices": []},
    {"name": "Cy Park", "invoices": [{"amount": "1,200", "due": "2027-01-04"}]}
  ]
}
