{
  "date": "January 6, 2027",
  "due": "January 4",
  "librarian": {"name": "Mara Quill", "role": "Head Librarian"},
  "recipients": [
    {
      "name": "Ann Lee",
      "address": {"street": "12 Elm Street", "unit": 4, "city": "Dayton"},
      "balance": 2.50,
      "loans": [
        {"title": "Emma", "renewals": 0},
        {"title": "Dune", "due": "December 28"},
        {"title": "Beloved"}
      ],
      "holds": ["Ivanhoe", "Kindred"],
      "has_moved": true
    },
    {
      "name": "Bob Ray",
      "address": {"street": "3 Mill Lane", "city": "Akron"},
      "balance": 0,
      "loans": []
    },
    {
      "name": "Cy Park",
      "address": {"street": "9 Dock Road"},
      "balance": 1,
      "loans": [{"title": "Ulysses"}, {"title": ""}]
    }
  ]
}
