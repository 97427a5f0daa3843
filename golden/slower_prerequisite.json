{
  "start": "2027-01-11",
  "weeks": 5,
  "languages": ["Dutch", "English"],
  "skills": ["accounts", "billing"],
  "agents": [
    {"name": "Anouk", "hours": 40, "languages": ["Dutch"], "skills": ["billing"], "leave": []},
    {"name": "Eva", "hours": 40, "languages": ["English"], "skills": ["billing"], "leave": []},
    {"name": "Bram", "hours": 40, "languages": ["Dutch"], "skills": [], "leave": []}
  ],
  "trainers": [
    {"name": "School", "hours": 40, "languages": ["Dutch"], "skills": ["accounts", "billing"], "leave": []},
    {"name": "Hugo", "hours": 40, "languages": [], "skills": ["accounts"], "leave": [{"from": "2027-01-11", "to": "2027-07-30"}]}
  ],
  "demand": [
    {"language": "Dutch", "skill": "billing", "hours": 20, "minimum": 10, "special": []}
  ],
  "courses": [
    {"name": "Billing", "teaches": "billing", "prerequisites": ["accounts"], "weeks": 1, "hours": 8, "seats": 2, "teachers": ["School"]},
    {"name": "Dutch", "teaches": "Dutch", "prerequisites": [], "weeks": 4, "hours": 5, "seats": 2, "teachers": ["School"]},
    {"name": "Quick accounts", "teaches": "accounts", "prerequisites": [], "weeks": 1, "hours": 4, "seats": 2, "teachers": ["Hugo"]},
    {"name": "Slow accounts", "teaches": "accounts", "prerequisites": [], "weeks": 2, "hours": 4, "seats": 2, "teachers": ["School"]}
  ]
}
