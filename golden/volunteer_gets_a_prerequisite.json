{
  "start": "2027-01-11",
  "weeks": 6,
  "languages": ["Dutch", "English"],
  "skills": ["accounts", "billing"],
  "agents": [
    {"name": "Anouk", "hours": 36, "languages": ["Dutch"], "skills": ["accounts", "billing"], "leave": [{"from": "2027-02-01", "to": "2027-02-12"}]},
    {"name": "Eva", "hours": 36, "languages": ["Dutch"], "skills": ["accounts", "billing"], "leave": [{"from": "2027-02-01", "to": "2027-02-12"}]},
    {"name": "Mia", "hours": 30, "languages": ["English"], "skills": [], "leave": [], "wants": ["billing"]},
    {"name": "Bram", "hours": 36, "languages": ["Dutch"], "skills": [], "leave": []},
    {"name": "Hugo", "hours": 12, "languages": ["Dutch"], "skills": [], "leave": [], "wants": ["billing", "accounts"]}
  ],
  "trainers": [],
  "demand": [
    {"language": "Dutch", "skill": "billing", "hours": 24, "minimum": 16, "special": []}
  ],
  "courses": [
    {"name": "Accounts", "teaches": "accounts", "prerequisites": [], "weeks": 1, "hours": 8, "seats": 2, "teachers": ["Eva"]},
    {"name": "Billing", "teaches": "billing", "prerequisites": ["accounts"], "weeks": 2, "hours": 10, "seats": 2, "teachers": ["Anouk"]}
  ]
}
