{
  "start": "2027-01-11",
  "weeks": 3,
  "languages": ["Dutch"],
  "skills": ["billing"],
  "agents": [
    {"name": "Anouk", "hours": 36, "languages": ["Dutch"], "skills": ["billing"], "leave": []},
    {"name": "Bram", "hours": 36, "languages": ["Dutch"], "skills": [], "leave": []}
  ],
  "trainers": [],
  "demand": [
    {"language": "Dutch", "skill": "billing", "hours": 24, "minimum": 16, "special": [{"from": "2027-01-18", "weeks": 1, "hours": 50, "minimum": 40}]}
  ],
  "courses": [
    {"name": "Billing", "teaches": "billing", "prerequisites": [], "weeks": 2, "hours": 10, "seats": 2, "teachers": ["Anouk"]}
  ]
}
