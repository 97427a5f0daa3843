{
  "start": "2027-01-11",
  "weeks": 3,
  "languages": ["Dutch", "English"],
  "skills": ["billing", "technical"],
  "agents": [
    {"name": "Anouk", "hours": 36, "languages": ["Dutch"], "skills": ["billing"], "leave": []},
    {"name": "Bram", "hours": 36, "languages": ["Dutch", "English"], "skills": ["technical"], "leave": []},
    {"name": "Sofia", "hours": 36, "languages": ["English"], "skills": ["billing", "technical"], "leave": []}
  ],
  "trainers": [],
  "demand": [
    {"language": "Dutch", "skill": "billing", "hours": 24, "minimum": 16, "special": []},
    {"language": "English", "skill": "technical", "hours": 30, "minimum": 26, "special": [{"from": "2027-01-18", "weeks": 1, "hours": 30, "minimum": 27}]}
  ],
  "courses": [
    {"name": "Billing", "teaches": "billing", "prerequisites": [], "weeks": 2, "hours": 10, "seats": 2, "teachers": ["Sofia"]}
  ]
}
