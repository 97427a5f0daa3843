{
  "start": "2027-01-11",
  "weeks": 4,
  "languages": ["Dutch", "English"],
  "skills": ["billing"],
  "agents": [
    {"name": "Anouk", "hours": 40, "languages": ["Dutch"], "skills": ["billing"], "leave": []},
    {"name": "Cas", "hours": 40, "languages": ["English"], "skills": ["billing"], "leave": []},
    {"name": "Bram", "hours": 40, "languages": ["Dutch"], "skills": [], "leave": [{"from": "2027-01-18", "to": "2027-07-30"}]}
  ],
  "trainers": [
    {"name": "School", "hours": 40, "languages": ["Dutch"], "skills": ["billing"], "leave": []}
  ],
  "demand": [
    {"language": "Dutch", "skill": "billing", "hours": 20, "minimum": 10, "special": []}
  ],
  "courses": [
    {"name": "Billing", "teaches": "billing", "prerequisites": [], "weeks": 1, "hours": 8, "seats": 2, "teachers": ["School"]},
    {"name": "Dutch", "teaches": "Dutch", "prerequisites": [], "weeks": 1, "hours": 9, "seats": 2, "teachers": ["School"]}
  ]
}
