{
  "start": "2027-01-11",
  "weeks": 16,
  "languages": ["Dutch", "English"],
  "skills": ["billing", "technical"],
  "agents": [
    {"name": "Anouk", "hours": 40, "languages": ["Dutch"], "skills": ["billing"], "leave": []},
    {"name": "Bram", "hours": 20, "languages": ["Dutch", "English"], "skills": ["technical"], "leave": []},
    {"name": "Cas", "hours": 40, "languages": ["English"], "skills": [], "leave": []}
  ],
  "trainers": [
    {"name": "School", "hours": 40, "languages": ["Dutch"], "skills": ["billing", "technical"], "leave": []}
  ],
  "demand": [
    {"language": "Dutch", "skill": "billing", "hours": 20, "minimum": 20, "special": []},
    {"language": "English", "skill": "technical", "hours": 20, "minimum": 20, "special": []}
  ],
  "courses": [
    {"name": "Billing", "teaches": "billing", "prerequisites": [], "weeks": 1, "hours": 8, "seats": 2, "teachers": ["School"]},
    {"name": "Technical", "teaches": "technical", "prerequisites": [], "weeks": 1, "hours": 10, "seats": 2, "teachers": ["School"]},
    {"name": "Dutch", "teaches": "Dutch", "prerequisites": [], "weeks": 12, "hours": 8, "seats": 2, "teachers": ["School"]}
  ]
}
