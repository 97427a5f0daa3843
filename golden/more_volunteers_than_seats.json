{
  "start": "2027-01-11",
  "weeks": 4,
  "languages": ["Dutch", "English"],
  "skills": ["billing", "technical"],
  "agents": [
    {"name": "Marta", "hours": 30, "languages": ["English"], "skills": ["technical"], "leave": [], "wants": ["Billing", "billing"]},
    {"name": "Anouk", "hours": 36, "languages": ["Dutch"], "skills": ["billing"], "leave": [], "wants": ["billing"]},
    {"name": "Rui", "hours": 30, "languages": ["English"], "skills": ["technical"], "leave": [], "wants": ["Dutch", "billing"]},
    {"name": "Bram", "hours": 36, "languages": ["Dutch"], "skills": [], "leave": [], "wants": ["technical", "billing"]},
    {"name": "Sofia", "hours": 30, "languages": ["English"], "skills": ["technical"], "leave": [], "wants": ["BILLING", "dutch", "English", "billing"]}
  ],
  "trainers": [
    {"name": "School", "hours": 40, "languages": [], "skills": ["billing"], "leave": []}
  ],
  "demand": [
    {"language": "Dutch", "skill": "billing", "hours": 24, "minimum": 16, "special": []},
    {"language": "English", "skill": "technical", "hours": 60, "minimum": 20, "special": []}
  ],
  "courses": [
    {"name": "Billing", "teaches": "billing", "prerequisites": [], "weeks": 2, "hours": 18, "seats": 3, "teachers": ["School"]}
  ]
}
