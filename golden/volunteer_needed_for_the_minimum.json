{
  "start": "2027-01-11",
  "weeks": 3,
  "languages": ["Dutch", "English", "French"],
  "skills": ["billing", "technical"],
  "agents": [
    {"name": "Anouk", "hours": 40, "languages": ["Dutch"], "skills": ["billing"], "leave": []},
    {"name": "Bram", "hours": 40, "languages": ["Dutch"], "skills": [], "leave": []},
    {"name": "Marta", "hours": 40, "languages": ["English"], "skills": ["technical"], "leave": [], "wants": ["billing"]},
    {"name": "Luc", "hours": 40, "languages": ["French"], "skills": ["technical"], "leave": [], "wants": ["billing"]}
  ],
  "trainers": [
    {"name": "School", "hours": 40, "languages": [], "skills": ["billing"], "leave": []}
  ],
  "demand": [
    {"language": "Dutch", "skill": "billing", "hours": 20, "minimum": 10, "special": []},
    {"language": "English", "skill": "technical", "hours": 31, "minimum": 31, "special": []},
    {"language": "French", "skill": "technical", "hours": 30, "minimum": 30, "special": []}
  ],
  "courses": [
    {"name": "Billing", "teaches": "billing", "prerequisites": [], "weeks": 1, "hours": 10, "seats": 3, "teachers": ["School"]}
  ]
}
