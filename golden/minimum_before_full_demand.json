{
  "start": "2027-01-11",
  "weeks": 5,
  "languages": ["Dutch", "English", "German"],
  "skills": ["billing", "technical"],
  "agents": [
    {"name": "Anouk", "hours": 20, "languages": ["Dutch"], "skills": ["billing"], "leave": []},
    {"name": "Jonas", "hours": 40, "languages": ["German"], "skills": ["technical"], "leave": []},
    {"name": "Sofia", "hours": 40, "languages": ["English"], "skills": ["billing"], "leave": []},
    {"name": "Bram", "hours": 15, "languages": ["Dutch", "German"], "skills": [], "leave": []}
  ],
  "trainers": [],
  "demand": [
    {"language": "German", "skill": "technical", "hours": 14, "minimum": 0, "special": []},
    {"language": "Dutch", "skill": "billing", "hours": 12, "minimum": 5, "special": []}
  ],
  "courses": [
    {"name": "Technical", "teaches": "technical", "prerequisites": [], "weeks": 1, "hours": 10, "seats": 2, "teachers": ["Jonas"]},
    {"name": "Billing", "teaches": "billing", "prerequisites": [], "weeks": 3, "hours": 10, "seats": 2, "teachers": ["Anouk", "Sofia"]}
  ]
}
