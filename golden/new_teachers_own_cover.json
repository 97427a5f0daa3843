{
  "start": "2027-01-11",
  "weeks": 4,
  "languages": ["Dutch", "English", "German"],
  "skills": ["billing"],
  "agents": [
    {"name": "Anouk", "hours": 40, "languages": ["Dutch"], "skills": ["billing"], "leave": []},
    {"name": "Jonas", "hours": 40, "languages": ["German"], "skills": ["billing"], "leave": []},
    {"name": "Cas", "hours": 40, "languages": ["German"], "skills": [], "leave": []},
    {"name": "Bram", "hours": 40, "languages": ["Dutch"], "skills": [], "leave": []},
    {"name": "Eva", "hours": 40, "languages": ["English"], "skills": ["billing"], "leave": []}
  ],
  "trainers": [
    {"name": "School", "hours": 40, "languages": ["Dutch"], "skills": ["billing"], "leave": []}
  ],
  "demand": [
    {"language": "Dutch", "skill": "billing", "hours": 20, "minimum": 20, "special": []},
    {"language": "German", "skill": "billing", "hours": 6, "minimum": 6, "special": []}
  ],
  "courses": [
    {"name": "Billing in German", "teaches": "billing", "prerequisites": ["German"], "weeks": 1, "hours": 8, "seats": 2, "teachers": ["School"]},
    {"name": "Billing", "teaches": "billing", "prerequisites": [], "weeks": 1, "hours": 4, "seats": 2, "teachers": ["Cas"]},
    {"name": "Dutch", "teaches": "Dutch", "prerequisites": ["English"], "weeks": 1, "hours": 10, "seats": 2, "teachers": ["School"]}
  ]
}
