{
  "start": "2027-01-11",
  "weeks": 5,
  "languages": ["Dutch", "English", "German"],
  "skills": ["billing"],
  "agents": [
    {"name": "Anouk", "hours": 36, "languages": ["Dutch"], "skills": ["billing"], "leave": []},
    {"name": "Bram", "hours": 40, "languages": ["Dutch", "English"], "skills": [], "leave": []},
    {"name": "Jonas", "hours": 36, "languages": ["German"], "skills": ["billing"], "leave": []}
  ],
  "trainers": [
    {"name": "School", "hours": 40, "languages": ["German"], "skills": ["billing"], "leave": []}
  ],
  "demand": [
    {"language": "Dutch", "skill": "billing", "hours": 30, "minimum": 25, "special": []},
    {"language": "German", "skill": "billing", "hours": 20, "minimum": 10, "special": []}
  ],
  "courses": [
    {"name": "Billing", "teaches": "billing", "prerequisites": [], "weeks": 1, "hours": 10, "seats": 2, "teachers": ["School"]},
    {"name": "German", "teaches": "German", "prerequisites": ["English"], "weeks": 4, "hours": 20, "seats": 2, "teachers": ["School"]}
  ]
}
