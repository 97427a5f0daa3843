{
  "start": "2027-01-11",
  "weeks": 4,
  "languages": ["Dutch", "German"],
  "skills": ["billing", "technical"],
  "agents": [
    {"name": "Anouk", "hours": 40, "languages": ["Dutch"], "skills": ["billing"], "leave": []},
    {"name": "Jonas", "hours": 40, "languages": ["German"], "skills": ["technical"], "leave": []},
    {"name": "Bram", "hours": 40, "languages": ["Dutch"], "skills": [], "leave": [{"from": "2027-01-11", "to": "2027-01-14"}]},
    {"name": "Lena", "hours": 40, "languages": ["German"], "skills": [], "leave": [{"from": "2027-01-11", "to": "2027-01-14"}]}
  ],
  "trainers": [
    {"name": "School", "hours": 40, "languages": [], "skills": ["billing", "technical"], "leave": []}
  ],
  "demand": [
    {"language": "Dutch", "skill": "billing", "hours": 20, "minimum": 10, "special": []},
    {"language": "German", "skill": "technical", "hours": 20, "minimum": 8, "special": []}
  ],
  "courses": [
    {"name": "Billing", "teaches": "billing", "prerequisites": [], "weeks": 1, "hours": 8, "seats": 2, "teachers": ["School"]},
    {"name": "Technical", "teaches": "technical", "prerequisites": [], "weeks": 1, "hours": 8, "seats": 2, "teachers": ["School"]}
  ]
}
