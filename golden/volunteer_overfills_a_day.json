{
  "start": "2027-01-11",
  "weeks": 4,
  "languages": ["Dutch", "English", "German"],
  "skills": ["billing", "technical"],
  "agents": [
    {"name": "Anouk", "hours": 40, "languages": ["Dutch"], "skills": ["billing"], "leave": []},
    {"name": "Jonas", "hours": 40, "languages": ["German"], "skills": ["technical"], "leave": []},
    {"name": "Bram", "hours": 40, "languages": ["Dutch"], "skills": [], "leave": [{"from": "2027-01-11", "to": "2027-01-14"}]},
    {"name": "Lena", "hours": 40, "languages": ["German"], "skills": [], "leave": []},
    {"name": "Marta", "hours": 40, "languages": ["English"], "skills": [], "leave": [{"from": "2027-01-11", "to": "2027-01-14"}], "wants": ["technical"]},
    {"name": "Rui", "hours": 40, "languages": ["English"], "skills": [], "leave": [{"from": "2027-01-12", "to": "2027-01-15"}], "wants": ["technical"]}
  ],
  "trainers": [
    {"name": "School", "hours": 40, "languages": [], "skills": ["billing", "technical"], "leave": []}
  ],
  "demand": [
    {"language": "Dutch", "skill": "billing", "hours": 20, "minimum": 10, "special": []},
    {"language": "German", "skill": "technical", "hours": 20, "minimum": 8, "special": []}
  ],
  "courses": [
    {"name": "Billing", "teaches": "billing", "prerequisites": [], "weeks": 1, "hours": 8, "seats": 2, "teachers": ["School"]},
    {"name": "Technical", "teaches": "technical", "prerequisites": [], "weeks": 1, "hours": 8, "seats": 2, "teachers": ["School"]}
  ]
}
