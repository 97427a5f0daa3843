{
  "start": "2027-01-11",
  "weeks": 3,
  "languages": ["Dutch", "English"],
  "skills": ["billing", "technical"],
  "agents": [
    {"name": "Anouk", "hours": 40, "languages": ["Dutch"], "skills": ["billing"], "leave": []},
    {"name": "Eva", "hours": 40, "languages": ["English"], "skills": ["technical"], "leave": []},
    {"name": "Bram", "hours": 40, "languages": ["Dutch", "English"], "skills": [], "leave": []}
  ],
  "trainers": [
    {"name": "Sofia", "hours": 40, "languages": [], "skills": ["billing"], "leave": [{"from": "2027-01-11", "to": "2027-01-14"}]},
    {"name": "Hugo", "hours": 40, "languages": [], "skills": ["technical"], "leave": [{"from": "2027-01-11", "to": "2027-01-14"}]}
  ],
  "demand": [
    {"language": "Dutch", "skill": "billing", "hours": 20, "minimum": 10, "special": []},
    {"language": "English", "skill": "technical", "hours": 20, "minimum": 8, "special": []}
  ],
  "courses": [
    {"name": "Billing", "teaches": "billing", "prerequisites": [], "weeks": 1, "hours": 5, "seats": 2, "teachers": ["Sofia"]},
    {"name": "Technical", "teaches": "technical", "prerequisites": [], "weeks": 1, "hours": 5, "seats": 2, "teachers": ["Hugo"]}
  ]
}
