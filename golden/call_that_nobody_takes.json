{
  "start": "2027-01-11",
  "weeks": 4,
  "languages": ["Danish", "English"],
  "skills": ["billing"],
  "agents": [
    {"name": "Ana", "hours": 20, "languages": ["English"], "skills": ["billing"], "leave": []}
  ],
  "trainers": [
    {"name": "School", "hours": 40, "languages": ["Danish"], "skills": [], "leave": []}
  ],
  "demand": [
    {"language": "English", "skill": "billing", "hours": 14, "minimum": 12, "special": [{"from": "2027-01-11", "weeks": 1, "hours": 14, "minimum": 13}]},
    {"language": "Danish", "skill": "billing", "hours": 4, "minimum": 2, "special": []}
  ],
  "courses": [
    {"name": "Danish", "teaches": "Danish", "prerequisites": [], "weeks": 2, "hours": 8, "seats": 2, "teachers": ["School"]}
  ]
}
