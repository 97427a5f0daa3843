{
  "start": "2027-01-11",
  "weeks": 4,
  "languages": ["English"],
  "skills": ["billing", "technical"],
  "agents": [
    {"name": "Marta", "hours": 40, "languages": ["English"], "skills": ["billing", "technical"], "leave": []},
    {"name": "Rui", "hours": 30, "languages": ["English"], "skills": ["billing"], "leave": []},
    {"name": "Sofia", "hours": 30, "languages": ["English"], "skills": ["technical"], "leave": []}
  ],
  "trainers": [],
  "demand": [
    {"language": "English", "skill": "billing", "hours": 45, "minimum": 20, "special": []},
    {"language": "English", "skill": "technical", "hours": 35, "minimum": 20, "special": []}
  ],
  "courses": []
}
