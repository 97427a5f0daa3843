{
  "start": "2027-01-11",
  "weeks": 8,
  "languages": ["Dutch", "English", "German"],
  "skills": ["billing"],
  "agents": [
    {"name": "Anouk", "hours": 36, "languages": ["Dutch"], "skills": ["billing"], "leave": []},
    {"name": "Jonas", "hours": 36, "languages": ["German"], "skills": ["billing"], "leave": []},
    {"name": "Bram", "hours": 36, "languages": ["English"], "skills": ["billing"], "leave": [], "study": {"total": 40}}
  ],
  "trainers": [
    {"name": "School", "hours": 40, "languages": ["Dutch", "German"], "skills": [], "leave": []}
  ],
  "demand": [
    {"language": "Dutch", "skill": "billing", "hours": 24, "minimum": 16, "special": []},
    {"language": "German", "skill": "billing", "hours": 20, "minimum": 10, "special": []}
  ],
  "courses": [
    {"name": "German", "teaches": "German", "prerequisites": ["English"], "weeks": 3, "hours": 8, "seats": 2, "teachers": ["School"]},
    {"name": "Dutch", "teaches": "Dutch", "prerequisites": ["English"], "weeks": 2, "hours": 8, "seats": 2, "teachers": ["School"]}
  ],
  "study": {"weekly": 15, "total": 16}
}
