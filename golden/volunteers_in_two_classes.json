{
  "start": "2027-01-11",
  "weeks": 4,
  "languages": ["Dutch", "English", "German"],
  "skills": ["billing"],
  "agents": [
    {"name": "Anouk", "hours": 36, "languages": ["Dutch"], "skills": ["billing"], "leave": []},
    {"name": "Bram", "hours": 36, "languages": ["Dutch"], "skills": [], "leave": [{"from": "2027-01-18", "to": "2027-01-22"}]},
    {"name": "Lena", "hours": 36, "languages": ["German"], "skills": ["billing"], "leave": []},
    {"name": "Jonas", "hours": 36, "languages": ["German"], "skills": [], "leave": [{"from": "2027-01-11", "to": "2027-01-15"}], "wants": ["billing"]},
    {"name": "Marta", "hours": 36, "languages": ["English"], "skills": [], "leave": [], "wants": ["billing"]},
    {"name": "Rui", "hours": 36, "languages": ["English"], "skills": [], "leave": [], "wants": ["billing"]}
  ],
  "trainers": [
    {"name": "School", "hours": 40, "languages": [], "skills": ["billing"], "leave": []}
  ],
  "demand": [
    {"language": "Dutch", "skill": "billing", "hours": 24, "minimum": 16, "special": []},
    {"language": "German", "skill": "billing", "hours": 20, "minimum": 10, "special": []}
  ],
  "courses": [
    {"name": "Billing", "teaches": "billing", "prerequisites": [], "weeks": 1, "hours": 10, "seats": 2, "teachers": ["School"]}
  ]
}
