{
  "start": "2027-01-11",
  "weeks": 3,
  "languages": ["Dutch", "English", "French", "German"],
  "skills": ["accounts", "billing", "sales", "technical"],
  "agents": [
    {"name": "Anouk", "hours": 40, "languages": ["Dutch"], "skills": ["billing"], "leave": []},
    {"name": "Jonas", "hours": 40, "languages": ["German"], "skills": ["technical"], "leave": []},
    {"name": "Luc", "hours": 40, "languages": ["French"], "skills": ["sales"], "leave": []},
    {"name": "Ana", "hours": 40, "languages": ["English"], "skills": ["accounts"], "leave": []},
    {"name": "Bram", "hours": 40, "languages": ["Dutch"], "skills": [], "leave": [{"from": "2027-01-11", "to": "2027-01-12"}, {"from": "2027-01-15", "to": "2027-01-15"}]},
    {"name": "Lena", "hours": 40, "languages": ["German"], "skills": [], "leave": [{"from": "2027-01-11", "to": "2027-01-13"}]},
    {"name": "Zoe", "hours": 40, "languages": ["French"], "skills": [], "leave": [{"from": "2027-01-11", "to": "2027-01-13"}, {"from": "2027-01-15", "to": "2027-01-15"}]},
    {"name": "Finn", "hours": 40, "languages": ["English"], "skills": [], "leave": [{"from": "2027-01-11", "to": "2027-01-12"}]}
  ],
  "trainers": [
    {"name": "School", "hours": 40, "languages": [], "skills": ["accounts", "billing", "sales", "technical"], "leave": []}
  ],
  "demand": [
    {"language": "Dutch", "skill": "billing", "hours": 24, "minimum": 20, "special": []},
    {"language": "German", "skill": "technical", "hours": 20, "minimum": 15, "special": []},
    {"language": "French", "skill": "sales", "hours": 10, "minimum": 5, "special": []},
    {"language": "English", "skill": "accounts", "hours": 4, "minimum": 2, "special": []}
  ],
  "courses": [
    {"name": "Billing", "teaches": "billing", "prerequisites": [], "weeks": 1, "hours": 10, "seats": 2, "teachers": ["School"]},
    {"name": "Technical", "teaches": "technical", "prerequisites": [], "weeks": 1, "hours": 10, "seats": 2, "teachers": ["School"]},
    {"name": "Sales", "teaches": "sales", "prerequisites": [], "weeks": 1, "hours": 5, "seats": 2, "teachers": ["School"]},
    {"name": "Accounts", "teaches": "accounts", "prerequisites": [], "weeks": 1, "hours": 4, "seats": 2, "teachers": ["School"]}
  ]
}
