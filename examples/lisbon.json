{
  "start": "2027-01-11",
  "weeks": 30,
  "languages": ["Portuguese", "English", "Dutch", "German", "French"],
  "skills": ["accounts", "billing", "technical"],
  "agents": [
    {"name": "Anouk", "hours": 36, "languages": ["Dutch", "English"], "skills": ["accounts", "billing"],
     "leave": [{"from": "2027-03-22", "to": "2027-04-02"}]},
    {"name": "Bram", "hours": 36, "languages": ["Dutch", "English"], "skills": ["technical"]},
    {"name": "Jonas", "hours": 36, "languages": ["German", "English"], "skills": ["accounts", "billing"]},
    {"name": "Lena", "hours": 36, "languages": ["German", "English"], "skills": ["accounts", "technical"]},
    {"name": "Mia", "hours": 30, "languages": ["German", "Portuguese"], "skills": ["accounts"],
     "leave": [{"from": "2027-01-11", "to": "2027-01-15"}]},
    {"name": "Chloé", "hours": 36, "languages": ["French", "English"], "skills": ["accounts", "billing"]},
    {"name": "Hugo", "hours": 20, "languages": ["French", "Portuguese"], "skills": ["accounts", "billing"]},
    {"name": "Inês", "hours": 36, "languages": ["Portuguese", "English"], "skills": ["accounts", "billing", "technical"]},
    {"name": "João", "hours": 36, "languages": ["Portuguese", "English"], "skills": ["accounts", "billing"]},
    {"name": "Marta", "hours": 36, "languages": ["Portuguese", "English"], "skills": ["technical"]},
    {"name": "Rui", "hours": 36, "languages": ["Portuguese", "English"], "skills": ["accounts", "technical"]},
    {"name": "Sofia", "hours": 36, "languages": ["Portuguese", "English"], "skills": ["accounts", "billing"]}
  ],
  "trainers": [
    {"name": "Language school", "hours": 8, "languages": ["Dutch", "French"]}
  ],
  "demand": [
    {"language": "Dutch", "skill": "billing", "hours": 24, "minimum": 16,
     "special": [{"from": "2027-01-25", "weeks": 1, "hours": 36, "minimum": 32}]},
    {"language": "Dutch", "skill": "technical", "hours": 20, "minimum": 12},
    {"language": "German", "skill": "billing", "hours": 26, "minimum": 18},
    {"language": "German", "skill": "technical", "hours": 20, "minimum": 12},
    {"language": "French", "skill": "billing", "hours": 30, "minimum": 18},
    {"language": "English", "skill": "billing", "hours": 50, "minimum": 35},
    {"language": "English", "skill": "technical", "hours": 45, "minimum": 30},
    {"language": "Portuguese", "skill": "accounts", "hours": 30, "minimum": 20},
    {"language": "Portuguese", "skill": "billing", "hours": 40, "minimum": 28},
    {"language": "Portuguese", "skill": "technical", "hours": 35, "minimum": 24}
  ],
  "courses": [
    {"name": "Account basics", "teaches": "accounts",
     "weeks": 1, "hours": 8, "seats": 4, "teachers": ["João", "Rui"]},
    {"name": "Billing", "teaches": "billing", "prerequisites": ["accounts"],
     "weeks": 3, "hours": 10, "seats": 3, "teachers": ["Sofia", "Anouk"]},
    {"name": "Technical support", "teaches": "technical",
     "weeks": 4, "hours": 10, "seats": 3, "teachers": ["Inês", "Marta"]},
    {"name": "Dutch from German", "teaches": "Dutch", "prerequisites": ["German"],
     "weeks": 12, "hours": 8, "seats": 2, "teachers": ["Language school"]},
    {"name": "French from Portuguese", "teaches": "French", "prerequisites": ["Portuguese"],
     "weeks": 14, "hours": 6, "seats": 4, "teachers": ["Language school", "Hugo"]}
  ]
}
