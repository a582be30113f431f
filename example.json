{
  "limit_half_points": 16,
  "game_minutes": 32,
  "players": [
    {"shirt": 3, "name": "Amara", "half_points": 7},
    {"shirt": 7, "name": "Ben", "half_points": 4},
    {"shirt": 9, "name": "Carmen", "half_points": 4},
    {"shirt": 12, "name": "Dev", "half_points": 1},
    {"shirt": 4, "name": "Eli", "half_points": 6},
    {"shirt": 15, "name": "Farah", "half_points": 5},
    {"shirt": 21, "name": "Gus", "half_points": 3},
    {"shirt": 2, "name": "Hana", "half_points": 2}
  ],
  "shifts": [
    {"seconds": 300, "lineup": [0, 1, 2, 3], "is_approved": true},
    {"seconds": 180, "lineup": [4, 5, 6, 7], "is_approved": true},
    {"seconds": 300, "lineup": [0, 1, 6, 7], "is_approved": true},
    {"seconds": 180, "lineup": [2, 3, 4, 5], "is_approved": true},
    {"seconds": 480, "lineup": [0, 1, 2, 3], "is_approved": true},
    {"seconds": 240, "lineup": [4, 5, 6, 7], "is_approved": false},
    {"seconds": 240, "lineup": [0, 3, 5, 6], "is_approved": false}
  ]
}
