{
  "filed": {
    "plan": {
      "title": "Small trip",
      "start": "2027-02-11",
      "zone": "central",
      "river": {
        "base_name": "Base",
        "base_position": {
          "latitude": -3.119,
          "longitude": -60.0217
        },
        "reaches": [
          {
            "from": 0,
            "to": {
              "name": "Village",
              "landmark": ""
            },
            "river": "",
            "km": 60,
            "current": 5.0,
            "heading": "upstream"
          },
          {
            "from": 1,
            "to": {
              "name": "Plot",
              "landmark": ""
            },
            "river": "",
            "km": 30,
            "current": 5.0,
            "heading": "upstream"
          }
        ]
      },
      "days": [
        {
          "id": 1,
          "destination": 2,
          "departure": "07:00:00",
          "activity": "",
          "engine_hours": 0.0,
          "samples": 0,
          "check_in": "18:00:00",
          "contact_id": 1
        },
        {
          "id": 2,
          "departure": "07:00:00",
          "activity": "",
          "engine_hours": 0.0,
          "samples": 0,
          "check_in": "18:00:00",
          "contact_id": 1
        },
        {
          "id": 3,
          "destination": 0,
          "departure": "07:00:00",
          "activity": "",
          "engine_hours": 0.0,
          "samples": 0,
          "check_in": "18:00:00",
          "contact_id": 1
        }
      ],
      "boat": {
        "name": "Skiff",
        "light_speed": 24.0,
        "laden_speed": 16.0,
        "max_load": 800,
        "burn_rate": 10.0
      },
      "containers": [
        {
          "name": "Jerrycan",
          "count": 6,
          "liters": 20
        }
      ],
      "starting_fuel": 120,
      "reserve": 20,
      "refuel_minutes": 30,
      "crew": [
        {
          "name": "Ana",
          "kg": 60
        },
        {
          "name": "Beto",
          "kg": 80
        }
      ],
      "cargo": [
        {
          "name": "Gear",
          "kg": 170
        }
      ],
      "contacts": [
        {
          "id": 1,
          "name": "Marta",
          "phone": "555 0101"
        },
        {
          "id": 2,
          "name": "Davi",
          "phone": ""
        }
      ],
      "device": "Satellite phone",
      "grace_minutes": 120
    }
  },
  "calls": [
    {
      "day": 0,
      "at": "2027-02-11T22:05:00Z",
      "note": "All well"
    }
  ]
}
