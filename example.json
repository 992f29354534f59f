{
  "settings": {"session_minutes": 45, "start_every_minutes": 15, "travel_minutes": 60, "notice_minutes": 1440},
  "departments": {
    "ward": {
      "site": "north", "minimum_staff": 2, "max_away": 2,
      "periods": [{"start": "2035-11-05T22:00:00Z", "end": "2035-11-06T06:00:00Z", "minimum_staff": 1}]
    }
  },
  "rooms": {
    "oak": {"site": "north", "seats": 12, "available": [{"start": "2035-11-05T00:00:00Z", "end": "2035-11-10T00:00:00Z"}]}
  },
  "presenters": {
    "pat": {
      "languages": ["en", "es"], "sites": ["north"],
      "available": [
        {"start": "2035-11-05T09:00:00Z", "end": "2035-11-05T13:00:00Z"},
        {"start": "2035-11-05T22:00:00Z", "end": "2035-11-06T01:00:00Z"}
      ]
    }
  },
  "employees": {
    "ann": {
      "name": "Ann Lee", "languages": ["en"], "deadline": "2035-11-16T00:00:00Z",
      "shifts": [{"department": "ward", "start": "2035-11-05T06:00:00Z", "end": "2035-11-05T14:00:00Z"}]
    },
    "bo": {
      "name": "Bo Okafor", "languages": ["en"], "deadline": "2035-11-16T00:00:00Z",
      "shifts": [{"department": "ward", "start": "2035-11-05T06:00:00Z", "end": "2035-11-05T14:00:00Z"}]
    },
    "cy": {
      "name": "Cy Novak", "languages": ["en"], "deadline": "2035-11-16T00:00:00Z",
      "shifts": [{"department": "ward", "start": "2035-11-05T06:00:00Z", "end": "2035-11-05T14:00:00Z"}]
    },
    "eva": {
      "name": "Eva Ruiz", "languages": ["es"], "deadline": "2035-11-16T00:00:00Z",
      "shifts": [{"department": "ward", "start": "2035-11-05T22:00:00Z", "end": "2035-11-06T06:00:00Z"}]
    },
    "minh": {
      "name": "Minh Tran", "languages": ["vi"], "deadline": "2035-11-16T00:00:00Z",
      "shifts": [{"department": "ward", "start": "2035-11-05T22:00:00Z", "end": "2035-11-06T06:00:00Z"}]
    }
  }
}
