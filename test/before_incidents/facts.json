{
  "codes": {
    "eva": "13c26311d0c3b412a5af69917399de6b",
    "zoe": "635aed9aa6e2db729af1e31dadcf13ca",
    "ida": "078854b319fdfb97c16d035f01fcb2c0"
  },
  "otto": "m06647bcaac85b8fd3c9c8ed54fd5a57e",
  "statement": {
    "server": "old",
    "issued": {
      "id": "m06647bcaaded18131a6ed2dc40b8504a",
      "name": "ann",
      "at": "2027-01-07T14:38:24.502Z"
    },
    "is_complete": true,
    "has_changed": false,
    "explanation": null,
    "custody": {
      "tally": {
        "known": 0,
        "archived": 0,
        "pending": 0,
        "lost": 0
      },
      "outstanding": [],
      "gaps": [],
      "boots": [
        {
          "boot": 1,
          "ending": "final",
          "tally": {
            "known": 0,
            "archived": 0,
            "pending": 0,
            "lost": 0
          },
          "receipts": []
        }
      ]
    }
  }
}
