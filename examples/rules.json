{
  "clearances": [
    { "name": "low-static", "motion": "stationary", "up_to": 1.5, "clearance": 1.5 },
    { "name": "tall-static", "motion": "stationary", "above": 1.5, "up_to": 3, "clearance": 2.5 },
    { "name": "swing", "motion": "swinging", "up_to": 3, "clearance": 3 },
    { "name": "spinner", "motion": "spinning", "up_to": 1, "clearance": 2 }
  ],
  "sharing": [
    {
      "name": "low-statics-share",
      "first": { "motion": "stationary", "up_to": 1.5 },
      "second": { "motion": "stationary", "up_to": 1.5 },
      "allow": true
    },
    { "name": "swings-stand-alone", "first": { "motion": "swinging" }, "second": {}, "allow": false }
  ]
}
