{
  "pieces": [
    {
      "name": "Fort", "motion": "stationary", "height": 2.2,
      "outline": [[0, 0], [7, 0], [7, 2], [2, 2], [2, 7], [0, 7]]
    },
    {
      "name": "Swings", "motion": "swinging", "height": 2.4,
      "outline": [[11, 1], [15, -1], [16, 1], [12, 3]]
    },
    {
      "name": "Roundabout", "motion": "spinning", "height": 0.6,
      "outline": [[5.5, 7], [6, 6.1], [7, 6.1], [7.5, 7], [7, 7.9], [6, 7.9]]
    },
    {
      "name": "Beam", "motion": "stationary", "height": 0.4,
      "outline": [[12, 9], [16, 9], [16, 9.4], [12, 9.4]]
    },
    {
      "name": "Steps", "motion": "stationary", "height": 0.8,
      "outline": [[16.5, 10.5], [18.5, 10], [18, 12]]
    },
    {
      "name": "Playhouse", "motion": "stationary", "height": 1.2,
      "outline": [[11, 11.5], [13, 11.5], [13, 13.5], [11, 13.5]]
    }
  ]
}
