{"id":"0668a13e0934b05484e35d081e11e829","name":"open","organizer":"organizer","rules":{"changes_allowed":2,"countdown_seconds":60,"change_window_seconds":30},"officials":{"marshal":"marshal","referees":["left","center","right"]},"lifters":[{"lot":1,"name":"Ana","coach":"coach","category":"A","snatch":{"attempts":[],"next":null,"withdrawn":true},"clean_and_jerk":{"attempts":[],"next":null,"withdrawn":false}},{"lot":2,"name":"Bea","coach":"coach","category":"A","snatch":{"attempts":[],"next":{"attempt":1,"kg":105,"declared":true,"changes_left":2},"withdrawn":false},"clean_and_jerk":{"attempts":[],"next":null,"withdrawn":false}}]}
{"now":"","lift":"snatch","bar_kg":101,"call":null,"waiting":[{"lot":2,"name":"Bea","attempt":1,"kg":105}]}
{"categories":[{"category":"A","snatch":{"final":false,"lifters":[{"lot":1,"name":"Ana","kg":null,"place":null,"needs":[null,null,null]},{"lot":2,"name":"Bea","kg":null,"place":null,"needs":[101,101,101]}]},"clean_and_jerk":{"final":false,"lifters":[{"lot":1,"name":"Ana","kg":null,"place":null,"needs":[null,null,null]},{"lot":2,"name":"Bea","kg":null,"place":null,"needs":[null,null,null]}]},"total":{"final":false,"lifters":[{"lot":1,"name":"Ana","kg":null,"place":null,"needs":[null,null,null]},{"lot":2,"name":"Bea","kg":null,"place":null,"needs":[null,null,null]}]}}]}
{"id":"0668a13e0a888825c6959bb27a32ece0","name":"second","organizer":"organizer","rules":{"changes_allowed":2,"countdown_seconds":60,"change_window_seconds":30},"officials":{"marshal":"marshal","referees":["left","center","right"]},"lifters":[{"lot":1,"name":"Ana","coach":"coach","category":"A","snatch":{"attempts":[],"next":{"attempt":1,"kg":100,"declared":true,"changes_left":2},"withdrawn":false},"clean_and_jerk":{"attempts":[],"next":null,"withdrawn":false}},{"lot":2,"name":"Bea","coach":"coach","category":"A","snatch":{"attempts":[],"next":{"attempt":1,"kg":105,"declared":true,"changes_left":2},"withdrawn":false},"clean_and_jerk":{"attempts":[],"next":null,"withdrawn":false}}]}
{"now":"","lift":"snatch","bar_kg":100,"call":{"lot":1,"name":"Ana","attempt":1,"called_at":"2027-03-01T09:00:02.229Z","changes_close_at":"2027-03-01T09:00:32.229Z","countdown_ends_at":"2027-03-01T09:01:02.229Z","lift_begun":false,"verdicts_in":1},"waiting":[{"lot":2,"name":"Bea","attempt":1,"kg":105}]}
{"categories":[{"category":"A","snatch":{"final":false,"lifters":[{"lot":1,"name":"Ana","kg":null,"place":null,"needs":[100,100,100]},{"lot":2,"name":"Bea","kg":null,"place":null,"needs":[100,100,100]}]},"clean_and_jerk":{"final":false,"lifters":[{"lot":1,"name":"Ana","kg":null,"place":null,"needs":[null,null,null]},{"lot":2,"name":"Bea","kg":null,"place":null,"needs":[null,null,null]}]},"total":{"final":false,"lifters":[{"lot":1,"name":"Ana","kg":null,"place":null,"needs":[null,null,null]},{"lot":2,"name":"Bea","kg":null,"place":null,"needs":[null,null,null]}]}}]}
