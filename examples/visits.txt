visit HT-03
  task Grease the pitch bearings
  task Grease the main bearing
