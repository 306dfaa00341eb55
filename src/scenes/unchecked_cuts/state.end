
444360188 18716 6 4 17479

