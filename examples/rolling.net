# A rolling room. Coarse leaf goes round again until there's too little for a roller.
grades withered, coarse, fine

place waiting holds batches
place rolled holds batches
place rollers holds 1 machine
intake goes into waiting

step roll lasts 30m
  take leaf from waiting where weight >= 50 kg
  take roller from rollers
  put 70% of leaf into rolled as fine
  put rest of leaf into waiting as coarse
  put roller into rollers

conserve rollers = count of rollers
total fine_leaf = weight of rolled
