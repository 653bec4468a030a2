grades withered, coarse, fine
place waiting holds batches
place rolled holds batches
place rollers holds 2 machines
step roll lasts 30m
  take 200 kg to 250 kg of leaf from waiting, or less after 45m
  take roller from rollers
  put 70% of leaf into rolled as fine
  put rest of leaf into rolled as coarse
  put roller into rollers
conserve all_leaf = weight of everything
