# An orthodox tea factory. Coarse leaf is sent back for another roll.

grades green, coarse, fine, BOP

place weighed holds batches
place withered holds batches
place rolled holds batches
place oxidized holds batches
place packed holds batches
place troughs holds 3 machines
place rollers holds 1 machine
place tables holds 2 machines
place dryers holds 1 machine
place water holds waste

intake goes into weighed

step wither lasts 14h
  take leaf from weighed where age <= 10h
  take trough from troughs
  put 45% of leaf into water
  put rest of leaf into withered
  put trough into troughs

step roll lasts 40m
  take leaf from withered
  take roller from rollers
  put 60% of leaf into rolled as fine
  put rest of leaf into rolled as coarse
  put roller into rollers

# Leaf that has been rolled once is already oxidizing, so it gets the roller first.
step reroll lasts 25m, priority 1
  take leaf from rolled where grade is coarse
  take roller from rollers
  put leaf into rolled as fine
  put roller into rollers

step oxidize lasts 2h30m
  take first, second from rolled where grade is fine
  take table from tables
  put first + second into oxidized as fine
  put table into tables

step dry lasts 25m
  take leaf from oxidized
  take dryer from dryers
  put 58% of leaf into water
  put rest of leaf into packed as BOP
  put dryer into dryers

conserve rollers = count of rollers
conserve leaf_and_water = weight of everything
total made_tea = weight of packed
