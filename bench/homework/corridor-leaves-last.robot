# Forgets the last square.
while not wall ahead
  take
  move
end
