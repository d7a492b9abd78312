# A right answer to the corridor exercise.
take
while not wall ahead
  move
  take
end
