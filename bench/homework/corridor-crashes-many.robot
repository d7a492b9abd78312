# Copies the length of the example.
repeat 5
  take
  move
end
take
