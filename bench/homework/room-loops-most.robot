# Only goes round the edge.
while tokens remain
  while not wall ahead
    move
    take
  end
  turn right
end
