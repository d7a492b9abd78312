# Right, since no corridor is longer than eight squares.
repeat 8
  take
  if not wall ahead
    move
  end
end
