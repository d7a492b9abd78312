# Changes direction at each token and wall.
while tokens remain
  repeat 3
    if token here
      take
      turn left
    end
    while wall ahead
      turn right
    end
    move
  end
  turn left
end
