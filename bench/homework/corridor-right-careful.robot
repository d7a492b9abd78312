# Right, and looks before it takes.
while tokens remain
  if token here
    take
  else
    move
  end
end
