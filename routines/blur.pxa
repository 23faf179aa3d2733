# Averages each RGBA pixel with its eight neighbors. Past an edge, it takes the pixel on the edge.
source photo
target out
int w h last_x last_y x y dx dy row at level red green blue alpha

width w, out
shr w, w, 2
height h, out
sub last_x, w, 1
sub last_y, h, 1
for y, 0, h
  for x, 0, w
    move red, 0
    move green, 0
    move blue, 0
    move alpha, 0
    for dy, -1, 2
      add row, y, dy
      max row, row, 0
      min row, row, last_y
      for dx, -1, 2
        add at, x, dx
        max at, at, 0
        min at, at, last_x
        shl at, at, 2
        load8 level, photo[at, row]
        add red, red, level
        load8 level, photo[at + 1, row]
        add green, green, level
        load8 level, photo[at + 2, row]
        add blue, blue, level
        load8 level, photo[at + 3, row]
        add alpha, alpha, level
      end
    end

    shl at, x, 2
    div red, red, 9
    store8 red, out[at, y]
    div green, green, 9
    store8 green, out[at + 1, y]
    div blue, blue, 9
    store8 blue, out[at + 2, y]
    div alpha, alpha, 9
    store8 alpha, out[at + 3, y]
  end
end
