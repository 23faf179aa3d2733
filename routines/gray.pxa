# Turns RGBA pixels into one byte of brightness each.
source photo
target out
int w h x y at red green blue

width w, out
height h, out
for y, 0, h
  for x, 0, w
    mul at, x, 4
    load8 red, photo[at, y]
    load8 green, photo[at + 1, y]
    load8 blue, photo[at + 2, y]
    mul red, red, 77
    mul green, green, 150
    mul blue, blue, 29
    add red, red, green
    add red, red, blue
    shr red, red, 8
    store8 red, out[x, y]
  end
end
