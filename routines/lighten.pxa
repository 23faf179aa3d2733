# Lifts the shadows. It builds a tone curve in its memory, and then looks each byte up in that.
source photo
target out
memory 256
int w h x y level
float curve

for x, 0, 256
  mul level, x, 255
  to_float curve, level
  fsqrt curve, curve
  to_int level, curve
  store8 level, memory[x]
end

width w, out
height h, out
for y, 0, h
  for x, 0, w
    load8 level, photo[x, y]
    load8 level, memory[level]
    store8 level, out[x, y]
  end
end
