# Resizes an RGBA picture by taking the nearest pixel. Each pixel of the target is `scale` pixels of
# the source across, so a scale above 1 shrinks the picture.
source photo
target out
param float scale
int w h x y row from to pixel
float place

width w, out
shr w, w, 2
height h, out
for y, 0, h
  to_float place, y
  fmul place, place, scale
  to_int row, place
  for x, 0, w
    to_float place, x
    fmul place, place, scale
    to_int from, place
    shl from, from, 2
    load32 pixel, photo[from, row]
    shl to, x, 2
    store32 pixel, out[to, y]
  end
end
